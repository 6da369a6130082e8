// When a `>From` is a quote, and when it's the writer's own word.
import ./helpers { filtered }

type OutputWidth = Int where 20 <= it <= 100

test "a mailbox's >From is the writer's own word, unless its paragraph is a quote" {
  answer = """
    >From what I can tell, the bridge is still the same colour as before and
    nobody has painted it since the committee met on Tuesday.
    """
  expect filtered(">From Monday on, the bridge is shut.\n>Is it green yet?\n\n{answer}")
    == "> From Monday on, the bridge is shut.\n> Is it green yet?\n\n{answer}"
}

test "unusual spaces don't hide a mailbox's >From" {
  expect filtered(">From\u{a0}what I can tell") == ">From\u{a0}what I can tell"
  expect filtered("\u{200b}>From Monday on.\n>Why?") == "> From Monday on.\n> Why?"
}

// A line of an answer, before a mailbox puts a `>` in front of each `From`.
table OwnLine | text: Str {
  long_from   | "From what I can tell, the bridge is still the same colour as before and"
  short_from  | "From Ann"
  prose       | "nobody has painted it since the committee met on Tuesday"
  bar         | "| A -> 1"
}

type OwnLines = List<OwnLine> where it.size <= 5

fn escaped(lines: [OwnLine]) -> Text {
  lines.map(line => "{line.text.replace("From ", ">From ")}\n").join("")
}

test "an answer that has been through a mailbox stays its writer's" (
  above: OwnLines,
  below: OwnLines,
  width: OutputWidth,
) {
  answer = escaped([each(OwnLine.long_from, OwnLine.prose)] + above + [:short_from] + below)
  blank = each("", ">")
  output = filtered("> Why?\n{blank}\n{answer}{each("", "{blank}\n> Why?")}", width)
  own = output.lines().filter(line => line != "> Why?" and line != ">")
  expect own.join(" ").words().list() == answer.words().list()
  expect own.all(line => not line.starts_with("> "))
}

test ">From is a quote if any line of its paragraph is quoted in another way" (
  above: OwnLines,
  below: OwnLines,
) {
  quote = each(">So it is.\n", "> From Bob\n", ">>From Bob\n", " >From Bob\n", ">From\n")
  from = escaped([OwnLine.short_from] + above)
  mail = "{each("{from}{quote}", "{quote}{from}")}{escaped(below)}"
  expect not filtered(mail).contains(">From")

  // Bars are marks in such a paragraph too, if the first comes below a finished line.
  (before_bar, rest) = mail.cut('|')
  expect filtered(mail).contains("|") == (rest is not none and not before_bar.ends_with(".\n"))
}
