// Reads what the filter prints as the next reader would, with its fences, and checks that each line
// has the speaker, the indentation and the words that it was printed for.
import ./filter { Filter }
import ./helpers { committee, cut_off, rulings_for, run_filter }
import ./lines { Line }
import ./quotes
import ./reading
import ./rulings { Ruling }
import ./tightening { Printer }

data Spoken { depth: Int, indentation: List<u8>, words: List<List<u8>> }

fn spoken(line: Line) -> Spoken {
  text = line.text.replace("\u{a0}", " ").trim_end()
  Spoken {
    depth: line.depth,
    indentation: text[..text.size - text.trim_start().size],
    words: text.words().map(word => copy word),
  }
}

fn read_back(printed: [List<u8>]) -> List<Spoken> {
  var reader = reading.Reader.new(), read = List<Line>()
  for raw in printed { read.append(reader.add(raw.strip_suffix("\r") else raw)) }
  (read + reader.finish()).map(line => spoken(line))
}

// In this mail, `é` stands for its one byte in Latin-1, which isn't UTF-8.
fn expect_read_back(mail: [Text], width: Int, named: [Ruling?] = []) {
  raws = mail.map(raw => raw.bytes.replace("é", [0xe9]))
  output = run_filter(Filter.new(width, rulings_for(named)), raws).lines
  expect read_back(output.map(line => quotes.render(line))) == output.map(line => spoken(line))

  tight = run_filter(Filter.new(width, rulings_for(named), is_tight: true), raws).lines
  meant = tight.map(line => spoken(line))
  var printer = Printer.new()
  printed = printer.render(tight)
  expect read_back(printed) == meant

  // The same words have moved.
  expect speakers(tight) == speakers(output)

  // No line keeps its space, unless it's indented or the mail would be misread with none, as far as
  // some paragraph's end. A later paragraph can't be counted on to put that right.
  spaceless = tight.map(line => {
    if line.is_blank() or line.text.starts_with(" ") {
      quotes.render(line)
    } else {
      concat([">".repeat(line.depth), line.text])
    }
  })

  expect printed == spaceless or any end in 1..=tight.size {
    (end == tight.size or tight[end].is_blank()) and read_back(spaceless[..end]) != meant[..end]
  }
}

fn speakers(lines: [Line]) -> List<(Int, List<u8>)> {
  lines.flat_map(line => line.text.words().map(word => (Int(line.depth), copy word)))
}

table Marks | text: Str {
  unquoted  | ""
  once      | "> "
  tight     | ">"
  bar       | "| "
  twice     | "> > "
}

// Nothing separates these, so they also make words such as `|>` and `:~~~`.
table Piece | text: Str {
  long      | "the committee agreed that the new bridge should be painted by the"
  long_word | "donaudampfschifffahrtsgesellschaftskapitaensmuetzenabzeichenhersteller"
  short     | "so"
  sentence  | "Yes."
  space     | " "
  no_break  | "\u{a0}"
  latin     | " café. "
  tab       | "\t"
  cr        | "\r"
  arrow     | ">"
  bar       | "|"
  colon     | ":"
  tree      | "`--"
  backticks | "```"
  tildes    | "~~~"
}

type Pieces = List<Piece> where it.size <= 5
type Width = Int where 1 <= it <= 100

test "printed lines read back as they were meant" (lines: List<(Marks, Pieces)>, width: Width) {
  mail = lines.map(((marks, pieces)) => marks.text + pieces.map(piece => piece.text).join(""))
  expect_read_back(mail, width)
}

// How each of these is read depends on the lines around it, which mending and rewrapping change.
table Phrase | text: Str {
  blank      | ""
  cut_off    | committee
  stray      | "painted"
  lead_in    | "as Bob wrote:"
  bar        | "| A -> 1"
  colon      | ": so"
  lone_bar   | "|"
  pipeline   | "| ls | wc"
  escaped    | ">From what I can tell"
  command    | "diff -u"
  mention    | "so then run diff -u"
  hunk       | "@@ -1 +1 @@"
  added      | "+green"
  context    | " > so it was"
  padded     | " \u{a0}> so it was:\u{a0}"
  latin      | "\u{a0}>so is the café. As Bob wrote:\u{a0}"
  fence      | "```"
}

test "the writer's own marks read back as text" (lines: List<(Marks, Phrase)>, width: Width) {
  start = each("", "@@ -1 +1 @@", "> @@ -1 +1 @@", "| So.")
  expect_read_back([start] + lines.map(((marks, phrase)) => marks.text + phrase.text), width)
}

test "mail reads back whatever is named" (lines: List<(Marks, Phrase, Ruling?)>, width: Width) {
  start: List<Text> = [each("", "@@ -1 +1 @@", "> @@ -1 +1 @@", "> > ```"), ">{cut_off}"]
  mail = start + lines.map(((marks, phrase, _)) => marks.text + phrase.text)
  expect_read_back(mail, width, [none, none] + lines.map(line => line.2))
}

// Each of these is read in another way if it loses a space, or changes how a later one is.
table Fragile | text: Str {
  blank       | ""
  prose       | "Why?"
  from        | "From Monday on"
  from_twice  | "From - From -"
  hunk        | "@@ -1 +1 @@"
  command     | " diff -u"
  added       | "+green"
  context     | " so it was:"
  padded      | " \u{a0}so it was"
  quote       | " > so"
  indented    | "  > so"
  hidden      | " \u{a0}> so"
  bar         | " | so"
  fence       | "```"
  inner_fence | " ```"
}

test "tight mail reads back as it was meant" (lines: List<(Marks, Fragile)>, width: Width) {
  start = each("", "@@ -1 +1 @@", "> @@ -1 +1 @@", "> ```")
  expect_read_back([start] + lines.map(((marks, line)) => marks.text + line.text), width)
}

test "a tight patch reads back, whatever cuts into it" (lines: List<(Bool, Fragile)>) {
  patch = lines.map(((is_comment, line)) => if is_comment { "Why?" } else { "> {line.text}" })
  expect_read_back(["> @@ -1 +1 @@"] + patch + [">  > so"], 72)
}

// Whether a fence goes on below a comment depends on these, however far down they come.
table Fenced | text: Str {
  blank      | ""
  prose      | "so"
  sentence   | "Why?"
  cut_off    | committee
  prompt     | ">>> a"
  bar        | "| a"
  from       | "From Monday on"
  fence      | "```"
  named      | "```sh"
  underline  | "~~~~"
  tildes     | "~~~"
}

test "a second reader ends each fence where the first did" (
  lines: List<(Marks, Bool, Fenced, Ruling?)>,
  width: Width,
) {
  var mail: List<Text> = [each("> ```", "> > ```", "| ~~~"), ""]
  var named: List<Ruling?> = [none, none]
  for (marks, is_set_off, line, ruling) in lines {
    if is_set_off {
      mail.push("")
      named.push(none)
    }

    mail.push(marks.text + line.text)
    named.push(ruling)
  }

  expect_read_back(mail, width, named)
}

test "a bar doesn't become a quote mark when the white space after it goes" {
  bar = each(":", "|")
  expect_read_back([cut_off, "painted", "> {bar}\t", Piece.long_word.text, "> green."], 72)
  expect_read_back(["{bar}\r\r"], 72)
}

test "rewrapping opens no fence" {
  line = each("```paint it``` is what I typed, and it worked.", "~~~ Ann Lee, of Acme Inc. ~~~")
  expect_read_back([line, "", ">> Why?"], 12)
}

test "mending neither spoils a fence nor leaves it open" {
  long_word = Piece.long_word.text
  expect_read_back(["> ```", cut_off, "> ```", long_word, "> so", ">> Why?"], 72)
  expect_read_back(["> ```{Piece.long.text}", "new `brush`", "> > a", "> ```"], 72)
}

test "rewrapping starts no line with a no-break space, which could hide a mark" {
  expect_read_back(["one two \u{a0}> three"], 7)
}

test "a stray that looks like the start of a patch protects no later line" {
  expect_read_back([cut_off, "painted", cut_off, "diff -u", "> and so on.", " > Why?"], 72)
}

test "rewrapping doesn't turn the ends of a line in another encoding into spaces" {
  expect_read_back(["\u{a0}>so it is a café."], 12)
  expect_read_back(["Yes. The café is as Bob wrote:\u{a0}", "| A -> 1"], 12)
}

// In each of these, some line's speaker depends on whether the fence above it goes on.
test "a second reader ends a fence where the first did, though its lines could be read two ways" {
  mail = each(
    "| So.\n> ```\n\n> > : a\n| ~~~|a\n> ```",
    "| So.\n> ```\n\n> > : a\n> ```\n| ls | wc",
    "| So.\n> ```\n>\n>From Ann\n> |\n> ```",
    "| So.\n> ```\n\n> > ```\n>|\n```\n```\n| ```",
    "| ~~~\n\n> > ~~~\n~~~\n| ~~~",
    "|>```\n|\n>|>\n| ~~~|a\n>~~~\n>>```",
    "> ```\n\n>>\n|\n> ```\n|\rso",
    "> ```\n\n> >\nSo.\n| ```\n> ```\n> >",
    "> ```\n\n|\n> so\n>|>```\n> ```\n> >",
    "> ```\n\n>>\n{cut_off}\n> ```\n> \r>\n{Piece.long_word.text}",
    "> ```\n>\n> From Ann.\n> >\n> ```",
    "> > ```\n\n| ```sh\n\n> > ```\n> | a\n> ```\n\n> Why?\n> > ```\n```\n> > So.",
    "> > ```\n> >\n| @@ -1 +1 @@\n| so\n> > | a\n| | ls | wc\n> > ```\n|  > so it was",
    "> @@ -1 +1 @@\n> as Bob wrote:\n> > ```\n>\n> > |\n>: so\n> > ```\n>  > so it was",
  )

  expect_read_back(mail.lines().map(raw => copy raw), 72)
}

test "mending doesn't change a line that a fence's end was decided by" {
  mail: List<Text> = ["> ```", "", "> > ```", cut_off, each("| ```sh", "| ```|"), "> so", "> ```"]
  expect_read_back(mail, 72, [none, none, none, none, :join])
}

test "a fenced From keeps its space, though a later paragraph might show it to be a quote" {
  expect_read_back(["> ```", ">", "> From Ann.", "```", ">", "```", "> ```"], 72)
}
