// When a `|` or a `:` is a quote mark, and when it's a word.
import server/scenarios
import ./helpers { committee, cut_off, filtered }
import ./main { expect_output }
import ./parsing { Parser }

test "a bar in the text doesn't stop a bar from being its quote mark" {
  expect filtered("| To see how many members came to the meeting on Tuesday, you can\n| run ls|wc.")
    == "> To see how many members came to the meeting on Tuesday, you can run\n> ls|wc."
}

table Style | marks: Str | uniform: Str {
  bar       | "|"        | ">"
  colon     | ":"        | ">"
  outer_bar | "| >"      | "> >"
  inner_bar | "> |"      | "> >"
  two_bars  | "| |"      | "> >"
}

table Quoted | text: Str {
  cut_off    | " {committee}"
  pipeline   | " ls | wc -l"
  either     | " painted red|green"
  condition  | " if (red || green) \{"
  border     | " +---+---+"
  row        | " | red | green |"
  fence      | " ```"
  blank      | ""
}

// Some of the replier's own lines come between the quoted ones.
fn quoted_with(marks: Str, lines: [Quoted?]) -> Text {
  rest = lines.map(line => if line is some(quoted) { "{marks}{quoted.text}" } else { "painted" })
  "{marks} Hello.\n{rest.join("\n")}"
}

test "the style of quoting makes no difference" (style: Style, lines: List<Quoted?>) {
  expect filtered(quoted_with(style.marks, lines)) == filtered(quoted_with(style.uniform, lines))
}

test "a shallower blank line doesn't make the reader forget a quote's bars" {
  expect filtered("| | Is it green?\n|\n| | Try ls | wc first.")
    == ">> Is it green?\n>\n>> Try ls | wc first."
}

test "a quote's bars are remembered through blank lines of any depth" (
  style: Style,
  blanks: List<Style>,
  quoted: Quoted,
) {
  gap = blanks.map(blank => "{blank.marks}\n").join("")
  uniform_gap = blanks.map(blank => "{blank.uniform}\n").join("")
  expect filtered("{style.marks} Hello.\n\n{gap}{style.marks}{quoted.text}")
    == filtered("{style.uniform} Hello.\n\n{uniform_gap}{style.uniform}{quoted.text}")
}

test "the replier's own table or tree stays below a quote in bars" {
  row = each("| red | green |", "|     |", "|   |-- a", "|   `-- a", "|   |   +-- a")
  expect filtered("| Which?\n\n{row}") == "> Which?\n\n{row}"
}

test "a tree of files and a box keep their bars" {
  mail = each("src\n|-- a\n|   |-- b\n|   `-- c", "+-----+\n| Ann |\n|     |\n+-----+")
  expect filtered(mail) == mail
}

const own_bars = "let f = function\n| A -> 1\n| B -> 2"

test "the writer's own bar isn't a quote mark" {
  mail = "{own_bars}\n\n-- \nAnn Lee\n| Acme Inc."
  expect filtered(mail) == mail
}

test "a bar is a quote mark below a colon, and from then on" {
  expect filtered("{own_bars}\n\nOn Monday, Bob wrote:\n| Is it green?\n\nYes.\n| And is it dry?")
    == "{own_bars}\n\nOn Monday, Bob wrote:\n> Is it green?\n\nYes.\n> And is it dry?"
}

table Mark | text: Str {
  arrow    | ">"
  bar      | "|"
  colon    | ":"
}

table Body | text: Str {
  blank    | ""
  sentence | "So it is."
  question | "Is it?"
  cry      | "It is! "
  lead_in  | "Bob wrote:"
  cut_off  | "and so,"
  cited    | "(So it is.)"
}

type Marks = List<Mark> where it.size <= 3

// Follows the rule for bars word for word, and returns each line's depth and text.
fn model(lines: [(Marks, Body)]) -> List<(Int, Text)> {
  var read = List<(Int, Text)>(), paragraph = List<(Int, Text)>(), used = List<Mark>()
  for (marks, body) in lines {
    runs_on = paragraph.last() is some((_, above))
      and not [".", "?", "!", ":"].any(end => above.trim().ends_with(end))
    var depth = 0
    for mark in marks {
      if mark != :arrow and runs_on and not used.has(mark) { break }
      is_still_mark = paragraph.is_empty()
        or paragraph[paragraph.size - 1].1.trim().ends_with(":")
        or used.has(mark)
      is_deeper = paragraph.all(above => depth + 1 > above.0)
      if mark != :arrow and is_deeper and not is_still_mark { break }
      depth += 1
    }

    text = written(marks[depth..], body)
    used.extend(marks[..depth])
    read.push((depth, text))
    if text.is_empty() { paragraph.clear() } else { paragraph.push((depth, text)) }
  }

  read
}

fn written(marks: [Mark], body: Body) -> Text {
  marks.map(mark => "{mark.text} ").join("") + body.text
}

test "bars are marks or text, as a plain model says" (lines: List<(Marks, Body)>) {
  var parser = Parser.new()
  for at, (depth, text) in model(lines) {
    line = parser.read(written(lines[at].0, lines[at].1))
    expect line.depth == depth and line.text == text.bytes
  }
}

test "the writer's own bars keep their lines below a full line of a quote" {
  own = each("| a -> 1\n| b -> 2", "| a ->\n    1\n| b -> 2", "| red | green |", "| red | green")
  expect filtered("{cut_off}\n{own}") == "{cut_off}\n{own}"
}

test "a bar stays a word where it would have fit, alone, and in a fence or a patch" {
  mail = each(
    "> ls\n| sort -u",
    "{cut_off}\n{each("|", ":")}",
    "> ```\n> ls\n| sort -u\n> ```",
    "> @@ -1 +1 @@\n> +open(path, O_CREAT\n| O_EXCL);",
  )

  expect filtered(mail) == mail
}

test "a line with a second bar is judged with its first" {
  command = "> grep -h \"connection refused\" /var/log/app/server.log /var/log/app/db.log"
  stray = each("| sort -u | wc -l", "| sort -u|wc -l", "| | sort")
  expect filtered("{command}\n{stray}") == "{command}\n{stray}"
  expect filtered("{command}\n|> sort") == "{command} |> sort"
}

test "a quote's sentence may carry on with a bar" {
  expect filtered(">{cut_off}\nOxford\n> : vert") == ">{cut_off}\n>> Oxford : vert"
}

const broken_at_bars = """
  > grep -h "connection refused" /var/log/app/server.log /var/log/app/db.log
  | sort -u

  > Le comité s'est réuni mardi et a retenu trois couleurs pour le pont neuf
  : vert,
  > bleu et gris.

  let f = function
  | A -> 1

  > Is it green?
  | Not yet.

  """

test "a stray keeps the pipe or the colon that it begins with" with scenarios {
  expect_output("", broken_at_bars, """
    > grep -h "connection refused" /var/log/app/server.log /var/log/app/db.log | sort -u

    > Le comité s'est réuni mardi et a retenu trois couleurs pour le pont
    > neuf : vert, bleu et gris.

    let f = function
    | A -> 1

    > Is it green?
    > Not yet.
    """)
}

test "a stray that begins with a bar has a row, and can be kept" with scenarios {
  expect_output("--report --keep 2", broken_at_bars, """
    line 2: left at 0, width 74: | sort -u
    line 5: moved from 0 to 1, width 74: : vert,
    """)
}
