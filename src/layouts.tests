// Generates text whose author chose its line breaks, in sentences that would pass for prose, and
// checks that the filter keeps every break.
import ./helpers { cut_off_question, filtered, quoted }

type Depth = Int where 0 <= it <= 2
type OutputWidth = Int where 20 <= it <= 100

const vocabulary: List<Text> = ["the", "a", "for", "committee", "repaint", "bridge", "members,"]

// A line of about 50 to 80 columns, so that the next line's first word may not have fit on it.
data Sentence { choices: [u8; 9], has_full_stop: Bool }

fn Sentence.text(self) -> Text {
  rest = @choices.map(choice => vocabulary[Int(choice) % vocabulary.size]).join(" ")
  "Remember {rest} today{if @has_full_stop { "." } else { "" }}"
}

// In these, N stands for the item's number, and R for the same in Roman numerals.
const markers: List<Text> = [
  "-",
  "+",
  "*",
  "•",
  "—",
  "— ",
  "◦ ",
  "▪ ",
  "● ",
  "→ ",
  "✓ ",
  "・",
  "•\u{a0}",
  "-> ",
  "=> ",
  "** ",
  "[ ] ",
  "N.",
  "N)",
  "(N)",
  "N.\u{a0}",
  "N: ",
  "N/ ",
  "N- ",
  "N - ",
  "#N ",
  "2.N ",
  "2.N. ",
  "2.1.N ",
  "Na) ",
  "R. ",
  "R) ",
]

const numerals: List<Text> = ["II", "III", "IV", "V", "VI"]

// An item may go on for a second line, with no indentation.
type Items = List<(Sentence, Bool)> where 2 <= it.size <= 5

test "a list keeps its lines, whatever marks its items" (
  marker: u8,
  items: Items,
  depth: Depth,
  width: OutputWidth,
) {
  var lines = List<Text>()
  for at, (sentence, goes_on) in items {
    label = markers[Int(marker) % markers.size].replace("N", "{at + 9}").replace("R", numerals[at])
    lines.push("{label}{sentence.text()}")
    if goes_on { lines.push("and tomorrow.") }
  }

  mail = quoted(lines.join("\n"), depth)
  expect filtered(mail, width) == mail
}

// Each of these numbers a list from its first character on, through the next four in Unicode.
table Numbering | before: Str | first: Char | after: Str {
  question      | "Q"         | '1'         | "."
  answer        | "a"         | '1'         | ")"
  cyrillic_code | "В1"        | '0'         | "."
  cyrillic      | ""          | 'а'         | ")"
  capitals      | ""          | 'А'         | "."
  greek         | ""          | 'α'         | ")"
  hebrew        | ""          | 'א'         | "."
  arabic        | ""          | '١'         | "."
  devanagari    | "१"         | '०'         | ")"
  full_width    | ""          | '１'        | "."
  circled       | ""          | '①'         | ""
  circled_late  | ""          | '㉑'        | ""
  filled        | ""          | '❶'         | ""
}

fn Numbering.label(self, at: Int) -> Text {
  character = Char.of(u32(Int(@first) + at)) else panic("it's in the same block")
  "{@before}{character}{@after}"
}

test "a numbered list keeps its speaker and its lines, in any script and whoever cuts into it" (
  numbering: Numbering,
  items: Items,
  depth: Depth,
  is_long: Bool,
) {
  space = each(" ", "\u{a0}")
  var lines = List<Text>()
  for at, (sentence, is_below_quote) in items {
    if is_below_quote { lines.push("{">".repeat(depth)}{cut_off_question}") }
    text = if is_long { "{sentence.text()} {sentence.text()}" } else { sentence.text() }
    lines.push(quoted("{numbering.label(at)}{space}{text}", depth))
  }

  // The quote's lines fit this width, and long items don't.
  expect filtered(lines.join("\n"), 80) == lines.join("\n")
}

test "a numbered line makes no list alone, or with another speaker's" (
  numbering: Numbering,
  sentence: Sentence,
) {
  line = "{numbering.label(0)} {Sentence { ..sentence, has_full_stop: true }.text()}"
  expect filtered("{line}\n> {numbering.label(1)} So.", 30).lines()[0] != line
}

table Change | sign: Str {
  context    | " "
  added      | "+"
  removed    | "-"
}

table Comment | text: Str {
  nothing     | ""
  tight       | "Why?\n"
  set_off     | "\nWhy?\n\n"
  answered    | ">\n> Why?\n\nIt was agreed.\n\n"
}

test "a quoted patch keeps its lines, wherever comments cut into it" (
  changes: List<(Comment, Change, Sentence)>,
  width: OutputWidth,
) {
  var mail = ">> @@ -1,9 +1,9 @@"
  for (comment, change, sentence) in changes {
    mail += "\n{comment.text}>> {change.sign}{sentence.text()}"
  }

  expect filtered(mail, width) == mail
}

table Signature | text: Str {
  name          | "Ann"
  lower_case    | "ann"
  dashed        | "-- Ann"
  slashed       | "/Ann"
  thanks        | "Thanks!\nAnn"
  unlisted      | "Talk to you soon,\nAnn"
  german        | "Viele Grüße\nAnn Lee"
  phone         | "Sent from my phone"
  address       | "Ann Lee\nHead of bridges and roads\nand of parks\n555 0100"
  company       | "Ann Lee\nAcme Inc."
}

test "a signature keeps its lines, straight below the last sentence" (
  last: Sentence,
  earlier: List<Sentence>,
  signature: Signature,
  depth: Depth,
  width: OutputWidth,
) {
  body =
    earlier.map(sentence => sentence.text()) + [Sentence { ..last, has_full_stop: true }.text()]
  signed = quoted(signature.text, depth)
  expect filtered("{quoted(body.join("\n"), depth)}\n{signed}", width).ends_with("\n{signed}")
}

// Each statement begins with one of its language's few keywords, and has no punctuation.
table Language | first: Str    | second: Str {
  python       | "import"      | "from tools import"
  shell        | "export"      | "echo"
  sql          | "grant"       | "revoke"
  docker       | "RUN install" | "COPY"
}

type Statements = List<(Bool, Sentence)> where it.size >= 3

test "statements keep their lines, even if they're all plain words" (
  language: Language,
  statements: Statements,
  depth: Depth,
  width: OutputWidth,
) {
  lines = statements.map(((is_first, sentence)) => {
    names = Sentence { ..sentence, has_full_stop: false }.text().lower_ascii()
    "{if is_first { language.first } else { language.second }} {names}"
  })

  mail = quoted(lines.join("\n"), depth)
  expect filtered(mail, width) == mail
}

table Bar | text: Str | other: Str {
  bar     | "|"       | ":"
  colon   | ":"       | "|"
}

test "the writer's own bars keep their lines, even if the mail quotes with another character" (
  bar: Bar,
  first: Sentence,
  rest: List<Sentence>,
  depth: Depth,
  width: OutputWidth,
) {
  lead = quoted(first.text(), depth)
  own = quoted(([first] + rest).map(line => "{bar.text} {line.text()}").join("\n"), depth)
  expect filtered("{each(">", bar.other)} Which?\n\n{lead}\n{own}", width)
    == "> Which?\n\n{filtered(lead, width)}\n{own}"
}

// In these, X stands for a name.
table Command | text: Str {
  remove      | "rm -rf /var/backups/nightly/production/databases/old"
  duplicate   | "cp X /var/backups/nightly/"
  plain       | "make clean all install check"
  short       | "rm X"
  tested      | "go test X"
  query       | "SELECT X FROM orders o -- only those that are still open"
  ordering    | "ORDER BY o.created_at;"
}

// Each pattern has a twin that's as long and as technical, and that no sentence could end with.
table Pattern | text: Str      | twin: Str {
  path        | "/lib/data.*"  | "/lib/data.a"
  columns     | "o.*"          | "o,*"
  packages    | "./..."        | "./all"
  cited       | "'src/data.*'" | "'src/data.a'"
  counted     | "count(o.*)"   | "count(o.a)"
}

type Commands = List<Command> where 1 <= it.size <= 4

test "code that keeps its lines with a plain name in it keeps them with a pattern" (
  commands: Commands,
  pattern: Pattern,
  depth: Depth,
  width: OutputWidth,
) {
  script = quoted(commands.map(command => command.text).join("\n"), depth)
  twin = script.replace("X", pattern.twin)
  mail = script.replace("X", pattern.text)
  if filtered(twin, width) == twin { expect filtered(mail, width) == mail }
}
