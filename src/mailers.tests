// Sends generated mail through imitation mail programs, and checks what the filter makes of it.
// The imitations share no code with the filter.
import ./helpers { filtered, fold, marks, spoken_words }

type MailerWidth = Int where 66 <= it <= 80
type Mailers = List<MailerWidth> where 1 <= it.size <= 4
type OutputWidth = Int where 20 <= it <= 100

const vocabulary: List<Text> = [
  "a", "we", "the", "that", "paint", "bridge", "members,", "committee",
]

// Quotes the mail, and then breaks its long lines without quoting the overflow.
fn reply_badly(lines: [Text], width: Int) -> List<Text> {
  lines.flat_map(line => {
    text = line.trim_start_chars(ascii_set("> "))
    fold("> {line[..line.size - text.size]}", text, width, false)
  })
}

test "a mangled paragraph comes back as if it had been quoted properly" (
  choices: [u8; 80],
  mailers: Mailers,
  width: OutputWidth,
) {
  text = "Today {choices.map(choice => vocabulary[Int(choice) % vocabulary.size]).join(" ")} met."
  var mail = fold("", text, 72, false)
  for mailer in mailers { mail = reply_badly(mail, mailer) }

  expected = fold(marks(mailers.size), text, width, true).join("\n")
  expect filtered("{mail.join("\n")}\n\nno\n\n> so", width) == "{expected}\n\nno\n\n> so"

  tight = fold(">".repeat(mailers.size), text, width, true).join("\n")
  expect filtered("{mail.join("\n")}\n\nno\n\n> so", width, is_tight: true)
    == "{tight}\n\nno\n\n>so"
}

test "a bar between two words survives, wherever mail programs break the line" (
  choices: [u8; 60],
  mailers: Mailers,
  width: OutputWidth,
) {
  rest = choices.map(choice => {
    "{["", "| ", ": "][Int(choice) % 3]}{vocabulary[Int(choice) % vocabulary.size]}"
  })

  text = "Today {rest.join(" ")} met."
  var mail = fold("", text, 72, false)
  for mailer in mailers { mail = reply_badly(mail, mailer) }

  output = filtered(mail.join("\n"), width)
  expect spoken_words(output).map(word => word.1).join(" ") == text
  expect filtered(output, width).words().filter(word => not word.starts_with(">")).join(" ") == text
}

// Lines are built from these, which between them reach every kind of line that the filter knows.
table Piece | text: Str {
  long      | " the committee agreed that the new bridge should be painted green"
  short     | " so"
  sentence  | " Yes."
  arrow     | " > x"
  bar       | " | x | y"
  colon     | " : x"
  dash      | " -"
  dashes    | " --"
  fence     | " ~~~"
  spaces    | "  "
  tab       | "\t"
  wide      | " 日本語"
}

type Depth = Int where 0 <= it <= 3

fn mail_of(lines: [(Depth, List<Piece>)], start: Str) -> Text {
  lines
    .map(((depth, pieces)) => {
      text = pieces.map(piece => piece.text).join("")
      "{marks(depth, is_spaced: true)}{if text.is_empty() { "" } else { start }}{text}\n"
    })
    .join("")
}

test "every word survives in order, and none gets shallower" (
  lines: List<(Depth, List<Piece>)>,
  width: OutputWidth,
) {
  mail = mail_of(lines, each("so", "1."))
  before = spoken_words(mail)
  after = spoken_words(filtered(mail, width))
  expect after.map(word => word.1) == before.map(word => word.1)
  for at, word in after { expect word.0 >= before[at].0 }
}

test "speakers who are set off by blank lines keep all their words" (
  lines: List<(Depth, List<Piece>)>,
  width: OutputWidth,
) {
  // A blank line comes between any two speakers.
  var mail = ""
  for at, line in lines {
    if at > 0 and lines[at - 1].0 != line.0 { mail += "\n" }
    mail += mail_of([line], "so")
  }

  expect spoken_words(filtered(mail, width)) == spoken_words(mail)
}

test "rewrapped lines never look like another speaker's" (pieces: List<Piece>, width: OutputWidth) {
  output = filtered(mail_of([(2, pieces)], "So."), width)
  expect output.lines().all(line => line == ">>" or line.starts_with(">> "))
  expect output.lines().all(line => line.get(3) is not some('>' | '|' | ':'))
}
