// Generates mail with answers straight below full lines of a quote, and checks that the filter
// leaves each answer with its speaker.
import ./helpers { cut_off_question, filtered, fold, marks, quoted, spoken_words }

type Depth = Int where 0 <= it <= 2
type QuoteWidth = Int where 30 <= it <= 90
type OutputWidth = Int where 20 <= it <= 100

// Many of these leave a sentence hanging, so that whatever comes next could complete it.
const vocabulary: List<Text> = [
  "the", "a", "for", "on", "with", "committee", "repaint", "bridge", "members,", "Oxford",
  "agreed.",
]

// The answer goes below one of the quote's lines, and the rest of the quote may be trimmed.
data Exchange { depth: Depth, choices: [u8; 40], width: QuoteWidth, cut: u8, is_trimmed: Bool }

// The replier's own lines, each with its ending.
fn Exchange.reply(self, answer: Str) -> Text {
  if answer.is_empty() { "" } else { "{quoted(answer, @depth)}\n" }
}

fn Exchange.text(self) -> Text {
  "Today {@choices.map(choice => vocabulary[Int(choice) % vocabulary.size]).join(" ")} met."
}

fn Exchange.mail(self, answer: Str) -> Text {
  quote = fold(marks(@depth + 1), @text(), @width, true).map(line => "{line}\n")
  cut = 1 + Int(@cut) % quote.size
  rest = if @is_trimmed { "" } else { quote[cut..].join("") }
  "{quote[..cut].join("")}{@reply(answer)}{rest}"
}

table Verbatim | text: Str {
  letters      | "a) the kitchen\nb) the hall"
  numerals     | "i. the kitchen\nii. the hall"
  numbers      | "1. the kitchen\n2. the hall"
  bullets      | "- the kitchen\n- the hall"
  one_letter   | "a) the kitchen"
  one_number   | "1. the kitchen"
  statements   | "total = 0\ncount = 1"
  call         | "paint(bridge);"
  function     | "def paint(bridge):\n    pass"
  commands     | "git clone https://example.com/a.git\ncd a"
  session      | "$ make\n$ make install"
  indented     | "    paint the bridge"
  fenced       | " ```\npaint it\n```"
  patch        | "diff -u a b\n@@ -1 +1 @@\n-red\n+green"
  headers      | "To: ann\nSubject: the bridge"
  signature    | "-- \nann\nchair of the committee"
  sign_off     | "Best regards,\nann"
  lower_case   | "regards,\nann"
  name_address | "Ann Lee\nAcme Inc."
}

test "a reply's list, code or signature keeps its speaker and its lines" (
  exchange: Exchange,
  verbatim: Verbatim,
  width: OutputWidth,
) {
  mail = exchange.mail(verbatim.text)
  output = filtered(mail, width) + "\n"
  expect spoken_words(output) == spoken_words(mail)
  expect output.contains("\n{exchange.reply(verbatim.text)}")
}

test "each list, code and signature stays below a quote that stops in mid-sentence" {
  verbatim = each(Verbatim.all)
  after = each("", "\n> the hall, and when?")
  expect filtered("{cut_off_question}\n{verbatim.text}{after}", 80)
    == "{cut_off_question}\n{verbatim.text}{after}"
}

test "each list, code and signature stays in a damaged paragraph" {
  verbatim = each(Verbatim.all)
  expect filtered("{cut_off_question}\nboth of\n{cut_off_question}\n{verbatim.text}", 76)
    .ends_with(" for\n{verbatim.text}")
}

// Answers are built from these, so that most of them are a word or two.
const openings: List<Text> = [
  "Why", "Not", "Which", "Nonsense", "Good", "I", "Ann", "May we", "Émile", "\"Green\"",
]

data Wording { opening: u8, choices: List<u8> }

fn Wording.text(self) -> Text {
  rest = @choices.map(choice => " {vocabulary[Int(choice) % (vocabulary.size - 1)]}").join("")
  "{openings[Int(@opening) % openings.size]}{rest}"
}

fn expect_same_speakers(mail: Str) { expect spoken_words(filtered(mail)) == spoken_words(mail) }

test "a sentence in reply stays with its speaker, wherever it cuts into the quote" (
  exchange: Exchange,
  wording: Wording,
) {
  sentence = "{wording.text()}{each(".", "?", "!")}"
  expect_same_speakers(exchange.mail(fold("", sentence, exchange.width, false).join("\n")))
}

// If the quote carried on below it, this would be just what a stray name looks like.
test "an answer with a capital and no full stop stays below a trimmed quote" (
  exchange: Exchange,
  wording: Wording,
) {
  expect_same_speakers(Exchange { ..exchange, is_trimmed: true }.mail(wording.text()))
}

// The ways that people end a sentence in mail.
table Ending | text: Str {
  full_stop  | "."
  question   | "?"
  exclaimed  | "!"
  quotation  | ".\""
  smile      | " :)"
  wink       | " ;-)"
  grin       | " :D"
  frown      | " :-("
  emoji      | " 🙂"
  toned      | "👍🏽"
  heart      | " ❤️"
  link       | " https://example.com/minutes"
  bracketed  | " <www.example.com>"
}

test "an answer in lower case stays below a finished sentence" (
  exchange: Exchange,
  wording: Wording,
) {
  whole = exchange.mail("").trim_end_chars(ascii_set(",.\n")) + each(Ending.all).text
  answer = exchange.reply(wording.text().lower_ascii())
  expect_same_speakers("{whole}\n{answer}{each("", exchange.mail(""))}")
}

test "a stock answer stays below a trimmed quote, even in lower case" (exchange: Exchange) {
  answer = each("yes", "no.", "ok!", "thanks", "will do", "+1")
  expect_same_speakers(Exchange { ..exchange, is_trimmed: true }.mail(answer))
}

test "a short answer isn't taken for the name that a phrase was waiting for" {
  quote = "> The committee met on Tuesday and agreed that we would not repaint the"
  answer = each("Why not?", "Which?", "Nonsense.", "Good idea.", "Hi Ann,", "May I?")
  expect filtered("{quote}\n{answer}") == "{quote}\n{answer}"
}

// A mail program breaks the quote, which its author may have sent as one line, and the answer goes
// below any of the pieces. Whatever else is mended, the answer has to keep its speaker.
fn Exchange.expect_answer_survives_damage(self, answer: Str) {
  author_width = each(Int(@width) + 4, 999)
  quote = fold("", @text(), author_width, false)
    .flat_map(line => fold("> ", line, @width, false))
    .map(line => @reply(line))
  above = quote[..1 + Int(@cut) % quote.size].join("")
  below = if @is_trimmed { "" } else { @reply("> and so on.") }

  from = spoken_words(above).size
  expected = spoken_words(@reply(answer))
  spoken = spoken_words(filtered("{above}{@reply(answer)}{below}"))
  expect spoken[from..from + expected.size] == expected
}

test "a question stays, wherever it cuts into a damaged quote" (
  exchange: Exchange,
  wording: Wording,
) {
  question = wording.text().words().list().first_items(3).join(" ")
  exchange.expect_answer_survives_damage("{question}?")
}

test "an interruption stays, wherever it cuts into a damaged quote" (
  exchange: Exchange,
  wording: Wording,
) {
  sentence = wording.text().words().list().first_items(3).join(" ")
  Exchange { ..exchange, is_trimmed: false }.expect_answer_survives_damage("{sentence}.")
}

test "a stock answer stays, wherever a damaged quote was trimmed" (exchange: Exchange) {
  answer = each("Yes", "No.", "+1", "Will do")
  Exchange { ..exchange, is_trimmed: true }.expect_answer_survives_damage(answer)
}

// Between them, these have every kind of wording that makes a line a stray or an answer.
table Worded | text: Str {
  lower_case | "painted green"
  finished   | "painted green."
  name       | "Margaret"
  day        | "Tuesday."
  sentence   | "That is not so."
  question   | "Why not?"
  stock      | "yes"
  cut_note   | "[snip]"
}

test "a line that begins with a bar moves just if it would without the bar" (
  worded: Worded,
  depth: Depth,
  is_damaged: Bool,
  is_overflow: Bool,
  verbatim: Verbatim?,
  resumes: Bool,
) {
  var above = "{marks(depth)}{cut_off_question}\n"

  // This stray is as long as any of the lines below, so that only their wording counts.
  if is_damaged { above += "{marks(depth)}both of the halls\n{above}" }
  if is_overflow { above += "{marks(depth)}all of {cut_off_question[7..]}\n" }

  var below = verbatim.map(own => "\n{quoted(own.text, depth)}") else ""
  if resumes { below += "\n{marks(depth + 1)}and so on." }

  bar = each("|", ":", " |")
  with_bar = spoken_words(filtered("{above}{marks(depth)}{bar} {worded.text}{below}"))
  plain = spoken_words(filtered("{above}{marks(depth)}{worded.text}{below}"))
  at = spoken_words(above).size
  expect with_bar == plain[..at] + [(plain[at].0, copy bar.trim())] + plain[at..]
}

const cut_words: List<Text> = ["snip", "SNIP", "snipped", "...", "…", ". . ."]

table Brackets | open: Str | close: Str {
  bare         | ""        | ""
  square       | "["       | "]"
  spaced       | "[ "      | " ]"
  round        | "("       | ")"
  angle        | "<"       | ">"
  stars        | "*"       | "*"
  dashes       | "-- "     | " --"
}

test "a note that the quote was cut stays, wherever the cut is" (
  exchange: Exchange,
  brackets: Brackets,
  word: u8,
) {
  note = each(
    "{brackets.open}{cut_words[Int(word) % cut_words.size]}{brackets.close}",
    "[{word} lines deleted]",
  )
  expect_same_speakers(exchange.mail(note))
  exchange.expect_answer_survives_damage(note)
}
