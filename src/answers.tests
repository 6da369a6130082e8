// Generates mail that no program has damaged, with answers straight below full lines of a quote,
// and checks that the filter leaves each answer with its speaker.
import ./helpers { filtered }
import ./mailers { fold, spoken_words }

type Depth = Int where 0 <= it <= 2
type QuoteWidth = Int where 30 <= it <= 90
type OutputWidth = Int where 20 <= it <= 100

// Many of these leave a sentence hanging, so that whatever comes next could complete it.
const vocabulary: List<Text> = [
  "the", "a", "for", "on", "with", "committee", "repaint", "bridge", "members,", "Oxford",
  "agreed.",
]

// The answer goes below one of the quote's lines, and the rest of the quote may be trimmed.
data Exchange { depth: Depth, choices: [u8; 40], width: QuoteWidth, cut: u8, is_trimmed: Bool }

fn marks(depth: Int) -> Text {
  if depth == 0 { "" } else { "{">".repeat(depth)} " }
}

fn Exchange.quoted(self, answer: Str) -> Text {
  answer.lines().map(line => "{marks(@depth)}{line}\n").join("")
}

fn Exchange.mail(self, answer: Str) -> Text {
  text = @choices.map(choice => vocabulary[Int(choice) % vocabulary.size]).join(" ")
  quote = fold(marks(@depth + 1), "Today {text} met.", @width, true).map(line => "{line}\n")
  cut = 1 + Int(@cut) % quote.size
  rest = if @is_trimmed { "" } else { quote[cut..].join("") }
  "{quote[..cut].join("")}{@quoted(answer)}{rest}"
}

table Kept     | text: Str {
  letters      | "a) the kitchen\nb) the hall"
  numerals     | "i. the kitchen\nii. the hall"
  numbers      | "1. the kitchen\n2. the hall"
  bullets      | "- the kitchen\n- the hall"
  one_letter   | "a) the kitchen"
  one_number   | "1. the kitchen"
  statements   | "total = 0\ncount = 1"
  call         | "paint(bridge);"
  function     | "def paint(bridge):\n    pass"
  commands     | "git clone https://example.com/a.git\ncd a"
  session      | "$ make\n$ make install"
  indented     | "    paint the bridge"
  fenced       | " ```\npaint it\n```"
  patch        | "diff -u a b\n@@ -1 +1 @@\n-red\n+green"
  headers      | "To: ann\nSubject: the bridge"
  signature    | "-- \nann\nchair of the committee"
  sign_off     | "Best regards,\nann"
  name_address | "Ann Lee\nAcme Inc."
}

test "a reply's list, code or signature keeps its speaker and its lines" (
  exchange: Exchange,
  kept: Kept,
  width: OutputWidth,
) {
  mail = exchange.mail(kept.text)
  output = filtered(mail, width) + "\n"
  expect spoken_words(output) == spoken_words(mail)
  expect output.contains("\n{exchange.quoted(kept.text)}")
}

const cut_off = "> Could you tell me which of the following things we still have to order for"

test "each list, code and signature stays below a quote that stops in mid-sentence" {
  kept = each(Kept.all)
  after = each("", "\n> the hall, and when?")
  expect filtered("{cut_off}\n{kept.text}{after}", 80) == "{cut_off}\n{kept.text}{after}"
}

test "each list, code and signature stays in a damaged paragraph" {
  kept = each(Kept.all)
  expect filtered("{cut_off}\nboth of\n{cut_off}\n{kept.text}", 76).ends_with(" for\n{kept.text}")
}
