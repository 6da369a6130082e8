// Reads what the filter prints as the next reader would, with its fences, and checks that each line
// has the speaker and the words that it was printed for.
import ./filter { Filter }
import ./helpers { rulings_for }
import ./mailbox
import ./quotes { Line }
import ./rulings { Ruling }

fn spoken(line: Line) -> (Int, List<List<u8>>) {
  (line.depth, line.text.replace("\u{a0}", " ").words().map(word => copy word))
}

// In this mail, `é` stands for its one byte in Latin-1, which isn't UTF-8.
fn expect_read_back(mail: [Text], width: Int, named: [Ruling?] = []) {
  var filter = Filter.new(width, rulings_for(named)), output = List<Line>()
  for raw in mail { output.append(filter.add(raw.bytes.replace("é", [0xe9]))) }
  output.append(filter.finish())

  var reader = mailbox.Reader.new(), read = List<Line>()
  for line in output {
    printed = line.render()
    read.append(reader.add(printed.strip_suffix("\r") else printed))
  }

  expect (read + reader.release()).map(line => spoken(line)) == output.map(line => spoken(line))
}

table Marks | text: Str {
  unquoted  | ""
  once      | "> "
  tight     | ">"
  bar       | "| "
  twice     | "> > "
}

// Nothing separates these, so they also make words such as `|>` and `:~~~`.
table Piece | text: Str {
  long      | "the committee agreed that the new bridge should be painted by the"
  long_word | "donaudampfschifffahrtsgesellschaftskapitaensmuetzenabzeichenhersteller"
  short     | "so"
  sentence  | "Yes."
  space     | " "
  no_break  | "\u{a0}"
  latin     | " café. "
  tab       | "\t"
  cr        | "\r"
  arrow     | ">"
  bar       | "|"
  colon     | ":"
  tree      | "`--"
  backticks | "```"
  tildes    | "~~~"
}

type Pieces = List<Piece> where it.size <= 5
type Width = Int where 1 <= it <= 100

test "printed lines read back as they were meant" (lines: List<(Marks, Pieces)>, width: Width) {
  mail = lines.map(((marks, pieces)) => marks.text + pieces.map(piece => piece.text).join(""))
  expect_read_back(mail, width)
}

// How each of these is read depends on the lines around it, which mending and rewrapping change.
table Phrase | text: Str {
  blank      | ""
  cut_off    | "The committee met on Tuesday and agreed that the new bridge should be"
  stray      | "painted"
  lead_in    | "as Bob wrote:"
  bar        | "| A -> 1"
  colon      | ": so"
  lone_bar   | "|"
  pipeline   | "| ls | wc"
  escaped    | ">From what I can tell"
  command    | "diff -u"
  mention    | "so then run diff -u"
  hunk       | "@@ -1 +1 @@"
  added      | "+green"
  context    | " > so it was"
  padded     | " \u{a0}> so it was:\u{a0}"
  latin      | "\u{a0}>so is the café. As Bob wrote:\u{a0}"
  fence      | "```"
}

test "the writer's own marks read back as text" (lines: List<(Marks, Phrase)>, width: Width) {
  start = each("", "@@ -1 +1 @@", "> @@ -1 +1 @@", "| So.")
  expect_read_back([start] + lines.map(((marks, phrase)) => marks.text + phrase.text), width)
}

test "mail reads back whatever is named" (lines: List<(Marks, Phrase, Ruling?)>, width: Width) {
  start: List<Text> = [each("", "@@ -1 +1 @@", "> @@ -1 +1 @@", "> > ```"), ">{cut_off}"]
  mail = start + lines.map(((marks, phrase, _)) => marks.text + phrase.text)
  expect_read_back(mail, width, [none, none] + lines.map(line => line.2))
}

const cut_off = "> The committee met on Tuesday and agreed that the new bridge should be"

test "a bar doesn't become a quote mark when the white space after it goes" {
  bar = each(":", "|")
  expect_read_back([cut_off, "painted", "> {bar}\t", Piece.long_word.text, "> green."], 72)
  expect_read_back(["{bar}\r\r"], 72)
}

test "rewrapping opens no fence" {
  line = each("```paint it``` is what I typed, and it worked.", "~~~ Ann Lee, of Acme Inc. ~~~")
  expect_read_back([line, "", ">> Why?"], 12)
}

test "mending neither spoils a fence nor leaves it open" {
  long_word = Piece.long_word.text
  expect_read_back(["> ```", cut_off, "> ```", long_word, "> so", ">> Why?"], 72)
  expect_read_back(["> ```{Piece.long.text}", "new `brush`", "> > a", "> ```"], 72)
}

test "rewrapping starts no line with a no-break space, which could hide a mark" {
  expect_read_back(["one two \u{a0}> three"], 7)
}

test "a stray that looks like the start of a patch protects no later line" {
  expect_read_back([cut_off, "painted", cut_off, "diff -u", "> and so on.", " > Why?"], 72)
}

test "rewrapping doesn't turn the ends of a line in another encoding into spaces" {
  expect_read_back(["\u{a0}>so it is a café."], 12)
  expect_read_back(["Yes. The café is as Bob wrote:\u{a0}", "| A -> 1"], 12)
}
