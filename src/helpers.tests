// What the tests share: ways to write mail, to put it through the filter, and to read the result.
// Those that run the command itself are in main.tests.
import ./filter { Filter }
import ./lines { Line }
import ./quotes
import ./report
import ./rulings { Ruling, Rulings }
import ./selections { Selection }
import ./tightening { Printer }

// Each of these fills a line and stops in mid-sentence, so whatever comes next could be a stray.
pub const committee = "The committee met on Tuesday and agreed that the new bridge should be"
pub const cut_off = "> {committee}"

pub const cut_off_question =
  "> Could you tell me which of the following things we still have to order for"

// The filter leaves a stray on line 2 of this, and takes an answer on line 5.
pub const misjudged = """
  > When the figures have been checked, please send the full report on to
  Margaret.

  > The build fails on the older machines whenever the cache directory is
  works for me

  > Is it green?
  Yes.

  """

// `> > ` if they're spaced, as most mail programs write them, or else `>> `, as the filter does.
pub fn marks(depth: Int, is_spaced: Bool = false) -> Text {
  if is_spaced or depth == 0 { "> ".repeat(depth) } else { "{">".repeat(depth)} " }
}

// Puts marks on every line of the text, even an empty one.
pub fn quoted(text: Str, depth: Int, is_spaced: Bool = false) -> Text {
  text.split('\n').map(line => "{marks(depth, is_spaced)}{line}").join("\n")
}

// Fills lines with words, after a margin that only the first line gets unless `repeats` is set.
pub fn fold(margin: Str, text: Str, width: Int, repeats: Bool) -> List<Text> {
  var lines = List<Text>(), line: Text = margin, separator = ""
  for word in text.words() {
    if separator == " " and line.size + 1 + word.size > width {
      lines.push(line)
      line = if repeats { margin } else { "" }
      separator = ""
    }

    line += "{separator}{word}"
    separator = " "
  }

  lines + [line]
}

pub data Filtering { lines: List<Line>, rows: List<report.Row>?, line_count: Size }

// Puts a whole mail through the filter.
pub fn run_filter(take filter: Filter, mail: [List<u8>]) -> Filtering {
  var lines = List<Line>()
  for raw in mail { lines.append(filter.add(raw)) }
  lines.append(filter.finish())
  Filtering { lines, rows: filter.rows, line_count: filter.line_count }
}

// Returns what the command would print, without the last line's ending.
pub fn filtered(mail: Str, width: Int = 72, is_tight: Bool = false) -> Text {
  raws = mail.lines().map(raw => copy raw.bytes)
  lines = run_filter(Filter.new(width, is_tight: is_tight), raws).lines
  if not is_tight { return render_all(lines) }

  var printer = Printer.new()
  printer.render(lines).map(raw => raw.utf8_lossy()).join("\n")
}

// Takes each line's ruling, in order.
pub fn rulings_for(lines: [Ruling?]) -> Rulings {
  Rulings { kept: lines_with(lines, :keep), joined: lines_with(lines, :join) }
}

fn lines_with(lines: [Ruling?], wanted: Ruling) -> Selection {
  var found = List<Selection>()
  for at, ruling in lines {
    if ruling == wanted {
      found.push(Selection.read("{at + 1}") else panic("it's a number"))
    }
  }

  selections.union(found)
}

pub fn parse_all(mail: Str) -> List<Line> { mail.lines().map(raw => quotes.parse(raw)) }

pub fn render_all(lines: [Line]) -> Text {
  lines.map(line => quotes.render(line).utf8_lossy()).join("\n")
}

// Returns each word with the number of `>` marks in front of its line. Like `fold`, it shares no
// code with the filter.
pub fn spoken_words(mail: Str) -> List<(Int, Text)> {
  var spoken = List<(Int, Text)>()
  for line in mail.lines() {
    text = line.trim_start_chars(ascii_set("> "))
    depth = line[..line.size - text.size].count(">")
    for word in text.words() { spoken.push((depth, word)) }
  }

  spoken
}
