// Splits a line of mail into its quote marks and its text, and writes it back with uniform marks.
import ./lines { Line }
import ./rereading

// Whether the line's text is all of the raw line, apart from leading quote marks and spaces, and
// its depth is the number of those marks.
pub spec fn is_parse_of(line: Line, raw: [u8]) -> Bool {
  line.margin <= raw.size
    and line.text == raw[line.margin..]
    and (every at in 0..line.margin { raw[at] is '>' | '|' | ':' | ' ' })
    and line.depth == raw[..line.margin].count(byte => byte != ' ')
}

// A `>` that's indented further than this belongs to the text, as in a pasted Python session.
const max_gap = 2

const space = ascii_set(" ")
const marks_and_spaces = ascii_set(">|: ")

// Parses a line that has no line ending. Any marks past `max_depth` are left in its text. Bars in
// its first `known_margin` bytes are marks even if the line could be a drawing.
pub fn parse(raw: [u8], max_depth: Int = Int.max_value(), known_margin: Size = 0) -> Line {
  claim is_parse_of(result, raw)

  // It takes all the marks that it may.
  claim result.depth <= max(max_depth, 0) and not result.is_fenced
  claim result.depth >= max_depth or not rereading.opens_with_mark(result)

  // It undoes `render`.
  claim every line: Line {
    if known_margin == 0 and rereading.is_read_as_printed(raw, line, max_depth) {
      result.depth == line.depth and result.text == line.text
    }
  }

  // Whatever the text begins with, it takes at least the marks that were printed.
  claim every line: Line {
    if rereading.is_rendering_of(raw, line) and max_depth >= line.depth {
      result.depth > line.depth or (result.depth == line.depth and result.text == line.text)
    }
  }

  bars_end = if is_drawing(raw) { known_margin } else { raw.size }
  var depth: Size = 0, margin: Size = 0
  while depth < max_depth and find_mark(raw, margin, bars_end) is some(at) {
    invariant depth == raw[..margin].count(byte => byte != ' ')
    invariant every line: Line {
      if known_margin == 0 and rereading.is_read_as_printed(raw, line, max_depth) {
        margin == depth and depth <= line.depth
      }
    }

    invariant every line: Line {
      if rereading.is_rendering_of(raw, line) and depth <= line.depth { margin == depth }
    }

    depth += 1
    margin = at + 1
  }

  if depth > 0 and raw.get(margin) == ' ' { margin += 1 }
  Line { depth, margin, text: raw[margin..] }
}

// Returns the position of the quote mark that comes next after `from`, if one does.
fn find_mark(raw: [u8], from: Size, bars_end: Size) -> Size? {
  at = raw.skip(from, space)
  gap = at - from
  is_mark = match try raw.get(at) {
    '>' => gap <= max_gap
    // These have other uses, such as `:-)` and an indented `| guard`, so they get less leeway.
    '|' | ':' => at < bars_end and gap <= min(from, 1) and can_follow_bar(raw[at + 1..])
    else => false
  }

  if is_mark { at } else { none }
}

// White space at the end of a line may be trimmed later, so it mustn't decide what's a mark.
fn can_follow_bar(rest: [u8]) -> Bool {
  rest.first() is some(' ' | '>') or rest.trim_start().is_empty()
}

// Whether a bar at the start of this line would be part of a table or a tree of files.
fn is_drawing(raw: [u8]) -> Bool {
  claim result == rereading.is_drawn(raw)

  text = without_marks(raw)
  text.has('|') or text.starts_with("`--") or text.starts_with("+--") or has_distant_bar(raw)
}

// Returns what comes after all that could be taken for quote marks.
pub fn without_marks(text: [u8]) -> [u8] { text[text.skip(0, marks_and_spaces)..] }

// Whether a bar has two spaces in front of it, as it has after an empty cell but not in a quote.
fn has_distant_bar(raw: [u8]) -> Bool {
  claim result == rereading.has_distant_bar(raw)

  for at in 2..raw.size {
    if raw[at] == '|' and raw[at - 1] == ' ' and raw[at - 2] == ' ' { return true }
  }

  false
}

// Whether the word could be taken for a quote mark, if it came first on a line.
pub fn resembles_mark(word: [u8]) -> Bool { word.first() is some('>' | '|' | ':') }

// The columns that `render` or `render_tight` puts in front of the text.
pub fn uniform_margin(line: Line, is_tight: Bool) -> Int {
  if line.depth == 0 or is_tight { line.depth } else { line.depth + 1 }
}

// Returns the line with one `>` for each level of quoting, and no line ending.
pub fn render(line: Line) -> List<u8> {
  proved require rereading.reads_back(line)
  claim rereading.is_rendering_of(result, line)

  // Read back as mail, it has the same speaker and text. In a fence, or if its text begins with a
  // mark, the reader has to know where to stop.
  claim if line.is_fenced or line.has_own_mark {
    parse(result, line.depth).depth == line.depth and parse(result, line.depth).text == line.text
  } else {
    parse(result).depth == line.depth and parse(result).text == line.text
  }

  var output = List.filled(line.depth, u8('>'))
  if line.depth > 0 and not line.text.is_empty() { output.push(' ') }
  output.extend(line.text)
  output
}

// The same, with no space after the marks. A reader may mistake this for another speaker's line.
pub fn render_tight(line: Line) -> List<u8> {
  proved require line.text.first() != ' '
  claim rereading.is_tight_rendering_of(result, line)

  // A reader that finds the right speaker finds the right text too, with all its indentation.
  claim every read: Line {
    if is_parse_of(read, result) and read.depth == line.depth { read.text == line.text }
  }

  List.filled(line.depth, u8('>')) + line.text
}
