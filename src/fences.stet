// Parses each line in the light of those before it. A `>` inside a fence isn't a quote mark, and a
// `|` that could begin a table row is one if the mail has been quoting with it.
import ./bars
import ./patches
import ./quotes { Line }
import ./rereading
import ./spacing

type Fence { depth: Size, marker: List<u8> }

pub type Reader {
  open: Fence?,
  follows_blank: Bool,
  bar_marks: List<u8>,  // The marks of the latest line of words that had a `|` or a `:` among them.
  bars: bars.Tracker,
  patches: patches.Tracker,
}

// Whether the line is the raw one, apart from its quote marks and the kind of its spaces.
pub spec fn is_read_from(line: Line, raw: [u8]) -> Bool {
  any plain: List<u8> {
    spacing.is_respacing_of(plain, raw, raw.size) and quotes.is_parse_of(line, plain)
  }
}

pub fn Reader.new() -> Reader {
  Reader {
    open: none,
    follows_blank: false,
    bar_marks: [],
    bars: bars.Tracker.new(),
    patches: patches.Tracker.new(),
  }
}

// Makes the next line's spaces plain, and parses it. A `>From` is a quote if a line above it in its
// paragraph was quoted, or if the caller knows that one below it is.
pub fn Reader.read(edit self, raw: [u8], is_quoted_below: Bool = false) -> Line {
  claim is_read_from(result, raw)
  claim rereading.reads_back(result)

  plain = spacing.with_plain_edges(raw)
  var line = @parse(plain, is_quoted_below)

  // A context line has to match its file, down to the kind of its spaces.
  if line.is_in_patch and line.text.starts_with(" ") and raw.starts_with(plain[..line.margin + 1]) {
    line.text = raw[line.margin..]
  }

  line
}

// Parses the next line, and marks it as fenced if it's a fence or is inside one.
fn Reader.parse(edit self, raw: [u8], is_quoted_below: Bool = false) -> Line {
  claim quotes.is_parse_of(result, raw)
  claim rereading.reads_back(result)
  claim if result.is_fenced { old @open is not none or @open is not none }

  var line = @split(raw, is_quoted_below)
  marks = raw[..line.margin].trim_end()
  if marks.any(byte => byte is '|' | ':') and not line.is_blank() { @bar_marks = marks }
  @bars.record(line, marks)
  line.is_in_patch = @patches.record(line)
  line.has_remark = @patches.could_be_remark(line)

  // A quote may be trimmed before its closing fence. A shallower line that touches the code isn't
  // enough to show that, since it could be a stray.
  if @open is some(fence) and line.depth < fence.depth and (line.is_blank() or @follows_blank) {
    @open = none
  }

  @follows_blank = line.is_blank()
  if @open is some(fence) {
    line.is_fenced = line.depth == fence.depth
    if line.is_fenced and closes(line.text.trim(), fence.marker) { @open = none }
  } else if opening_marker(line.text.trim()) is some(marker) {
    line.is_fenced = true
    @open = Fence { depth: line.depth, marker }
  }

  line
}

// Splits the next line into its marks and its text.
fn Reader.split(self, raw: [u8], is_quoted_below: Bool) -> Line {
  if is_escaped_from(raw) and @bars.deepest == 0 and not is_quoted_below {
    return Line { depth: 0, margin: 0, text: raw, has_own_mark: true }
  }

  known = known_margin(raw, @bar_marks)
  line = quotes.parse(raw, @open?.depth else raw.size, known)
  depth = @find_own_mark(raw[..line.margin]) else return line
  Line { ..quotes.parse(raw, depth, known), has_own_mark: true }
}

// Returns how many of these marks come before the first that's really part of the text, if one is.
fn Reader.find_own_mark(self, marks: [u8]) -> Size? {
  var depth: Size = 0, from = 0
  for at, mark in marks {
    if mark == ' ' { continue }
    if @bars.is_text(mark, depth) or @patches.is_context(depth, at - from) { return depth }
    depth += 1
    from = at + 1
  }

  none
}

fn is_escaped_from(raw: [u8]) -> Bool {
  rest = raw.strip_prefix(">From") else return false
  rest.starts_with(" ") or spacing.starts_with_unusual_space(rest)
}

// Returns how much of the line repeats the marks, unless they're plainly the side of a drawing.
fn known_margin(raw: [u8], marks: [u8]) -> Size {
  var size: Size = 0
  while size < marks.size and raw.get(size) == marks[size] { size += 1 }

  if raw[..size].trim_end().ends_with("|") and completes_drawing(raw[size..]) { 0 } else { size }
}

// Whether this is the rest of a table row or of a tree's branch, after its first bar.
fn completes_drawing(rest: [u8]) -> Bool {
  is_row =
    rest.trim_end().ends_with("|") and not rest.starts_with("|") and not rest.starts_with(" |")
  is_row or (rest.starts_with("  ") and ["|--", "`--", "+--"].any(branch => rest.contains(branch)))
}

fn opening_marker(text: [u8]) -> [u8]? {
  backticks = text.skip(0, "`")
  if backticks >= 3 and not text[backticks..].has('`') { return text[..backticks] }

  // A longer row of tildes is more likely to be an underline or an ornament.
  if text.starts_with("~~~") and not text[3..].has('~') { text[..3] } else { none }
}

fn closes(text: [u8], marker: [u8]) -> Bool {
  text.starts_with(marker) and text.all(byte => byte == marker[0])
}
