// Splits a line of mail into its quote marks and its text, and writes it back with uniform marks.
// Text stays as bytes, so that mail in any ASCII-based encoding comes through unharmed.
import ./rereading
import ./rulings { Ruling }
import ./spacing
import ./splitting
import ./tracing { gathered, traces }
import ./words

pub data Line {
  depth: Size,                 // The number of quote marks, which identifies the speaker.
  margin: Size,                // The columns that the marks took up in the input.
  text: List<u8>,              // What follows the marks, including its indentation.
  is_fenced: Bool = false,     // Whether it's a fence or inside one, where no more marks are read.
  opens_fence: Bool = false,   // Whether it's a fence's first line.
  is_lasting: Bool = false,    // Whether the fence that it opens goes on below comments.
  is_verbatim: Bool = false,   // Whether it keeps its own line breaks and spacing.
  has_own_mark: Bool = false,  // Whether the text begins with what would be a mark elsewhere.
  has_lead_bar: Bool = false,  // Whether it carries on the line above with a `|` or a `:`.
  is_in_patch: Bool = false,   // Whether it carries on a patch that its speaker began above.
  has_remark: Bool = false,    // Whether it, or a line joined to it, may comment on a patch.
  number: Int = 0,             // Its place in the input, from 1, once the filter has counted it.
  ruling: Ruling? = none,      // What the user has said to do with it.
}

// The words of these lines, in order.
pub spec fn all_words(lines: [Line]) -> [List<u8>] { lines.flat_map(line => line.text.word_list()) }

pub spec fn verbatim_lines(lines: [Line]) -> [Line] { lines.filter(line => line.is_verbatim) }

pub spec fn joins_only_prose(lines: [Line], joins_above: [Bool]) -> Bool {
  require joins_above.size == lines.size

  every at in 1..lines.size {
    if joins_above[at] { not lines[at - 1].is_verbatim and not lines[at].is_verbatim }
  }
}

pub spec fn joins_no_patch(lines: [Line], joins_above: [Bool]) -> Bool {
  require joins_above.size == lines.size

  every at in 0..lines.size { not (joins_above[at] and lines[at].is_in_patch) }
}

// The words of a text, each with the depth of its speaker.
pub spec fn said_by(depth: Int, text: [u8]) -> [(Int, List<u8>)] {
  text.word_list().map(word => (depth, word))
}

// Who says each word of these lines.
pub spec fn speech(lines: [Line]) -> [(Int, List<u8>)] {
  lines.flat_map(line => said_by(line.depth, line.text))
}

// The depth of the nearest line, at or above this position, that doesn't join the one above it.
pub spec fn joined_depth(lines: [Line], joins_above: [Bool], at: Int) -> Int {
  require 0 <= at < lines.size, joins_above.size == lines.size

  if at > 0 and joins_above[at] {
    joined_depth(lines, joins_above, at - 1)
  } else {
    lines[at].depth
  }
}

// Who says each word of the first `count` lines, once the flagged ones have joined those above.
pub spec fn joined_speech(lines: [Line], joins_above: [Bool], count: Int) -> [(Int, List<u8>)] {
  require 0 <= count <= lines.size, joins_above.size == lines.size

  if count == 0 { return [] }
  last = count - 1
  joined_speech(lines, joins_above, last)
    + said_by(joined_depth(lines, joins_above, last), lines[last].text)
}

// A line as proofs build it, with no limit on its size.
pub spec data Draft {
  depth: Int,
  margin: Int,
  text: List<u8>,
  is_fenced: Bool,
  opens_fence: Bool,
  is_lasting: Bool,
  is_verbatim: Bool,
  has_own_mark: Bool,
  has_lead_bar: Bool,
  is_in_patch: Bool,
  has_remark: Bool,
  number: Int,
  ruling: Ruling?,
}

pub spec fn draft_of(line: Line) -> Draft {
  Draft {
    depth: line.depth,
    margin: line.margin,
    text: line.text,
    is_fenced: line.is_fenced,
    opens_fence: line.opens_fence,
    is_lasting: line.is_lasting,
    is_verbatim: line.is_verbatim,
    has_own_mark: line.has_own_mark,
    has_lead_bar: line.has_lead_bar,
    is_in_patch: line.is_in_patch,
    has_remark: line.has_remark,
    number: line.number,
    ruling: line.ruling,
  }
}

// The draft with more words after a single space.
pub spec fn appended(draft: Draft, more: [u8]) -> Draft {
  Draft { ..draft, text: splitting.trimmed_end(draft.text) + [' '] + splitting.trimmed_start(more) }
}

// The first `count` lines, once the flagged ones have joined those above. Every other break stays.
pub spec fn rejoined(lines: [Line], joins_above: [Bool], count: Int) -> [Draft] {
  require 0 <= count <= lines.size, joins_above.size == lines.size

  if count == 0 { return [] }
  line = lines[count - 1]
  before = rejoined(lines, joins_above, count - 1)
  if joins_above[count - 1] and before.last() is some(above) {
    has_remark = above.has_remark or line.has_remark
    before[..before.size - 1] + [Draft { ..appended(above, line.text), has_remark }]
  } else {
    before + [draft_of(line)]
  }
}

// Whether the line's text is all of the raw line, apart from leading quote marks and spaces, and
// its depth is the number of those marks.
pub spec fn is_parse_of(line: Line, raw: [u8]) -> Bool {
  line.margin <= raw.size
    and line.text == raw[line.margin..]
    and (every at in 0..line.margin { raw[at] is '>' | '|' | ':' | ' ' })
    and line.depth == raw[..line.margin].count(byte => byte != ' ')
}

// A `>` that's indented further than this belongs to the text, as in a pasted Python session.
const max_gap = 2

const space = ascii_set(" ")
const marks_and_spaces = ascii_set(">|: ")

// Parses a line that has no line ending. Any marks past `max_depth` are left in its text. Bars in
// its first `known_margin` bytes are marks even if the line could be a drawing.
pub fn parse(raw: [u8], max_depth: Int = Int.max_value(), known_margin: Size = 0) -> Line {
  claim is_parse_of(result, raw)

  // It takes all the marks that it may.
  claim result.depth <= max(max_depth, 0) and not result.is_fenced
  claim result.depth >= max_depth or not rereading.opens_with_mark(result)

  // It undoes `render`.
  claim every line: Line {
    if known_margin == 0 and rereading.is_read_as_printed(raw, line, max_depth) {
      result.depth == line.depth and result.text == line.text
    }
  }

  // Whatever the text begins with, it takes at least the marks that were printed.
  claim every line: Line {
    if rereading.is_rendering_of(raw, line) and max_depth >= line.depth {
      result.depth > line.depth or (result.depth == line.depth and result.text == line.text)
    }
  }

  bars_end = if is_drawing(raw) { known_margin } else { raw.size }
  var depth: Size = 0, margin: Size = 0
  while depth < max_depth and find_mark(raw, margin, bars_end) is some(at) {
    invariant depth == raw[..margin].count(byte => byte != ' ')
    invariant every line: Line {
      if known_margin == 0 and rereading.is_read_as_printed(raw, line, max_depth) {
        margin == depth and depth <= line.depth
      }
    }

    invariant every line: Line {
      if rereading.is_rendering_of(raw, line) and depth <= line.depth { margin == depth }
    }

    depth += 1
    margin = at + 1
  }

  if depth > 0 and raw.get(margin) == ' ' { margin += 1 }
  Line { depth, margin, text: raw[margin..] }
}

// Returns the position of the quote mark that comes next after `from`, if one does.
fn find_mark(raw: [u8], from: Size, bars_end: Size) -> Size? {
  at = raw.skip(from, space)
  gap = at - from
  is_mark = match try raw.get(at) {
    '>' => gap <= max_gap
    // These have other uses, such as `:-)` and an indented `| guard`, so they get less leeway.
    '|' | ':' => at < bars_end and gap <= min(from, 1) and can_follow_bar(raw[at + 1..])
    else => false
  }

  if is_mark { at } else { none }
}

// White space at the end of a line may be trimmed later, so it mustn't decide what's a mark.
fn can_follow_bar(rest: [u8]) -> Bool {
  rest.first() is some(' ' | '>') or rest.trim_start().is_empty()
}

// Whether a bar at the start of this line would be part of a table or a tree of files.
fn is_drawing(raw: [u8]) -> Bool {
  claim result == rereading.is_drawn(raw)

  text = without_marks(raw)
  text.has('|') or text.starts_with("`--") or text.starts_with("+--") or has_distant_bar(raw)
}

// Returns what comes after all that could be taken for quote marks.
pub fn without_marks(text: [u8]) -> [u8] { text[text.skip(0, marks_and_spaces)..] }

// Whether a bar has two spaces in front of it, as it has after an empty cell but not in a quote.
fn has_distant_bar(raw: [u8]) -> Bool {
  claim result == rereading.has_distant_bar(raw)

  for at in 2..raw.size {
    if raw[at] == '|' and raw[at - 1] == ' ' and raw[at - 2] == ' ' { return true }
  }

  false
}

// Whether the word could be taken for a quote mark, if it came first on a line.
pub fn resembles_mark(word: [u8]) -> Bool { word.first() is some('>' | '|' | ':') }

pub fn Line.is_blank(self) -> Bool { @text.trim().is_empty() }

// The part of the text that shows whether the line is a stray or an answer.
pub fn Line.wording(self) -> [u8] {
  if @has_lead_bar { @text.trim_start()[words.first(@text).size..].trim_start() } else { @text }
}

// The column at which the line's last word ended in the input.
pub fn Line.columns(self) -> Int { @margin + words.columns(@text.trim_end()) }

// How wide this line would have been with the next line's first word on it.
pub fn Line.columns_with(self, next: Line) -> Int {
  @columns() + 1 + words.columns(words.first(next.text))
}

// Appends each line that's flagged to the line above it.
pub fn rejoin(lines: [Line], joins_above: [Bool]) -> List<Line> {
  require joins_above.size == lines.size
  claim result.map(line => draft_of(line)) == rejoined(lines, joins_above, lines.size)
  claim traces(result) == gathered(traces(lines), joins_above)
  claim all_words(result) == all_words(lines)
  claim speech(result) == joined_speech(lines, joins_above, lines.size)
  claim if joins_only_prose(lines, joins_above) { verbatim_lines(result) == verbatim_lines(lines) }
  claim if rereading.is_paragraph(lines) and joins_no_patch(lines, joins_above) {
    rereading.is_paragraph(result)
  }

  claim if rereading.is_prose_plain(lines) and joins_only_prose(lines, joins_above) {
    rereading.is_prose_plain(result)
  }

  var joined = List<Line>()
  for at, line in lines {
    invariant joined.map(each => draft_of(each)) == rejoined(lines, joins_above, at)
    invariant traces(joined) == gathered(traces(lines)[..at], joins_above)
    invariant all_words(joined) == all_words(lines[..at])
    invariant if rereading.is_paragraph(lines) and joins_no_patch(lines, joins_above) {
      rereading.is_paragraph(joined)
    }

    invariant if rereading.is_prose_plain(lines) and joins_only_prose(lines, joins_above) {
      rereading.is_prose_plain(joined)
    }

    invariant (at == 0) == joined.is_empty()
    invariant at == 0 or joined[joined.size - 1].depth == joined_depth(lines, joins_above, at - 1)
    invariant speech(joined) == joined_speech(lines, joins_above, at)
    invariant if joins_only_prose(lines, joins_above) {
      verbatim_lines(joined) == verbatim_lines(lines[..at])
        and (at == 0 or joined[joined.size - 1].is_verbatim == lines[at - 1].is_verbatim)
    }

    if joins_above[at] {
      edit above = joined[joined.size - 1]
      above.append(line.text)
      above.has_remark = above.has_remark or line.has_remark
    } else {
      joined.push(line)
    }
  }

  joined
}

// Adds more words to the line, after a single space.
pub fn Line.append(edit self, more: [u8]) {
  claim draft_of(self) == appended(draft_of(old self), more)
  claim @text.word_list() == (old @text).word_list() + more.word_list()
  claim said_by(@depth, @text) == said_by(@depth, old @text) + said_by(@depth, more)
  claim if rereading.is_paragraph([old self]) and not spacing.could_hide_mark(more) {
    rereading.is_paragraph([self])
  }

  claim @depth == old @depth and @is_verbatim == old @is_verbatim

  // Trimming the end of the line loses no word.
  proof splitting.trimming_keeps_words(@text, 0, @text.trim_end().size)

  // Nor does trimming the start of what's added.
  proof splitting.trimming_keeps_words(more, more.size - more.trim_start().size, more.size)
  proof splitting.end_is_trimmed(@text, @text.trim_end().size)
  proof splitting.start_is_trimmed(more, more.size - more.trim_start().size)
  @text.truncate(@text.trim_end().size)
  @text.push(' ')
  @text.extend(more.trim_start())
  proof spacing.joining_hides_no_mark(
    @text,
    old @text,
    (old @text).trim_end().size,
    more,
    more.size - more.trim_start().size,
  )
}

// The columns that `render` or `render_tight` puts in front of the text.
pub fn Line.uniform_margin(self, is_tight: Bool) -> Int {
  if @depth == 0 or is_tight { @depth } else { @depth + 1 }
}

// Returns the line with one `>` for each level of quoting, and no line ending.
pub fn Line.render(self) -> List<u8> {
  proved require rereading.reads_back(self)
  claim rereading.is_rendering_of(result, self)

  // Read back as mail, it has the same speaker and text. In a fence, or if its text begins with a
  // mark, the reader has to know where to stop.
  claim if @is_fenced or @has_own_mark {
    parse(result, @depth).depth == @depth and parse(result, @depth).text == @text
  } else {
    parse(result).depth == @depth and parse(result).text == @text
  }

  var output = List.filled(@depth, u8('>'))
  if @depth > 0 and not @text.is_empty() { output.push(' ') }
  output.extend(@text)
  output
}

// The same, with no space after the marks. A reader may mistake this for another speaker's line.
pub fn Line.render_tight(self) -> List<u8> {
  proved require @text.first() != ' '
  claim rereading.is_tight_rendering_of(result, self)

  // A reader that finds the right speaker finds the right text too, with all its indentation.
  claim every read: Line {
    if is_parse_of(read, result) and read.depth == @depth { read.text == @text }
  }

  List.filled(@depth, u8('>')) + @text
}

pub proof fn joining_within_speakers(lines: [Line], joins_above: [Bool], count: Int) {
  require 0 <= count <= lines.size, joins_above.size == lines.size
  require every at in 1..lines.size {
    if joins_above[at] { lines[at].depth == lines[at - 1].depth }
  }

  claim count == 0 or joined_depth(lines, joins_above, count - 1) == lines[count - 1].depth
  claim joined_speech(lines, joins_above, count) == speech(lines[..count])

  if count > 0 { joining_within_speakers(lines, joins_above, count - 1) }
}

pub proof fn speech_of_one_speaker(lines: [Line], depth: Int) {
  require every line in lines { line.depth == depth }
  claim speech(lines) == all_words(lines).map(word => (depth, word))

  if lines.size > 0 { speech_of_one_speaker(lines[..lines.size - 1], depth) }
}
