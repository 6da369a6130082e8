// Parses each line in the light of those before it. A `>` inside a fence or a patch isn't a quote
// mark, and a `|` that could begin a table row is one if the mail has been quoting with it.
import ./bars
import ./lines { Line }
import ./patches
import ./quotes
import ./rereading
import ./spacing

type Fence {
  depth: Size,
  marker: List<u8>,
  is_lasting: Bool = false,   // Whether it goes on below comments.
  has_comment: Bool = false,  // Whether one has come, so that shallower fences can open.
}

pub type Reader {
  open: Fence?,
  outer: List<Fence>,  // Deeper fences that go on once the open one, in a comment, has ended.
  follows_blank: Bool,
  bar_marks: List<u8>,  // The marks of the latest line of words that had a `|` or a `:` among them.
  bars: bars.Tracker,
  patches: patches.Tracker,
}

// Whether the line is the raw one, apart from its quote marks and the kind of its spaces.
pub spec fn is_read_from(line: Line, raw: [u8]) -> Bool {
  any plain: List<u8> {
    spacing.is_respacing_of(plain, raw, raw.size) and quotes.is_parse_of(line, plain)
  }
}

// Whether none of the lines that it has read was quoted with a `|` or a `:`.
pub spec fn Reader.has_seen_no_bars(self) -> Bool {
  @bar_marks.is_empty() and @bars.quoted_with.is_empty()
}

// Whether the lines that it has read put this one in the setting that it was printed for. It can't
// be inside a shallower speaker's fence. If its text begins with a mark, it has to be in its own
// fence, in a patch, or where the rules make that mark the writer's own.
pub spec fn Reader.is_ready_for(self, line: Line, is_quoted_below: Bool) -> Bool {
  if @open is some(fence) and fence.depth <= line.depth { return fence.depth == line.depth }

  not rereading.opens_with_mark(line)
    or @is_context(line)
    or @bars.is_text(line.text[0], line.depth)
    or (line.depth == 0
      and line.text.starts_with(">From ")
      and @bars.deepest == 0
      and not is_quoted_below)
}

spec fn Reader.is_context(self, line: Line) -> Bool {
  line.text.first() == ' ' and @patches.is_context(line.depth, 2)
}

pub fn Reader.new() -> Reader {
  claim result.has_seen_no_bars()

  Reader {
    open: none,
    outer: [],
    follows_blank: false,
    bar_marks: [],
    bars: bars.Tracker.new(),
    patches: patches.Tracker.new(),
  }
}

// Lets the fence that the last line opened go on below comments.
pub fn Reader.extend_fence(edit self) {
  if edit @open is some(fence) { fence.is_lasting = true }
}

// Makes the next line's spaces plain, and parses it. A `>From` is a quote if a line above it in its
// paragraph was quoted, or if the caller knows that one below it is.
pub fn Reader.read(edit self, raw: [u8], is_quoted_below: Bool = false) -> Line {
  claim is_read_from(result, raw)
  claim rereading.reads_back(result)

  // It undoes `render`, taking just the marks that were printed. As none of those is a bar, it's
  // left fit to read the next printed line.
  claim every printed: Line {
    if rereading.is_rendering_of(raw, printed)
        and (old self).has_seen_no_bars()
        and (old self).is_ready_for(printed, is_quoted_below)
        and ((old self).is_context(printed) or not spacing.could_hide_mark(printed.text)) {
      result.depth == printed.depth
        and result.margin == raw.size - printed.text.size
        and @has_seen_no_bars()
    }
  }

  plain = spacing.with_plain_edges(raw)
  prove every printed: Line {
    if rereading.is_rendering_of(raw, printed)
        and @is_ready_for(printed, is_quoted_below)
        and (@is_context(printed) or not spacing.could_hide_mark(printed.text)) {
      @is_ready_for_plain(printed, raw, plain, is_quoted_below)
    }
  } by {
    respacing_keeps_setting(self, printed, raw, plain, is_quoted_below)
  }

  var line = @parse(plain, is_quoted_below)
  proof spacing.dropping_marks_hides_none(plain, line.margin)

  // A context line has to match its file, down to the kind of its spaces.
  if line.is_in_patch and line.text.starts_with(" ") and raw.starts_with(plain[..line.margin + 1]) {
    line.text = raw[line.margin..]
  }

  line
}

// Parses the next line, and marks it as fenced if it's a fence or is inside one.
fn Reader.parse(edit self, raw: [u8], is_quoted_below: Bool = false) -> Line {
  claim quotes.is_parse_of(result, raw)
  claim rereading.has_no_loose_mark(result)
  claim if result.is_fenced { old @open is not none or @open is not none }
  claim every printed: Line {
    if rereading.is_rendering_of(raw, printed)
        and (old self).has_seen_no_bars()
        and (old self).is_ready_for(printed, is_quoted_below) {
      result.depth == printed.depth and result.text == printed.text and @has_seen_no_bars()
    }
  }

  var line = @split(raw, is_quoted_below)
  marks = raw[..line.margin].trim_end()
  if marks.any(byte => byte is '|' | ':') and not line.is_blank() { @bar_marks = marks }
  line.has_lead_bar = @bars.has_lead_bar(line.text)
  @bars.record(line, marks)
  line.is_in_patch = @patches.record(line)
  line.has_remark = @patches.could_be_remark(line)

  // A quote may be trimmed before its closing fence. A shallower line that touches the code isn't
  // enough to show that, since it could be a stray.
  if edit @open is some(fence)
      and line.depth < fence.depth
      and (line.is_blank() or @follows_blank) {
    if fence.is_lasting { fence.has_comment = true } else { @open = @outer.pop() }
  }

  @follows_blank = line.is_blank()
  if @open is some(fence) and (line.depth == fence.depth or not fence.has_comment) {
    line.is_fenced = line.depth == fence.depth
    if line.is_fenced and closes(line.text.trim(), fence.marker) { @open = @outer.pop() }
  } else if opening_marker(line.text.trim()) is some(marker) {
    line.is_fenced = true
    line.opens_fence = true
    if @open.take() is some(fence) { @outer.push(fence) }
    @open = Fence { depth: line.depth, marker }
  }

  line
}

// Splits the next line into its marks and its text.
fn Reader.split(self, raw: [u8], is_quoted_below: Bool) -> Line {
  claim every printed: Line {
    if rereading.is_rendering_of(raw, printed)
        and @has_seen_no_bars()
        and @is_ready_for(printed, is_quoted_below) {
      result.depth == printed.depth and result.text == printed.text
    }
  }

  if is_escaped_from(raw) and @bars.deepest == 0 and not is_quoted_below {
    return Line { depth: 0, margin: 0, text: raw, has_own_mark: true }
  }

  known = known_margin(raw, @bar_marks)
  line = quotes.parse(raw, @open?.depth else raw.size, known)
  depth = @find_own_mark(raw[..line.margin]) else return line
  Line { ..quotes.parse(raw, depth, known), has_own_mark: true }
}

// Returns how many of these marks come before the first that's really part of the text, if one is.
fn Reader.find_own_mark(self, marks: [u8]) -> Size? {
  claim if result is some(depth) { depth < marks.count(mark => mark != ' ') }

  // It passes over printed marks, and finds the writer's own straight after them.
  claim every printed in 0..=marks.size {
    if every at in 0..printed { marks[at] == '>' } {
      (result is none or (result is some(depth) and depth >= printed))
        and every at in printed..marks.size {
          if marks[at] != ' '
              and (every gap in printed..at { marks[gap] == ' ' })
              and @is_own_mark(marks[at], printed, at - printed) {
            result == printed
          }
        }
    }
  }

  var depth: Size = 0, from = 0
  for at, mark in marks {
    // Past the printed marks, the depth stands still until the next one, which wasn't the writer's.
    invariant every printed in 0..=marks.size {
      if every each in 0..printed { marks[each] == '>' } {
        if at <= printed {
          depth == at and from == at
        } else {
          depth >= printed
            and ((every gap in printed..at { marks[gap] == ' ' }) == (depth == printed))
            and (depth > printed or from == printed)
            and every next in printed..at {
              not (marks[next] != ' '
                and (every gap in printed..next { marks[gap] == ' ' })
                and @is_own_mark(marks[next], printed, next - printed))
            }
        }
      }
    }

    if mark == ' ' { continue }
    if @is_own_mark(mark, depth, at - from) { return depth }
    depth += 1
    from = at + 1
  }

  none
}

fn Reader.is_own_mark(self, mark: u8, depth: Int, spaces: Int) -> Bool {
  @bars.is_text(mark, depth) or @patches.is_context(depth, spaces)
}

pub fn is_escaped_from(raw: [u8]) -> Bool {
  rest = raw.strip_prefix(">From") else return false
  rest.starts_with(" ") or spacing.starts_with_unusual_space(rest)
}

// Returns how much of the line repeats the marks, unless they're plainly the side of a drawing.
fn known_margin(raw: [u8], marks: [u8]) -> Size {
  claim result <= marks.size

  var size: Size = 0
  while size < marks.size and raw.get(size) == marks[size] { size += 1 }

  if raw[..size].trim_end().ends_with("|") and completes_drawing(raw[size..]) { 0 } else { size }
}

// Whether this is the rest of a table row or of a tree's branch, after its first bar.
fn completes_drawing(rest: [u8]) -> Bool {
  is_row =
    rest.trim_end().ends_with("|") and not rest.starts_with("|") and not rest.starts_with(" |")
  is_row or (rest.starts_with("  ") and ["|--", "`--", "+--"].any(branch => rest.contains(branch)))
}

pub fn opening_marker(text: [u8]) -> [u8]? {
  backticks = text.skip(0, "`")
  if backticks >= 3 and not text[backticks..].has('`') { return text[..backticks] }

  // A longer row of tildes is more likely to be an underline or an ornament.
  if text.starts_with("~~~") and not text[3..].has('~') { text[..3] } else { none }
}

pub fn closes(text: [u8], marker: [u8]) -> Bool {
  text.starts_with(marker) and text.all(byte => byte == marker[0])
}

// Whether the plain line could have been printed with the same marks as the raw one, for a line
// that this reader is ready for.
spec fn Reader.is_ready_for_plain(
  self,
  printed: Line,
  raw: [u8],
  plain: List<u8>,
  is_quoted_below: Bool,
) -> Bool {
  margin = raw.size - printed.text.size
  if not 0 <= margin <= plain.size { return false }
  respaced = Line { ..printed, text: plain[margin..] }
  rereading.is_rendering_of(plain, respaced) and @is_ready_for(respaced, is_quoted_below)
}

// Making a printed line's spaces plain leaves its marks as they were, and uncovers no more.
proof fn respacing_keeps_setting(
  reader: Reader,
  printed: Line,
  raw: [u8],
  plain: List<u8>,
  is_quoted_below: Bool,
) {
  require rereading.is_rendering_of(raw, printed), reader.is_ready_for(printed, is_quoted_below)
  require reader.is_context(printed) or not spacing.could_hide_mark(printed.text)
  require plain == raw or raw.utf8() is not none
  require plain == raw or any from in 0..raw.size { spacing.is_respaced_from(plain, raw, from) }
  claim reader.is_ready_for_plain(printed, raw, plain, is_quoted_below)

  if plain != raw {
    margin = raw.size - printed.text.size
    respaced = Line { ..printed, text: plain[margin..] }
    prove every from in 0..raw.size {
      if spacing.is_respaced_from(plain, raw, from) {
        from >= margin and spacing.is_respaced_from(respaced.text, printed.text, from - margin)
      }
    }

    prove printed.text.utf8() is not none by { utf8_part(raw, margin, raw.size) }
    if not spacing.could_hide_mark(printed.text) and not rereading.opens_with_mark(printed) {
      prove every from in 0..printed.text.size {
        if spacing.is_respaced_from(respaced.text, printed.text, from) {
          not rereading.opens_with_mark(respaced)
        }
      } by {
        rereading.respacing_opens_no_mark(printed, respaced, from)
      }
    }
  }
}
