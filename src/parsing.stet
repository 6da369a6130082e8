// Parses each line in the light of those above it. Where a quote mark could be text, it asks the
// trackers of fences, bars and patches, and then tells each of them what the line was.
import ./bars
import ./fences
import ./lines { Line }
import ./mailbox
import ./patches
import ./quotes
import ./rereading
import ./spacing

pub type Parser { fences: fences.Tracker, bars: bars.Tracker, patches: patches.Tracker }

// Whether the line is the raw one, apart from its quote marks and the kind of its spaces.
pub spec fn is_read_from(line: Line, raw: [u8]) -> Bool {
  any plain: List<u8> {
    spacing.is_respacing_of(plain, raw, raw.size) and quotes.is_parse_of(line, plain)
  }
}

// Whether none of the lines that it has read was quoted with a `|` or a `:`.
pub spec fn Parser.has_seen_no_bars(self) -> Bool {
  @bars.latest_marks.is_empty() and @bars.quoted_with.is_empty()
}

// Whether the lines that it has read put this one in the setting that it was printed for. It can't
// be inside a shallower speaker's fence. If its text begins with a mark, it has to be in its own
// fence, in a patch, or where the rules make that mark the writer's own.
pub spec fn Parser.is_ready_for(self, line: Line, is_quoted_below: Bool) -> Bool {
  if @fences.depth() is some(depth) and depth <= line.depth { return depth == line.depth }

  not rereading.opens_with_mark(line)
    or @is_context(line)
    or @bars.is_text(line.text[0], line.depth)
    or (line.depth == 0
      and line.text.starts_with(">From ")
      and @bars.deepest == 0
      and not is_quoted_below)
}

spec fn Parser.is_context(self, line: Line) -> Bool {
  line.text.first() == ' ' and @patches.is_context(line.depth, 2)
}

pub fn Parser.new() -> Parser {
  claim result.has_seen_no_bars()

  Parser { fences: fences.Tracker.new(), bars: bars.Tracker.new(), patches: patches.Tracker.new() }
}

// Makes the next line's spaces plain, and parses it. The caller says what only the lines below can
// show: whether one in this paragraph is quoted, which makes a `>From` a quote, and whether a fence
// that this line opens goes on below comments.
pub fn Parser.read(
  edit self,
  raw: [u8],
  is_quoted_below: Bool = false,
  is_lasting: Bool = false,
) -> Line {
  claim is_read_from(result, raw)
  claim rereading.reads_back(result)

  // It undoes `render`, taking just the marks that were printed. As none of those is a bar, it's
  // left fit to read the next printed line.
  claim every printed: Line {
    if rereading.is_rendering_of(raw, printed)
        and (old self).has_seen_no_bars()
        and (old self).is_ready_for(printed, is_quoted_below)
        and ((old self).is_context(printed) or not spacing.could_hide_mark(printed.text)) {
      result.depth == printed.depth
        and result.margin == raw.size - printed.text.size
        and @has_seen_no_bars()
    }
  }

  plain = spacing.with_plain_edges(raw)
  prove every printed: Line {
    if rereading.is_rendering_of(raw, printed)
        and @is_ready_for(printed, is_quoted_below)
        and (@is_context(printed) or not spacing.could_hide_mark(printed.text)) {
      @is_ready_for_plain(printed, raw, plain, is_quoted_below)
    }
  } by {
    respacing_keeps_setting(self, printed, raw, plain, is_quoted_below)
  }

  var line = @parse(plain, is_quoted_below, is_lasting)
  proof spacing.dropping_marks_hides_none(plain, line.margin)

  // A context line has to match its file, down to the kind of its spaces.
  if line.is_in_patch and line.text.starts_with(" ") and raw.starts_with(plain[..line.margin + 1]) {
    line.text = raw[line.margin..]
  }

  line
}

// Parses a line whose spaces are plain, and has each tracker take note of it.
fn Parser.parse(edit self, raw: [u8], is_quoted_below: Bool, is_lasting: Bool) -> Line {
  claim quotes.is_parse_of(result, raw)
  claim rereading.has_no_loose_mark(result)
  claim if result.is_fenced {
    (old @fences).depth() is not none or @fences.depth() is not none
  }

  claim every printed: Line {
    if rereading.is_rendering_of(raw, printed)
        and (old self).has_seen_no_bars()
        and (old self).is_ready_for(printed, is_quoted_below) {
      result.depth == printed.depth and result.text == printed.text and @has_seen_no_bars()
    }
  }

  var line = @split(raw, is_quoted_below)
  line.has_lead_bar = @bars.has_lead_bar(line.text)
  @bars.record(line, raw[..line.margin].trim_end())
  line.is_in_patch = @patches.record(line)
  line.has_remark = @patches.could_be_remark(line)

  place = @fences.record(line, is_lasting)
  line.is_fenced = place is not :outside
  line.is_lasting = is_lasting and place is :opening
  line
}

// Splits the next line into its marks and its text.
fn Parser.split(self, raw: [u8], is_quoted_below: Bool) -> Line {
  claim every printed: Line {
    if rereading.is_rendering_of(raw, printed)
        and @has_seen_no_bars()
        and @is_ready_for(printed, is_quoted_below) {
      result.depth == printed.depth and result.text == printed.text
    }
  }

  if mailbox.is_escaped_from(raw) and @bars.deepest == 0 and not is_quoted_below {
    return Line { depth: 0, margin: 0, text: raw, has_own_mark: true }
  }

  known = @bars.known_margin(raw)
  line = quotes.parse(raw, @fences.depth() else raw.size, known)
  depth = @find_own_mark(raw[..line.margin]) else return line
  Line { ..quotes.parse(raw, depth, known), has_own_mark: true }
}

// Returns how many of these marks come before the first that's really part of the text, if one is.
fn Parser.find_own_mark(self, marks: [u8]) -> Size? {
  claim if result is some(depth) { depth < marks.count(mark => mark != ' ') }

  // It passes over printed marks, and finds the writer's own straight after them.
  claim every printed in 0..=marks.size {
    if every at in 0..printed { marks[at] == '>' } {
      (result is none or (result is some(depth) and depth >= printed))
        and every at in printed..marks.size {
          if marks[at] != ' '
              and (every gap in printed..at { marks[gap] == ' ' })
              and @is_own_mark(marks[at], printed, at - printed) {
            result == printed
          }
        }
    }
  }

  var depth: Size = 0, from = 0
  for at, mark in marks {
    // Past the printed marks, the depth stands still until the next one, which wasn't the writer's.
    invariant every printed in 0..=marks.size {
      if every each in 0..printed { marks[each] == '>' } {
        if at <= printed {
          depth == at and from == at
        } else {
          depth >= printed
            and ((every gap in printed..at { marks[gap] == ' ' }) == (depth == printed))
            and (depth > printed or from == printed)
            and every next in printed..at {
              not (marks[next] != ' '
                and (every gap in printed..next { marks[gap] == ' ' })
                and @is_own_mark(marks[next], printed, next - printed))
            }
        }
      }
    }

    if mark == ' ' { continue }
    if @is_own_mark(mark, depth, at - from) { return depth }
    depth += 1
    from = at + 1
  }

  none
}

fn Parser.is_own_mark(self, mark: u8, depth: Int, spaces: Int) -> Bool {
  @bars.is_text(mark, depth) or @patches.is_context(depth, spaces)
}

// Whether the plain line could have been printed with the same marks as the raw one, for a line
// that this parser is ready for.
spec fn Parser.is_ready_for_plain(
  self,
  printed: Line,
  raw: [u8],
  plain: List<u8>,
  is_quoted_below: Bool,
) -> Bool {
  margin = raw.size - printed.text.size
  if not 0 <= margin <= plain.size { return false }
  respaced = Line { ..printed, text: plain[margin..] }
  rereading.is_rendering_of(plain, respaced) and @is_ready_for(respaced, is_quoted_below)
}

// Making a printed line's spaces plain leaves its marks as they were, and uncovers no more.
proof fn respacing_keeps_setting(
  parser: Parser,
  printed: Line,
  raw: [u8],
  plain: List<u8>,
  is_quoted_below: Bool,
) {
  require rereading.is_rendering_of(raw, printed), parser.is_ready_for(printed, is_quoted_below)
  require parser.is_context(printed) or not spacing.could_hide_mark(printed.text)
  require plain == raw or raw.utf8() is not none
  require plain == raw or any from in 0..raw.size { spacing.is_respaced_from(plain, raw, from) }
  claim parser.is_ready_for_plain(printed, raw, plain, is_quoted_below)

  if plain != raw {
    margin = raw.size - printed.text.size
    respaced = Line { ..printed, text: plain[margin..] }
    prove every from in 0..raw.size {
      if spacing.is_respaced_from(plain, raw, from) {
        from >= margin and spacing.is_respaced_from(respaced.text, printed.text, from - margin)
      }
    }

    prove printed.text.utf8() is not none by { utf8_part(raw, margin, raw.size) }
    if not spacing.could_hide_mark(printed.text) and not rereading.opens_with_mark(printed) {
      prove every from in 0..printed.text.size {
        if spacing.is_respaced_from(respaced.text, printed.text, from) {
          not rereading.opens_with_mark(respaced)
        }
      } by {
        rereading.respacing_opens_no_mark(printed, respaced, from)
      }
    }
  }
}
