// Joins lines to those above them. Mending does that with strays, and rewrapping with prose.
import ./lines { Line, verbatim_lines }
import ./rereading
import ./rulings { Ruling }
import ./spacing
import ./speakers { all_words, joined_depth, joined_speech, said_by, speech }
import ./splitting
import ./tracing { gathered, traces }

pub spec fn joins_only_prose(lines: [Line], joins_above: [Bool]) -> Bool {
  require joins_above.size == lines.size

  every at in 1..lines.size {
    if joins_above[at] { not lines[at - 1].is_verbatim and not lines[at].is_verbatim }
  }
}

pub spec fn joins_no_patch(lines: [Line], joins_above: [Bool]) -> Bool {
  require joins_above.size == lines.size

  every at in 0..lines.size { not (joins_above[at] and lines[at].is_in_patch) }
}

// A line as proofs build it, with no limit on its size.
pub spec data Draft {
  depth: Int,
  margin: Int,
  text: List<u8>,
  is_fenced: Bool,
  is_lasting: Bool,
  is_verbatim: Bool,
  has_own_mark: Bool,
  has_lead_bar: Bool,
  is_in_patch: Bool,
  has_remark: Bool,
  number: Int,
  ruling: Ruling?,
}

pub spec fn draft_of(line: Line) -> Draft {
  Draft {
    depth: line.depth,
    margin: line.margin,
    text: line.text,
    is_fenced: line.is_fenced,
    is_lasting: line.is_lasting,
    is_verbatim: line.is_verbatim,
    has_own_mark: line.has_own_mark,
    has_lead_bar: line.has_lead_bar,
    is_in_patch: line.is_in_patch,
    has_remark: line.has_remark,
    number: line.number,
    ruling: line.ruling,
  }
}

// The draft with more words after a single space.
pub spec fn appended(draft: Draft, more: [u8]) -> Draft {
  Draft { ..draft, text: splitting.trimmed_end(draft.text) + [' '] + splitting.trimmed_start(more) }
}

// The first `count` lines, once the flagged ones have joined those above. Every other break stays.
pub spec fn rejoined(lines: [Line], joins_above: [Bool], count: Int) -> [Draft] {
  require 0 <= count <= lines.size, joins_above.size == lines.size

  if count == 0 { return [] }
  line = lines[count - 1]
  before = rejoined(lines, joins_above, count - 1)
  if joins_above[count - 1] and before.last() is some(above) {
    has_remark = above.has_remark or line.has_remark
    before[..before.size - 1] + [Draft { ..appended(above, line.text), has_remark }]
  } else {
    before + [draft_of(line)]
  }
}

// Appends each line that's flagged to the line above it.
pub fn rejoin(lines: [Line], joins_above: [Bool]) -> List<Line> {
  require joins_above.size == lines.size
  claim result.map(line => draft_of(line)) == rejoined(lines, joins_above, lines.size)
  claim traces(result) == gathered(traces(lines), joins_above)
  claim all_words(result) == all_words(lines)
  claim speech(result) == joined_speech(lines, joins_above, lines.size)
  claim if joins_only_prose(lines, joins_above) { verbatim_lines(result) == verbatim_lines(lines) }
  claim if rereading.is_paragraph(lines) and joins_no_patch(lines, joins_above) {
    rereading.is_paragraph(result)
  }

  claim if rereading.is_prose_plain(lines) and joins_only_prose(lines, joins_above) {
    rereading.is_prose_plain(result)
  }

  var joined = List<Line>()
  for at, line in lines {
    invariant joined.map(each => draft_of(each)) == rejoined(lines, joins_above, at)
    invariant traces(joined) == gathered(traces(lines)[..at], joins_above)
    invariant all_words(joined) == all_words(lines[..at])
    invariant if rereading.is_paragraph(lines) and joins_no_patch(lines, joins_above) {
      rereading.is_paragraph(joined)
    }

    invariant if rereading.is_prose_plain(lines) and joins_only_prose(lines, joins_above) {
      rereading.is_prose_plain(joined)
    }

    invariant (at == 0) == joined.is_empty()
    invariant at == 0 or joined[joined.size - 1].depth == joined_depth(lines, joins_above, at - 1)
    invariant speech(joined) == joined_speech(lines, joins_above, at)
    invariant if joins_only_prose(lines, joins_above) {
      verbatim_lines(joined) == verbatim_lines(lines[..at])
        and (at == 0 or joined[joined.size - 1].is_verbatim == lines[at - 1].is_verbatim)
    }

    if joins_above[at] {
      // Naming the words before and after the change keeps this proof quick.
      spec before = all_words(joined)
      spec spoken = speech(joined)
      edit above = joined[joined.size - 1]
      append(edit above, line.text)
      above.has_remark = above.has_remark or line.has_remark
      prove all_words(joined) == before + line.text.word_list()
      prove speech(joined) == spoken + said_by(joined[joined.size - 1].depth, line.text)
    } else {
      joined.push(line)
    }
  }

  joined
}

// Adds more words to the line, after a single space.
pub fn append(edit line: Line, more: [u8]) {
  claim draft_of(line) == appended(draft_of(old line), more)
  claim line.text.word_list() == (old line.text).word_list() + more.word_list()
  claim said_by(line.depth, line.text)
    == said_by(line.depth, old line.text) + said_by(line.depth, more)
  claim if rereading.is_paragraph([old line]) and not spacing.could_hide_mark(more) {
    rereading.is_paragraph([line])
  }

  claim line.depth == old line.depth and line.is_verbatim == old line.is_verbatim

  // Trimming the end of the line loses no word.
  proof splitting.trimming_keeps_words(line.text, 0, line.text.trim_end().size)

  // Nor does trimming the start of what's added.
  proof splitting.trimming_keeps_words(more, more.size - more.trim_start().size, more.size)
  proof splitting.end_is_trimmed(line.text, line.text.trim_end().size)
  proof splitting.start_is_trimmed(more, more.size - more.trim_start().size)
  line.text.truncate(line.text.trim_end().size)
  line.text.push(' ')
  line.text.extend(more.trim_start())
  proof spacing.joining_hides_no_mark(
    line.text,
    old line.text,
    (old line.text).trim_end().size,
    more,
    more.size - more.trim_start().size,
  )
}
