// Says when a printed line reads back as the line that it was printed for. Only claims use these
// definitions.
import ./lines { Line }
import ./spacing
import ./splitting

// Whether the start of the line's text would pass for one more quote mark, once it's printed.
pub spec fn opens_with_mark(line: Line) -> Bool {
  text = line.text
  match text.get(0) {
    some('>') => true
    some(' ') =>
      text.get(1) == '>' or (line.depth == 0 and text.get(1) == ' ' and text.get(2) == '>')
    some('|' | ':') =>
      not is_drawn(text) and (text.get(1) is some(' ' | '>') or splitting.is_blank(text[1..]))
    else => false
  }
}

pub spec fn has_distant_bar(text: [u8]) -> Bool {
  any at in 2..text.size {
    text[at] == '|' and text[at - 1] == ' ' and text[at - 2] == ' '
  }
}

// Whether the text has an empty cell, or a table or a tree of files comes after any marks and
// spaces that it begins with.
pub spec fn is_drawn(text: [u8]) -> Bool {
  has_distant_bar(text) or any start in 0..text.size {
    (every at in 0..start { text[at] is '>' | '|' | ':' | ' ' })
      and text[start] is not '>' | '|' | ':' | ' '
      and ((any at in start..text.size { text[at] == '|' })
        or (text[start] is '`' | '+' and text.get(start + 1) == '-' and text.get(start + 2) == '-'))
  }
}

// Whether a reader will give the line to the right speaker. `quotes.render` claims that it will.
pub spec fn reads_back(line: Line) -> Bool { has_no_loose_mark(line) and hides_no_mark(line) }

// Whether the line's text begins with no mark, unless it was found where a mark is text.
pub spec fn has_no_loose_mark(line: Line) -> Bool {
  line.is_fenced or line.has_own_mark or not opens_with_mark(line)
}

// Whether making the line's spaces plain can't uncover a mark. Nothing in a patch's context is one.
pub spec fn hides_no_mark(line: Line) -> Bool {
  not spacing.could_hide_mark(line.text) or (line.is_in_patch and line.text.first() == ' ')
}

// Whether each line has a word, and reads back. More words at its end can't spoil such a line.
pub spec fn is_paragraph(lines: [Line]) -> Bool {
  every line in lines { reads_back(line) and not splitting.is_blank(line.text) }
}

// Whether the text's first word, if it has one, could never be taken for a quote mark.
pub spec fn starts_plainly(text: [u8]) -> Bool {
  word = text.word_list().first() else return true
  word.first() is not some('>' | '|' | ':') and not spacing.has_unusual_space_at(word, 0)
}

// Whether every line that may be rewrapped starts plainly.
pub spec fn is_prose_plain(lines: [Line]) -> Bool {
  every line in lines { line.is_verbatim or starts_plainly(line.text) }
}

// Whether the raw line is the given one, with one `>` for each level of quoting.
pub spec fn is_rendering_of(raw: [u8], line: Line) -> Bool {
  raw.size >= line.depth
    and (every at in 0..line.depth { raw[at] == '>' })
    and raw[line.depth..]
      == if line.depth == 0 or line.text.is_empty() { line.text } else { [' '] + line.text }
}

// The same, with no space after the marks.
pub spec fn is_tight_rendering_of(raw: [u8], line: Line) -> Bool {
  raw.size >= line.depth
    and (every at in 0..line.depth { raw[at] == '>' })
    and raw[line.depth..] == line.text
}

// Whether the raw line was printed for the given one, and a reader has no cause to take more marks
// from it. In a fence, it stops at the fence's depth.
pub spec fn is_read_as_printed(raw: [u8], line: Line, max_depth: Int) -> Bool {
  is_rendering_of(raw, line)
    and (max_depth == line.depth or (max_depth > line.depth and not opens_with_mark(line)))
}

// Unusual spaces that come after the start of the first word have no bearing on a line's marks.
pub proof fn respacing_opens_no_mark(line: Line, respaced: Line, from: Int) {
  require respaced.depth == line.depth, spacing.is_respaced_from(respaced.text, line.text, from)
  require line.text.utf8() is not none, not spacing.could_hide_mark(line.text)
  require not opens_with_mark(line)
  claim not opens_with_mark(respaced)

  prove line.text[from] >= 128
  prove any at in 0..from {
    not (line.text[at].is_space() or line.text[at] is '>' | '|' | ':')
  }

  prove if is_drawn(line.text) { is_drawn(respaced.text) }
}

pub proof fn plain_start_reads_back(line: Line) {
  require starts_plainly(line.text)
  claim reads_back(line)
}
