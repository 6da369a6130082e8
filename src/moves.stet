// Says when mending may move words to another speaker. Only claims use these definitions.
import ./code
import ./joining { draft_of, rejoined }
import ./lines { Line }
import ./patches
import ./speakers { joined_speech, speech }
import ./verbatim
import ./words

// Whether the first word at this position, after a space, would have taken the line above it past
// the estimated width. That's at least 30 columns, and the width of every deeper line that could
// have been broken.
pub spec fn would_not_have_fit(lines: [Line], at: Int) -> Bool {
  require 0 < at < lines.size

  reach = lines[at - 1].columns() + 1 + words.columns(words.first(lines[at].text))
  reach > 30 and every line in lines {
    if line.depth > lines[at].depth and line.text.word_list().size > 1 { line.columns() < reach }
  }
}

// Whether the line at this position is plainly its own speaker's list, code or signature. Unless
// it's fenced, in a patch or indented, it may be a stray if a deeper line carries on below it in
// lower case.
pub spec fn is_plainly_own(lines: [Line], at: Int) -> Bool {
  require 0 < at < lines.size

  line = lines[at]
  if line.is_fenced or line.is_in_patch or words.is_indented(line.text) { return true }
  if lines.get(at + 1) is some(below)
      and below.depth > line.depth
      and words.opening(below.wording()) is :lower_case {
    return false
  }

  looks_own(lines, at)
}

// Whether the line at this position shows by itself that it's a list, code or a signature.
pub spec fn looks_own(lines: [Line], at: Int) -> Bool {
  require 0 < at < lines.size

  verbatim.begins_section(lines[at].text)
    or (code.is_code_line(lines[at].text) and not verbatim.is_code(lines[at - 1]))
}

// Whether the line at this position would end up on a line of a patch, if it joined the one above.
pub spec fn reaches_patch(lines: [Line], is_stray: [Bool], at: Int) -> Bool {
  require 0 <= at < lines.size, is_stray.size == lines.size

  any above in 0..at {
    patches.is_patch_line(lines[above]) and every between in above + 1..at { is_stray[between] }
  }
}

// Whether no flagged line takes a remark into a patch.
pub spec fn spares_remarks(lines: [Line], is_stray: [Bool]) -> Bool {
  require is_stray.size == lines.size

  every at in 0..lines.size {
    not (is_stray[at] and lines[at].has_remark and reaches_patch(lines, is_stray, at))
  }
}

// Whether every flagged line has this depth, comes after a deeper line or another flagged one,
// wouldn't have fit, and isn't plainly a list, code, a signature or a remark on a patch.
pub spec fn may_move(lines: [Line], depth: Int, is_stray: [Bool]) -> Bool {
  is_stray.size == lines.size and spares_remarks(lines, is_stray) and every at in 0..lines.size {
    if is_stray[at] {
      at > 0
        and lines[at].depth == depth
        and (lines[at - 1].depth > depth or is_stray[at - 1])
        and would_not_have_fit(lines, at)
        and not is_plainly_own(lines, at)
    }
  }
}

// Whether all that has changed is that some lines which may move have joined those above them.
pub spec fn is_round(before: [Line], depth: Int, after: [Line]) -> Bool {
  any is_stray: List<Bool> {
    may_move(before, depth, is_stray)
      and after.map(line => draft_of(line)) == rejoined(before, is_stray, before.size)
      and speech(after) == joined_speech(before, is_stray, before.size)
  }
}

// Whether the paragraph has only been through rounds at depths below the limit, shallowest first.
// A second round at one depth could measure an answer against a line that the first had lengthened.
pub spec fn is_mended_below(paragraph: [Line], limit: Int, mended: [Line]) -> Bool {
  decreases limit

  mended == paragraph or any depth in 0..limit {
    any before: List<Line> {
      is_mended_below(paragraph, depth, before) and is_round(before, depth, mended)
    }
  }
}

pub spec fn is_mending_of(mended: [Line], paragraph: [Line]) -> Bool {
  any limit: Int { is_mended_below(paragraph, limit, mended) }
}
