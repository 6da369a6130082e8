// Returns a paragraph's stray fragments to the lines that they were broken from.
//
// A mail program that breaks a quoted line leaves the overflow with no quote marks, and each later
// reply adds one. So all the fragments at one depth come from one program and one width, and the
// shallowest are the most recent. Mending undoes the programs one at a time, latest first.
import ./clues
import ./joining
import ./lines { Line }
import ./lists
import ./moves
import ./patches
import ./rereading
import ./speakers { all_words, joined_speech, speech }
import ./tracing { gathered, is_fair, traces }
import ./verbatim
import ./verdicts { Verdict, moved, strays }
import ./words

pub spec fn has_one_speaker(lines: [Line]) -> Bool {
  every line in lines { line.depth == lines[0].depth }
}

pub data Mending {
  lines: List<Line>,
  verdicts: List<Verdict>,  // One for each line that there was before.
}

pub fn mend(take paragraph: List<Line>) -> Mending {
  claim all_words(result.lines) == all_words(old paragraph)
  claim if has_one_speaker(old paragraph) { speech(result.lines) == speech(old paragraph) }
  claim moves.is_mending_of(result.lines, old paragraph)
  claim if rereading.is_paragraph(old paragraph) { rereading.is_paragraph(result.lines) }
  claim verdicts.accounts_for(moved(result.verdicts), old paragraph, result.lines)

  var lines = paragraph
  var judged = List.filled(lines.size, Verdict.immovable)
  depths = fragment_depths(lines)
  proof tracing.nothing_flagged(traces(lines), moved(judged))
  for round, depth in depths {
    // The rounds so far add up to one joining of the input's lines, which moves no kept line.
    invariant is_fair(traces(old paragraph), moved(judged))
    invariant traces(lines) == gathered(traces(old paragraph), moved(judged))
    invariant moves.is_mended_below(
      old paragraph,
      if round == 0 { 0 } else { depths[round - 1] + 1 },
      lines,
    )

    mended = undo_breaks(lines, depth)
    spec earlier = moved(judged)
    judged = verdicts.merge(judged, mended.verdicts)
    proof tracing.rounds_add_up(
      traces(old paragraph),
      earlier,
      moved(mended.verdicts),
      moved(judged),
    )
    lines = mended.lines
  }

  proof tracing.in_terms_of_lines(old paragraph, moved(judged), judged.size)
  proof tracing.traces_keep_speech(lines)
  Mending { lines, verdicts: judged }
}

// Undoes the breaks of the program that left its fragments at this depth.
fn undo_breaks(lines: [Line], depth: Size) -> Mending {
  claim all_words(result.lines) == all_words(lines)
  claim moves.is_round(lines, depth, result.lines)
  claim if rereading.is_paragraph(lines) { rereading.is_paragraph(result.lines) }

  // Only the strays change speaker.
  claim result.verdicts == judge(lines, depth, estimate_width(lines, depth))
  claim speech(result.lines) == joined_speech(lines, moved(result.verdicts), lines.size)
  claim traces(result.lines) == gathered(traces(lines), moved(result.verdicts))
  claim is_fair(traces(lines), moved(result.verdicts))

  judged = judge(lines, depth, estimate_width(lines, depth))
  proof tracing.strays_get_deeper(lines, moved(judged), depth, lines.size)
  proof tracing.in_terms_of_lines(lines, moved(judged), lines.size)
  Mending { lines: joining.rejoin(lines, strays(judged)), verdicts: judged }
}

// Returns the depths at which there could be fragments, from shallowest to deepest.
fn fragment_depths(lines: [Line]) -> List<Size> {
  claim if has_one_speaker(lines) { result.is_empty() }
  claim every at in 1..result.size { result[at - 1] < result[at] }

  deepest = lines.map(line => line.depth).max() else return []
  var depths = Set<Size>()
  for line in lines {
    if line.depth < deepest { depths.add(line.depth) }
  }

  depths.keys().sorted()
}

// Estimates the width of the program that left fragments at this depth. Every deeper line got past
// that program, so the width is at least that of the widest. A line of one word shows nothing,
// since it has nowhere to break.
fn estimate_width(lines: [Line], depth: Size) -> Int {
  claim every line in lines {
    if line.depth > depth and words.has_several(line.text) { line.columns() <= result }
  }

  var width = 0
  for line in lines {
    if line.depth > depth and words.has_several(line.text) { width = max(width, line.columns()) }
  }

  width
}

// Whether the line at this position has this depth, and its first word wouldn't have fit above it.
fn overflows(lines: [Line], at: Int, depth: Size, width: Int) -> Bool {
  at > 0 and lines[at].depth == depth and lines[at - 1].columns_with(lines[at]) > width
}

// Whether the line at this position is its own speaker's list, code or signature. A stray such as
// `b) too short` only looks like one, and the quote's sentence carries on below it.
fn is_own_text(lines: [Line], at: Int, looks_verbatim: Bool) -> Bool {
  require 0 < at < lines.size
  proved require looks_verbatim or not moves.looks_own(lines, at)
  claim result or not moves.is_plainly_own(lines, at)

  lines[at].is_fenced
    or lines[at].is_in_patch
    or clues.is_hard_break(lines[at - 1], lines[at])
    or (looks_verbatim and not clues.is_inside_sentence(lines, at))
}

// Says, for each line, whether it could be a fragment at this depth of the line above it, and
// whether it's taken for one.
fn judge(lines: [Line], depth: Size, width: Int) -> List<Verdict> {
  claim result.size == lines.size

  // Nothing is mended below 30 columns.
  claim every verdict in result { width >= 30 or verdict is :immovable }

  // A movable line's first word, after a space, would have taken the line above it past the width.
  claim every at in 0..lines.size {
    if result[at] is not :immovable {
      at > 0 and lines[at - 1].columns() + 1 + words.columns(words.first(lines[at].text)) > width
    }
  }

  // It comes after a deeper line, or after a stray.
  claim every at in 1..lines.size {
    if result[at] is not :immovable {
      lines[at].depth == depth and (lines[at - 1].depth > depth or result[at - 1] is :moved(_))
    }
  }

  // A list, code or a signature stays with its speaker.
  claim every at in 1..lines.size {
    result[at] is :immovable or not moves.is_plainly_own(lines, at)
  }

  // A remark never joins a line of a patch, even by way of other strays.
  claim moves.spares_remarks(lines, moved(result))

  // A kept line stays, and a joined one moves if it's movable.
  claim every at in 0..lines.size {
    match lines[at].ruling {
      some(:keep) => result[at] is not :moved(_)
      some(:join) => result[at] is not :left(_)
      none => true
    }
  }

  var judged = List.filled(lines.size, Verdict.immovable)
  if width < clues.narrowest_width { return judged }

  // Finding how a line looks can mean reading a whole answer, so it's only done once.
  var looks_verbatim: List<Bool?> =
    lists.find_paragraph_items(lines).map(is_item => if is_item { true } else { none })
  var suspects = List<Int>()
  for at in 1..lines.size {
    invariant every each in 1..lines.size {
      looks_verbatim[each] != false or not moves.looks_own(lines, each)
    }

    if lines[at - 1].depth <= depth or not overflows(lines, at, depth, width) { continue }

    // A remark is no evidence of damage, and nor is a list, code or a signature.
    if lines[at].has_remark and patches.is_patch_line(lines[at - 1]) { continue }
    looks_verbatim[at] = looks_verbatim[at] else verbatim.looks_verbatim(lines, at)
    if looks_verbatim[at] == false { suspects.push(at) }
  }

  damage = clues.find_damage(lines, suspects, width)
  var is_below_patch = false
  for at in 1..lines.size {
    invariant lines.is_empty()
      or is_below_patch == moves.reaches_patch(lines, moved(judged), at - 1)

    follows_stray = judged[at - 1] is :moved(_)
    is_below_patch = patches.is_patch_line(lines[at - 1]) or (is_below_patch and follows_stray)
    is_movable = (follows_stray or lines[at - 1].depth > depth)
      and overflows(lines, at, depth, width)
      and not (lines[at].has_remark and is_below_patch)
      and not is_own_text(lines, at, looks_verbatim[at] else verbatim.looks_verbatim(lines, at))
    if not is_movable { continue }

    is_stray = match lines[at].ruling {
      some(:keep) => false
      some(:join) => true
      none if follows_stray => clues.continues_fragment(lines, at)
      none => damage is some(found) and found.includes(lines, at)
    }

    judged[at] = if is_stray { :moved(width) } else { :left(width) }
  }

  judged
}
