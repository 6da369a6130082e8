// Returns a paragraph's stray fragments to the lines that they were broken from.
//
// A mail program that breaks a quoted line leaves the overflow with no quote marks, and each later
// reply adds one. So all the fragments at one depth come from one program and one width, and the
// shallowest are the most recent. Mending undoes the programs one at a time, latest first.
import ./joining
import ./judging
import ./lines { Line }
import ./moves
import ./rereading
import ./speakers { all_words, joined_speech, speech }
import ./tracing { gathered, is_fair, traces }
import ./verdicts { Verdict, moved, strays }
import ./words

pub spec fn has_one_speaker(lines: [Line]) -> Bool {
  every line in lines { line.depth == lines[0].depth }
}

pub data Mending {
  lines: List<Line>,
  verdicts: List<Verdict>,  // One for each line that there was before.
}

pub fn mend(take paragraph: List<Line>) -> Mending {
  claim all_words(result.lines) == all_words(old paragraph)
  claim if has_one_speaker(old paragraph) { speech(result.lines) == speech(old paragraph) }
  claim moves.is_mending_of(result.lines, old paragraph)
  claim if rereading.is_paragraph(old paragraph) { rereading.is_paragraph(result.lines) }
  claim verdicts.accounts_for(moved(result.verdicts), old paragraph, result.lines)

  var lines = paragraph
  var judged = List.filled(lines.size, Verdict.immovable)
  depths = fragment_depths(lines)
  proof tracing.nothing_flagged(traces(lines), moved(judged))
  for round, depth in depths {
    // The rounds so far add up to one joining of the input's lines, which moves no kept line.
    invariant is_fair(traces(old paragraph), moved(judged))
    invariant traces(lines) == gathered(traces(old paragraph), moved(judged))
    invariant moves.is_mended_below(
      old paragraph,
      if round == 0 { 0 } else { depths[round - 1] + 1 },
      lines,
    )

    mended = undo_breaks(lines, depth)
    spec earlier = moved(judged)
    judged = verdicts.merge(judged, mended.verdicts)
    proof tracing.rounds_add_up(
      traces(old paragraph),
      earlier,
      moved(mended.verdicts),
      moved(judged),
    )
    lines = mended.lines
  }

  proof tracing.in_terms_of_lines(old paragraph, moved(judged), judged.size)
  proof tracing.traces_keep_speech(lines)
  Mending { lines, verdicts: judged }
}

// Undoes the breaks of the program that left its fragments at this depth.
fn undo_breaks(lines: [Line], depth: Size) -> Mending {
  claim all_words(result.lines) == all_words(lines)
  claim moves.is_round(lines, depth, result.lines)
  claim if rereading.is_paragraph(lines) { rereading.is_paragraph(result.lines) }

  // Only the strays change speaker.
  claim result.verdicts == judging.judge(lines, depth, estimate_width(lines, depth))
  claim speech(result.lines) == joined_speech(lines, moved(result.verdicts), lines.size)
  claim traces(result.lines) == gathered(traces(lines), moved(result.verdicts))
  claim is_fair(traces(lines), moved(result.verdicts))

  judged = judging.judge(lines, depth, estimate_width(lines, depth))
  proof tracing.strays_get_deeper(lines, moved(judged), depth, lines.size)
  proof tracing.in_terms_of_lines(lines, moved(judged), lines.size)
  Mending { lines: joining.rejoin(lines, strays(judged)), verdicts: judged }
}

// Returns the depths at which there could be fragments, from shallowest to deepest.
fn fragment_depths(lines: [Line]) -> List<Size> {
  claim if has_one_speaker(lines) { result.is_empty() }
  claim every at in 1..result.size { result[at - 1] < result[at] }

  deepest = lines.map(line => line.depth).max() else return []
  var depths = Set<Size>()
  for line in lines {
    if line.depth < deepest { depths.add(line.depth) }
  }

  depths.keys().sorted()
}

// Estimates the width of the program that left fragments at this depth. Every deeper line got past
// that program, so the width is at least that of the widest. A line of one word shows nothing,
// since it has nowhere to break.
fn estimate_width(lines: [Line], depth: Size) -> Int {
  claim every line in lines {
    if line.depth > depth and words.has_several(line.text) { line.columns() <= result }
  }

  var width = 0
  for line in lines {
    if line.depth > depth and words.has_several(line.text) { width = max(width, line.columns()) }
  }

  width
}
