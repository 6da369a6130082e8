// Returns a paragraph's stray fragments to the lines that they were broken from.
//
// A mail program that breaks a quoted line leaves the overflow with no quote marks, and each later
// reply adds one. So all the fragments at one depth come from one program and one width, and the
// shallowest are the most recent. Mending undoes the programs one at a time, latest first.
import ./clues
import ./quotes { Line, all_words }
import ./words

pub fn mend(take paragraph: List<Line>) -> List<Line> {
  claim all_words(result) == all_words(old paragraph)

  var lines = paragraph
  for depth in fragment_depths(lines) {
    invariant all_words(lines) == all_words(old paragraph)

    width = estimate_width(lines, depth)
    lines = quotes.rejoin(lines, find_strays(lines, depth, width))
  }

  lines
}

// Returns the depths at which there could be fragments, from shallowest to deepest.
fn fragment_depths(lines: [Line]) -> List<Size> {
  var depths = Set.of(lines.map(line => line.depth)).keys().sorted()
  _ = depths.pop()
  depths
}

// Estimates the width of the program that left fragments at this depth. Every deeper line got past
// that program, so the width is at least that of the widest. A line of one word shows nothing,
// since it has nowhere to break.
fn estimate_width(lines: [Line], depth: Size) -> Int {
  var width = 0
  for line in lines {
    if line.depth > depth and words.has_several(line.text) { width = max(width, line.columns()) }
  }

  width
}

// Whether the line at this position has this depth, and its first word wouldn't have fit above it.
fn overflows(lines: [Line], at: Int, depth: Size, width: Int) -> Bool {
  at > 0 and lines[at].depth == depth and lines[at - 1].columns_with(lines[at]) > width
}

// Says, for each line, whether it's a fragment at this depth of the line above it.
fn find_strays(lines: [Line], depth: Size, width: Int) -> List<Bool> {
  var suspects = List<Int>()
  for at in 1..lines.size {
    if lines[at - 1].depth > depth and overflows(lines, at, depth, width) { suspects.push(at) }
  }

  var is_stray = List.filled(lines.size, false)
  damage = clues.find_damage(lines, suspects, width) else return is_stray
  for at in 1..lines.size {
    if not overflows(lines, at, depth, width) { continue }
    is_stray[at] = if lines[at - 1].depth > depth {
      damage.includes(lines, at)
    } else {
      is_stray[at - 1] and clues.continues_fragment(lines[at - 1], lines[at])
    }
  }

  is_stray
}
