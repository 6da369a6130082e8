// Follows each input line through the rounds of mending, to show that they add up to one joining of
// the lines as they were read. Only proofs use these definitions.
import ./lines { Line }
import ./rulings { Ruling }
import ./speakers { joined_depth, joined_speech, speech }

// All that's needed of a line to say who speaks its words.
pub spec data Trace { depth: Int, ruling: Ruling?, words: List<List<u8>> }

pub spec fn traces(lines: [Line]) -> [Trace] {
  lines.map(line => Trace { depth: line.depth, ruling: line.ruling, words: line.text.word_list() })
}

spec fn spoken(lines: [Trace]) -> [(Int, List<u8>)] {
  lines.flat_map(line => line.words.map(word => (line.depth, word)))
}

// The lines, once the flagged ones have joined those above. Any further flags are ignored.
pub spec fn gathered(lines: [Trace], joins_above: [Bool]) -> [Trace] {
  claim result.is_empty() == lines.is_empty()

  line = lines.last() else return []
  before = gathered(lines[..lines.size - 1], joins_above)
  if joins_above.get(lines.size - 1) == true and before.last() is some(above) {
    before[..before.size - 1] + [Trace { ..above, words: above.words + line.words }]
  } else {
    before + [line]
  }
}

// Whether no flagged line is a kept one, and each ends up on a deeper line.
pub spec fn is_fair(lines: [Trace], joins_above: [Bool]) -> Bool {
  line = lines.last() else return true
  before = lines[..lines.size - 1]
  is_fair(before, joins_above)
    and (joins_above.get(before.size) != true
      or (line.ruling is not some(:keep)
        and gathered(before, joins_above).last() is some(above)
        and above.depth > line.depth))
}

// How many of the first `count` lines aren't flagged.
pub spec fn standing(joins_above: [Bool], count: Int) -> Int {
  claim result >= 0

  if count <= 0 { return 0 }
  standing(joins_above, count - 1) + if joins_above.get(count - 1) == true { 0 } else { 1 }
}

// Whether `both` flags just the lines that either round did. The later one saw only those that the
// earlier one left standing.
pub spec fn is_merger(both: [Bool], earlier: [Bool], later: [Bool]) -> Bool {
  both.size == earlier.size and every at in 0..both.size {
    both[at] == (earlier[at] or later.get(standing(earlier, at)) == true)
  }
}

pub proof fn rounds_add_up(lines: [Trace], earlier: [Bool], later: [Bool], both: [Bool]) {
  require lines.size <= earlier.size, is_merger(both, earlier, later)
  require is_fair(lines, earlier), is_fair(gathered(lines, earlier), later)
  claim gathered(lines, earlier).size == standing(earlier, lines.size)
  claim gathered(lines, both) == gathered(gathered(lines, earlier), later)
  claim is_fair(lines, both)

  if lines.size > 0 { rounds_add_up(lines[..lines.size - 1], earlier, later, both) }
}

pub proof fn nothing_flagged(lines: [Trace], joins_above: [Bool]) {
  require every flag in joins_above { not flag }
  claim gathered(lines, joins_above) == lines and is_fair(lines, joins_above)

  if lines.size > 0 { nothing_flagged(lines[..lines.size - 1], joins_above) }
}

// Says what the definitions above come to, for the first `count` lines themselves.
pub proof fn in_terms_of_lines(lines: [Line], joins_above: [Bool], count: Int) {
  require 0 <= count <= lines.size, joins_above.size == lines.size
  claim if gathered(traces(lines)[..count], joins_above).last() is some(last) {
    last.depth == joined_depth(lines, joins_above, count - 1)
  }

  claim spoken(gathered(traces(lines)[..count], joins_above))
    == joined_speech(lines, joins_above, count)
  claim is_fair(traces(lines)[..count], joins_above) == every at in 0..count {
    if joins_above[at] {
      lines[at].ruling is not some(:keep) and joined_depth(lines, joins_above, at) > lines[at].depth
    }
  }

  if count > 0 { in_terms_of_lines(lines, joins_above, count - 1) }
}

pub proof fn traces_keep_speech(lines: [Line]) {
  claim spoken(traces(lines)) == speech(lines)

  if lines.size > 0 { traces_keep_speech(lines[..lines.size - 1]) }
}

pub proof fn strays_get_deeper(lines: [Line], is_stray: [Bool], depth: Int, count: Int) {
  require 0 <= count <= lines.size, is_stray.size == lines.size
  require every at in 0..lines.size {
    if is_stray[at] {
      at > 0 and lines[at].depth == depth and (lines[at - 1].depth > depth or is_stray[at - 1])
    }
  }

  claim every at in 0..count {
    if is_stray[at] { joined_depth(lines, is_stray, at) > depth }
  }

  if count > 0 { strays_get_deeper(lines, is_stray, depth, count - 1) }
}
