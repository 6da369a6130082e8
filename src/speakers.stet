// Says which words some lines have, and who speaks each. Only claims use these definitions.
import ./lines { Line }

// The words of these lines, in order.
pub spec fn all_words(lines: [Line]) -> [List<u8>] { lines.flat_map(line => line.text.word_list()) }

// The words of a text, each with the depth of its speaker.
pub spec fn said_by(depth: Int, text: [u8]) -> [(Int, List<u8>)] {
  text.word_list().map(word => (depth, word))
}

// Who says each word of these lines.
pub spec fn speech(lines: [Line]) -> [(Int, List<u8>)] {
  lines.flat_map(line => said_by(line.depth, line.text))
}

// The depth of the nearest line, at or above this position, that doesn't join the one above it.
pub spec fn joined_depth(lines: [Line], joins_above: [Bool], at: Int) -> Int {
  require 0 <= at < lines.size, joins_above.size == lines.size

  if at > 0 and joins_above[at] {
    joined_depth(lines, joins_above, at - 1)
  } else {
    lines[at].depth
  }
}

// Who says each word of the first `count` lines, once the flagged ones have joined those above.
pub spec fn joined_speech(lines: [Line], joins_above: [Bool], count: Int) -> [(Int, List<u8>)] {
  require 0 <= count <= lines.size, joins_above.size == lines.size

  if count == 0 { return [] }
  last = count - 1
  joined_speech(lines, joins_above, last)
    + said_by(joined_depth(lines, joins_above, last), lines[last].text)
}

pub proof fn joining_within_speakers(lines: [Line], joins_above: [Bool], count: Int) {
  require 0 <= count <= lines.size, joins_above.size == lines.size
  require every at in 1..lines.size {
    if joins_above[at] { lines[at].depth == lines[at - 1].depth }
  }

  claim count == 0 or joined_depth(lines, joins_above, count - 1) == lines[count - 1].depth
  claim joined_speech(lines, joins_above, count) == speech(lines[..count])

  if count > 0 { joining_within_speakers(lines, joins_above, count - 1) }
}

pub proof fn speech_of_one_speaker(lines: [Line], depth: Int) {
  require every line in lines { line.depth == depth }
  claim speech(lines) == all_words(lines).map(word => (depth, word))

  if lines.size > 0 { speech_of_one_speaker(lines[..lines.size - 1], depth) }
}
