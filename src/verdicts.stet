// What mending decides about each line of a paragraph.
import ./lines { Line }
import ./speakers { joined_depth, joined_speech, speech }
import ./tracing

// A movable line's verdict holds the width that was estimated at its turn.
pub type Verdict = immovable | left(Int) | moved(Int)

// Whether the lines whose words have another speaker in the output are just the flagged ones. Each
// of those has the speaker that the line above it ends up with, and none is a kept line.
pub spec fn accounts_for(has_moved: [Bool], paragraph: [Line], output: [Line]) -> Bool {
  has_moved.size == paragraph.size
    and speech(output) == joined_speech(paragraph, has_moved, paragraph.size)
    and every at in 0..paragraph.size {
      if has_moved[at] {
        paragraph[at].ruling is not some(:keep)
          and joined_depth(paragraph, has_moved, at) > paragraph[at].depth
      }
    }
}

pub spec fn moved(verdicts: [Verdict]) -> [Bool] { verdicts.map(verdict => verdict is :moved(_)) }

// Says, for each line, whether it joins the one above.
pub fn strays(verdicts: [Verdict]) -> List<Bool> {
  claim result == moved(verdicts)

  verdicts.map(verdict => verdict is :moved(_))
}

// Adds a later round's verdicts to the earlier ones. That round saw only the lines that hadn't
// moved.
pub fn merge(earlier: [Verdict], later: [Verdict]) -> List<Verdict> {
  claim tracing.is_merger(moved(result), moved(earlier), moved(later))

  var merged = List<Verdict>(), seen = 0
  for at, verdict in earlier {
    invariant merged.size == at and seen == tracing.standing(moved(earlier), at)

    if verdict is :moved(_) {
      merged.push(verdict)
    } else {
      merged.push(if later[seen] is :immovable { verdict } else { later[seen] })
      seen += 1
    }
  }

  merged
}
