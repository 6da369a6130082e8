// What mending decides about each line of a paragraph.

// A movable line's verdict holds the width that was estimated at its turn.
pub type Verdict = immovable | left(Int) | moved(Int)

// Says, for each line, whether it joins the one above.
pub fn strays(verdicts: [Verdict]) -> List<Bool> { verdicts.map(verdict => verdict is :moved(_)) }

// Adds a later round's verdicts to the earlier ones. That round saw only the lines that hadn't
// moved.
pub fn merge(earlier: [Verdict], later: [Verdict]) -> List<Verdict> {
  var merged = List<Verdict>(), seen = 0
  for verdict in earlier {
    if verdict is :moved(_) {
      merged.push(verdict)
    } else {
      merged.push(if later[seen] is :immovable { verdict } else { later[seen] })
      seen += 1
    }
  }

  merged
}
