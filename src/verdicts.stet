// What mending decides about each line of a paragraph.

// A movable line's verdict holds the width that was estimated at its turn.
pub type Verdict = immovable | left(Int) | moved(Int)

// Says, for each line, whether it joins the one above.
pub fn strays(verdicts: [Verdict]) -> List<Bool> { verdicts.map(verdict => verdict is :moved(_)) }
