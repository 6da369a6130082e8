// Shows what mending made of each movable line.
import ./lines { Line }
import ./speakers { joined_depth }
import ./verdicts { Verdict, moved }

pub data Row {
  line: Line,         // As it was read.
  final_depth: Size,  // Where its words end up.
  width: Int,         // The estimate at its turn.
}

// Whether there's one row for each movable line among the first `count`, in order, with the depth
// where the verdicts put its words.
pub spec fn are_rows_of(found: [Row], paragraph: [Line], judged: [Verdict], count: Int) -> Bool {
  require 0 <= count <= paragraph.size, judged.size == paragraph.size

  if count == 0 { return found.is_empty() }
  at = count - 1
  if judged[at] is :immovable { return are_rows_of(found, paragraph, judged, at) }
  found.last() is some(row)
    and row.line == paragraph[at]
    and row.final_depth == joined_depth(paragraph, moved(judged), at)
    and are_rows_of(found[..found.size - 1], paragraph, judged, at)
}

// Whether each line whose words have another speaker in the output has a row, and each row has the
// depth of its line's words in the output.
pub spec fn is_true_of(found: [Row], paragraph: [Line], output: [Line]) -> Bool {
  any judged: List<Verdict> {
    verdicts.accounts_for(moved(judged), paragraph, output)
      and are_rows_of(found, paragraph, judged, paragraph.size)
  }
}

// Returns a row for each movable line of the paragraph.
pub fn rows(paragraph: [Line], judged: [Verdict]) -> List<Row> {
  require judged.size == paragraph.size, judged.first() is not some(:moved(_))
  claim are_rows_of(result, paragraph, judged, paragraph.size)

  var found = List<Row>(), final_depth: Size = 0
  for at, line in paragraph {
    invariant at == 0 or final_depth == joined_depth(paragraph, moved(judged), at - 1)

    if judged[at] is not :moved(_) { final_depth = line.depth }
    if judged[at] is :left(width) | :moved(width) { found.push(Row { line, final_depth, width }) }
  }

  found
}

pub fn Row.has_moved(self) -> Bool { @final_depth != @line.depth }

// Returns the row with no line ending.
pub fn Row.render(self) -> List<u8> {
  depth = @line.depth
  outcome = if @has_moved() { "moved from {depth} to {@final_depth}" } else { "left at {depth}" }
  concat(["line {@line.number}: {outcome}, width {@width}: ", @line.text.trim()])
}
