// Shows what mending made of each movable line.
import ./quotes { Line }
import ./verdicts { Verdict }

pub data Row {
  line: Line,         // As it was read.
  final_depth: Size,  // Where its words end up.
  width: Int,         // The estimate at its turn.
}

// Returns a row for each movable line of the paragraph.
pub fn rows(paragraph: [Line], judged: [Verdict]) -> List<Row> {
  require judged.size == paragraph.size

  var found = List<Row>(), final_depth: Size = 0
  for at, line in paragraph {
    if judged[at] is not :moved(_) { final_depth = line.depth }
    if judged[at] is :left(width) | :moved(width) { found.push(Row { line, final_depth, width }) }
  }

  found
}

pub fn Row.has_moved(self) -> Bool { @final_depth != @line.depth }

// Returns the row with no line ending.
pub fn Row.render(self) -> List<u8> {
  depth = @line.depth
  outcome = if @has_moved() { "moved from {depth} to {@final_depth}" } else { "left at {depth}" }
  concat(["line {@line.number}: {outcome}, width {@width}: ", @line.text.trim()])
}
