// Shows what mending made of each movable line.
import ./quotes { Line }
import ./verdicts { Verdict }

pub data Row {
  line: Line,         // As it was read.
  final_depth: Size,  // Where its words end up.
  width: Int,         // The estimate at its turn.
}

// Returns a row for each movable line of the paragraph.
pub fn rows(paragraph: [Line], judged: [Verdict]) -> List<Row> {
  require judged.size == paragraph.size

  var found = List<Row>(), final_depth: Size = 0
  for at, line in paragraph {
    if judged[at] is not :moved(_) { final_depth = line.depth }
    if judged[at] is :left(width) | :moved(width) { found.push(Row { line, final_depth, width }) }
  }

  found
}

// Returns the row with no line ending.
pub fn Row.render(self) -> List<u8> {
  outcome = if @final_depth == @line.depth {
    "left at {@line.depth}"
  } else {
    "moved from {@line.depth} to {@final_depth}"
  }

  concat(["line {@line.number}: {outcome}, width {@width}: ", @line.text.trim()])
}
