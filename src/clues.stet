// Judges from its wording whether a line is a fragment of the quote above it, or an answer to it.
import ./quotes { Line }
import ./words

// Mail programs wrap at this width or more.
const narrowest_usual_width = 60

pub fn reads_as_fragment(above: Line, line: Line, width: Int) -> Bool {
  above.columns_with(line) > narrowest_usual_width
    and words.columns(line.text) <= width / 2
    and words.is_unfinished(above.text)
    and words.opening(line.text) is :lower_case
}
