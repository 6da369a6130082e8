// Gathers lines into paragraphs, and repairs each one as soon as it's complete.
import ./mending
import ./quotes { Line }
import ./wrapping

pub type Filter { width: Int, paragraph: List<Line> }

pub fn Filter.new(width: Int) -> Filter { Filter { width, paragraph: [] } }

// Takes the next line of input, without its LF, and returns the lines that are now ready to print.
pub fn Filter.add(edit self, raw: [u8]) -> List<Line> {
  line = quotes.parse(raw.strip_suffix("\r") else raw)
  if line.is_blank() { return @finish_paragraph() + [line] }
  @paragraph.push(line)
  []
}

// Returns the repaired lines of the paragraph so far. Call this at the end of the input.
pub fn Filter.finish_paragraph(edit self) -> List<Line> {
  lines = mending.mend(replace(edit @paragraph, []))
  wrapping.rewrap(lines, @width)
}
