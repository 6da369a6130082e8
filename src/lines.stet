// A line of mail, with what has been found out about it. Its text stays as bytes, so that mail in
// any ASCII-based encoding comes through unharmed.
import ./rulings { Ruling }
import ./words

pub data Line {
  depth: Size,                 // The number of quote marks, which identifies the speaker.
  margin: Size,                // The columns that the marks took up in the input.
  text: List<u8>,              // What follows the marks, including its indentation.
  is_fenced: Bool = false,     // Whether it's a fence or inside one, where no more marks are read.
  is_lasting: Bool = false,    // Whether it opens a fence that goes on below comments.
  is_verbatim: Bool = false,   // Whether it keeps its own line breaks and spacing.
  has_own_mark: Bool = false,  // Whether the text begins with what would be a mark elsewhere.
  has_lead_bar: Bool = false,  // Whether it carries on the line above with a `|` or a `:`.
  is_in_patch: Bool = false,   // Whether it carries on a patch that its speaker began above.
  has_remark: Bool = false,    // Whether it, or a line joined to it, may be a remark on a patch.
  number: Int = 0,             // Its place in the input, from 1, once the filter has counted it.
  ruling: Ruling? = none,      // What the user has said to do with it.
}

pub spec fn verbatim_lines(lines: [Line]) -> [Line] { lines.filter(line => line.is_verbatim) }

pub fn Line.is_blank(self) -> Bool { @text.trim().is_empty() }

// The part of the text that shows whether the line is a stray or an answer.
pub fn Line.wording(self) -> [u8] {
  if @has_lead_bar { @text.trim_start()[words.first(@text).size..].trim_start() } else { @text }
}

// The column at which the line's last word ended in the input.
pub fn Line.columns(self) -> Int { @margin + words.columns(@text.trim_end()) }

// How wide this line would have been with the next line's first word on it.
pub fn Line.columns_with(self, next: Line) -> Int {
  @columns() + 1 + words.columns(words.first(next.text))
}
