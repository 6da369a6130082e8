// Tells a `|` or a `:` that marks a quote from one that the writer's own line begins with, as in
// OCaml's `| A -> 1`.
import ./quotes { Line }

pub type Tracker {
  // The bars that earlier lines of the mail have had among their marks.
  pub readonly quoted_with: List<u8>,
  pub readonly deepest: Size,  // The depth of the paragraph's deepest line so far.
  expects_quote: Bool,         // Whether the next line begins a paragraph, or follows a colon.
}

pub fn Tracker.new() -> Tracker { Tracker { quoted_with: [], deepest: 0, expects_quote: true } }

// Whether this is a bar that's part of the next line's text, if it comes after `depth` marks.
pub fn Tracker.is_text(self, mark: u8, depth: Int) -> Bool {
  mark is '|' | ':' and depth >= @deepest and not @expects_quote and not @quoted_with.has(mark)
}

// Takes note of the line that has just been read, and of the marks that it had.
pub fn Tracker.record(edit self, line: Line, marks: [u8]) {
  claim if not marks.has('|') and not marks.has(':') { @quoted_with == old @quoted_with }

  for mark in marks {
    if mark is '|' | ':' { @quoted_with.push_unique(mark) }
  }

  @deepest = if line.is_blank() { 0 } else { max(@deepest, line.depth) }
  @expects_quote = line.is_blank() or line.text.trim_end().ends_with(":")
}
