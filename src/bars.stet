// Tells a `|` or a `:` that marks a quote from one that's a word, as in OCaml's `| A -> 1` or the
// stray `| sort -u`.
import ./lines { Line }
import ./words

// How the line above the next one ends.
type Ending =
  | lead_in  // It's blank or ends with a colon, so a quote may well follow.
  | stop
  | unfinished

pub type Tracker {
  // The bars that earlier lines of the mail have had among their marks.
  pub readonly quoted_with: List<u8>,
  pub readonly deepest: Size,  // The depth of the paragraph's deepest line so far.
  above: Ending,
}

pub fn Tracker.new() -> Tracker { Tracker { quoted_with: [], deepest: 0, above: :lead_in } }

// Whether this is a bar that's part of the next line's text, if it comes after `depth` marks.
pub fn Tracker.is_text(self, mark: u8, depth: Int) -> Bool {
  @is_new_bar(mark) and (@above is :unfinished or (@above is :stop and depth >= @deepest))
}

// Whether the next line's text begins with a bar that carries on the line above. With a second `|`,
// it's as likely to be a table's row.
pub fn Tracker.has_lead_bar(self, text: [u8]) -> Bool {
  if @above is not :unfinished { return false }
  [mark] | [mark, '>', ..] = words.first(text) else return false
  @is_new_bar(mark) and not text.trim_start()[1..].has('|')
}

fn Tracker.is_new_bar(self, mark: u8) -> Bool { mark is '|' | ':' and not @quoted_with.has(mark) }

// Takes note of the line that has just been read, and of the marks that it had.
pub fn Tracker.record(edit self, line: Line, marks: [u8]) {
  claim if not marks.has('|') and not marks.has(':') { @quoted_with == old @quoted_with }

  for mark in marks {
    if mark is '|' | ':' { @quoted_with.push_unique(mark) }
  }

  @deepest = if line.is_blank() { 0 } else { max(@deepest, line.depth) }
  @above = match line.text.trim_end().last() {
    none | some(':') => :lead_in
    some('.' | '?' | '!') => :stop
    else => :unfinished
  }
}
