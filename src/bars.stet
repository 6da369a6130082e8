// Tells a `|` or a `:` that marks a quote from one that's a word, as in OCaml's `| A -> 1`, the
// stray `| sort -u` or a table's row.
import ./lines { Line }
import ./words

// How the line above the next one ends.
type Ending =
  | lead_in  // It's blank or ends with a colon, so a quote may well follow.
  | stop
  | unfinished

pub type Tracker {
  // The bars that earlier lines of the mail have had among their marks.
  pub readonly quoted_with: List<u8>,
  // The marks of the latest line of words that had a bar among them.
  pub readonly latest_marks: List<u8>,
  pub readonly deepest: Size,  // The depth of the paragraph's deepest line so far.
  above: Ending,
}

pub fn Tracker.new() -> Tracker {
  Tracker { quoted_with: [], latest_marks: [], deepest: 0, above: :lead_in }
}

// Whether this is a bar that's part of the next line's text, if it comes after `depth` marks.
pub fn Tracker.is_text(self, mark: u8, depth: Int) -> Bool {
  @is_new_bar(mark) and (@above is :unfinished or (@above is :stop and depth >= @deepest))
}

// Whether the next line's text begins with a bar that carries on the line above. With a second `|`,
// it's as likely to be a table's row.
pub fn Tracker.has_lead_bar(self, text: [u8]) -> Bool {
  if @above is not :unfinished { return false }
  [mark] | [mark, '>', ..] = words.first(text) else return false
  @is_new_bar(mark) and not text.trim_start()[1..].has('|')
}

fn Tracker.is_new_bar(self, mark: u8) -> Bool { mark is '|' | ':' and not @quoted_with.has(mark) }

// Returns how much of the line repeats the latest marks, whose bars are then marks again even if
// the line has another. That's none of it if they're plainly the side of a drawing.
pub fn Tracker.known_margin(self, raw: [u8]) -> Size {
  claim result <= @latest_marks.size

  var size: Size = 0
  while size < @latest_marks.size and raw.get(size) == @latest_marks[size] { size += 1 }

  if raw[..size].trim_end().ends_with("|") and completes_drawing(raw[size..]) { 0 } else { size }
}

// Whether this is the rest of a table row or of a tree's branch, after its first bar.
fn completes_drawing(rest: [u8]) -> Bool {
  is_row =
    rest.trim_end().ends_with("|") and not rest.starts_with("|") and not rest.starts_with(" |")
  is_row or (rest.starts_with("  ") and ["|--", "`--", "+--"].any(branch => rest.contains(branch)))
}

// Takes note of the line that has just been read, and of the marks that it had.
pub fn Tracker.record(edit self, line: Line, marks: [u8]) {
  claim if not marks.has('|') and not marks.has(':') {
    @quoted_with == old @quoted_with and @latest_marks == old @latest_marks
  }

  if marks.any(mark => mark is '|' | ':') {
    if not line.is_blank() { @latest_marks = marks }
    for mark in marks {
      if mark is '|' | ':' { @quoted_with.push_unique(mark) }
    }
  }

  @deepest = if line.is_blank() { 0 } else { max(@deepest, line.depth) }
  @above = match line.text.trim_end().last() {
    none | some(':') => :lead_in
    some('.' | '?' | '!') => :stop
    else => :unfinished
  }
}
