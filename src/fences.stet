// Says what opens and closes a fence, and follows the fences of a mail as it's parsed.
import ./lines { Line }

pub data Fence { depth: Size, marker: List<u8> }

pub inline fn opened_by(line: Line) -> Fence? {
  Fence { depth: line.depth, marker: try opening_marker(line.text.trim()) }
}

fn opening_marker(text: [u8]) -> [u8]? {
  backticks = text.skip(0, "`")
  if backticks >= 3 and not text[backticks..].has('`') { return text[..backticks] }

  // A longer row of tildes is more likely to be an underline or an ornament.
  if text.starts_with("~~~") and not text[3..].has('~') { text[..3] } else { none }
}

pub inline fn Fence.is_closed_by(self, line: Line) -> Bool {
  text = line.text.trim()
  line.depth == @depth and text.starts_with(@marker) and text.all(byte => byte == @marker[0])
}

// Whether the line is a comment in a fence of this depth. A shallower line that touches the code
// isn't, since it could be a stray.
pub fn is_comment(line: Line, depth: Size, follows_blank: Bool) -> Bool {
  line.depth < depth and (line.is_blank() or follows_blank)
}

type OpenFence {
  fence: Fence,
  is_lasting: Bool,           // Whether it goes on below comments, or was trimmed at the first.
  has_comment: Bool = false,  // Whether one has come, so that shallower fences can open.
}

pub type Tracker {
  open: OpenFence?,
  outer: List<OpenFence>,  // Deeper fences that go on once the open one, in a comment, has ended.
  follows_blank: Bool,
}

// A closing line is inside its fence, and a comment is outside.
pub type Place = outside | opening | inside

pub fn Tracker.new() -> Tracker { Tracker { open: none, outer: [], follows_blank: false } }

// The depth of the open fence, past which the next line has no marks.
pub fn Tracker.depth(self) -> Size? { @open?.fence.depth }

// Takes note of the line that has just been parsed. `is_lasting` is for any fence that it opens.
pub fn Tracker.record(edit self, line: Line, is_lasting: Bool) -> Place {
  if edit @open is some(open) and is_comment(line, open.fence.depth, @follows_blank) {
    if open.is_lasting { open.has_comment = true } else { @open = @outer.pop() }
  }

  @follows_blank = line.is_blank()
  if @open is some(open) {
    if line.depth == open.fence.depth {
      if open.fence.is_closed_by(line) { @open = @outer.pop() }
      return :inside
    }

    if not open.has_comment { return :outside }
  }

  fence = opened_by(line) else return :outside
  if @open.take() is some(open) { @outer.push(open) }
  @open = OpenFence { fence, is_lasting }
  :opening
}
