// Says what a patch's lines look like, and follows patches through the mail. That's done twice,
// before mending and after it, and each decides different things:
// - `Tracker` sees the lines as they're parsed, and sets `is_in_patch`. It alone decides that a
//   mark in a patch's context is text, and that a line never moves.
// - `Extent` sees the mended lines. It only adds to those that aren't rewrapped.
//
// They differ over where a patch begins and ends, and a line that either finds is verbatim:
// - Only `Tracker` goes on below another speaker's patch, or begins in a fence or a signature.
// - Only `Extent` takes in the first line, or goes on through a fence line, or below a deeper line
//   that comes next after the first.
import ./lines { Line }
import ./words

pub fn begins_patch(text: [u8]) -> Bool { text.starts_with("diff -") or text.starts_with("@@ -") }

fn could_be_in_patch(text: [u8]) -> Bool { text.first() is some(' ' | '\t' | '+' | '-' | '@') }

// Whether the line is one of a patch's own, and not prose that follows them with no blank line.
pub fn is_patch_line(line: Line) -> Bool {
  begins_patch(line.text) or (line.is_in_patch and could_be_in_patch(line.text))
}

type Stage =
  | outside
  | begun  // The speaker's last line was a `diff` or `@@` line, which could still be a stray.
  | inside

pub type Tracker {
  stages: List<Stage>,  // By depth. No deeper speaker has had a patch.
  speaker: Size?,       // The depth of the line above, unless that was blank.
}

pub fn Tracker.new() -> Tracker { Tracker { stages: [], speaker: none } }

// Whether the next line belongs to a patch, if these many marks and then spaces begin it.
pub fn Tracker.is_context(self, depth: Int, spaces: Int) -> Bool {
  spaces > min(depth, 1) and @stages.get(depth) is some(:begun | :inside)
}

// A comment is anything that a shallower speaker puts into a quoted patch or fence. A remark is a
// line whose wording shows that it's no stray of a patch, as it begins with three plain words. This
// says whether the line is one, and a deeper speaker has had a patch for it to be about.
pub fn Tracker.could_be_remark(self, line: Line) -> Bool {
  line.depth + 1 < @stages.size and words.begins_with_plain_words(line.text)
}

// Takes note of the line that has just been read, and returns whether it carries on a patch.
pub fn Tracker.record(edit self, line: Line) -> Bool {
  if line.is_blank() {
    @speaker = none
    return false
  }

  // Mending may take what only looked like the start of a patch, if a deeper line comes next. A
  // reader of the output would then see no patch there, so neither may this one.
  for depth in 0..min(line.depth, @stages.size) {
    if @stages[depth] is :begun { @stages[depth] = :outside }
  }

  is_same_turn = replace(edit @speaker, line.depth) == line.depth
  if @stages.get(line.depth) is none | some(:outside) {
    if begins_patch(line.text) {
      @stages.grow_to(line.depth + 1, :outside)
      @stages[line.depth] = :begun
    }

    return false
  }

  is_patch_like = begins_patch(line.text) or could_be_in_patch(line.text)
  carries_on = is_patch_like or (is_same_turn and not words.is_fence(line.text))
  @stages[line.depth] = if carries_on { :inside } else { :outside }
  carries_on
}

pub type Extent {
  pub readonly speaker: Size?,  // Whose the latest patch is, until they go back to prose.
}

pub fn Extent.new() -> Extent { Extent { speaker: none } }

// Takes note of the next mended line, and returns whether it begins a patch or carries one on.
pub fn Extent.record(edit self, line: Line, is_same_turn: Bool, may_begin: Bool) -> Bool {
  if @speaker == line.depth and not is_same_turn and not could_be_in_patch(line.text) {
    @speaker = none
  }

  if may_begin and begins_patch(line.text) { @speaker = line.depth }
  @speaker == line.depth
}
