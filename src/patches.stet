// Follows each speaker's patch as the mail is read, since a patch's lines have to be parsed and
// mended in their own way.
import ./code
import ./lines { Line }
import ./words

type Stage =
  | outside
  | begun  // The speaker's last line was a `diff` or `@@` line, which could still be a stray.
  | inside

pub type Tracker {
  stages: List<Stage>,  // By depth. No deeper speaker has had a patch.
  speaker: Size?,       // The depth of the line above, unless that was blank.
}

pub fn Tracker.new() -> Tracker { Tracker { stages: [], speaker: none } }

// Whether the next line belongs to a patch, if these many marks and then spaces begin it.
pub fn Tracker.is_context(self, depth: Int, spaces: Int) -> Bool {
  spaces > min(depth, 1) and @stages.get(depth) is some(:begun | :inside)
}

// Whether the line reads as a comment, and a deeper speaker has had a patch for it to be about.
pub fn Tracker.could_be_remark(self, line: Line) -> Bool {
  line.depth + 1 < @stages.size and words.begins_with_plain_words(line.text)
}

// Takes note of the line that has just been read, and returns whether it carries on a patch.
pub fn Tracker.record(edit self, line: Line) -> Bool {
  if line.is_blank() {
    @speaker = none
    return false
  }

  // Mending may take what only looked like the start of a patch, if a deeper line comes next. A
  // reader of the output would then see no patch there, so neither may this one.
  for depth in 0..min(line.depth, @stages.size) {
    if @stages[depth] is :begun { @stages[depth] = :outside }
  }

  is_same_turn = replace(edit @speaker, line.depth) == line.depth
  if @stages.get(line.depth) is none | some(:outside) {
    if code.begins_patch(line.text) {
      @stages.grow_to(line.depth + 1, :outside)
      @stages[line.depth] = :begun
    }

    return false
  }

  carries_on = is_patch_like(line.text) or (is_same_turn and not words.is_fence(line.text))
  @stages[line.depth] = if carries_on { :inside } else { :outside }
  carries_on
}

// Whether the line is one of a patch's own, and not prose that follows them with no blank line.
pub fn is_patch_line(line: Line) -> Bool {
  code.begins_patch(line.text) or (line.is_in_patch and code.could_be_in_patch(line.text))
}

fn is_patch_like(text: [u8]) -> Bool { code.begins_patch(text) or code.could_be_in_patch(text) }
