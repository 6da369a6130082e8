// Finds the verbatim lines, which keep their own line breaks and spacing. They're marked after
// mending, so that a stray in the middle of a list or a signature doesn't look like a change of
// speaker. Mending only asks about the lines that it could take.
import ./code
import ./lines { Line }
import ./lists
import ./moves
import ./patches
import ./quotes
import ./rereading
import ./spacing
import ./words

const sign_offs: List<Text> = [
  "regards", "best regards", "kind regards", "warm regards", "best", "best wishes", "all the best",
  "cheers", "thanks", "many thanks", "thank you", "sincerely", "yours", "yours sincerely", "love",
]

const header_names: List<Text> = ["From:", "To:", "Cc:", "Bcc:", "Subject:", "Date:", "Sent:"]

// Wider lines than this are prose, unless something introduces them as a signature.
const widest_signature = 50

// A stretch of one speaker's lines that are all verbatim, once one line has begun it.
type Section =
  | block      // A list, headers or a sign-off, which last until the paragraph ends.
  | signature  // It begins with `--`, and lasts through blank lines.

pub type Finder {
  depth: Size,  // That of the last line that it saw.
  section: Section?,
  patch: patches.Extent,
}

// Whether one speaker's lines lead down to this position from one that begins a section.
pub spec fn is_in_section(lines: [Line], at: Int) -> Bool {
  require 0 <= at < lines.size

  (begins_section(lines[at].text) and not lines[at].is_fenced)
    or (at > 0 and lines[at - 1].depth == lines[at].depth and is_in_section(lines, at - 1))
}

// Whether the line at this position has to be verbatim. Others may be too.
pub spec fn must_be_verbatim(lines: [Line], at: Int) -> Bool {
  require 0 <= at < lines.size

  lines[at].is_fenced
    or lines[at].is_in_patch
    or not rereading.starts_plainly(lines[at].text)
    or code.is_code_line(lines[at].text)
    or is_in_section(lines, at)
}

// Whether the lines are the same, except that all those that have to be verbatim are marked.
pub spec fn is_marking_of(marked: [Line], lines: [Line]) -> Bool {
  marked.size == lines.size and every at in 0..lines.size {
    marked[at] == Line { ..lines[at], is_verbatim: marked[at].is_verbatim }
      and (marked[at].is_verbatim or not must_be_verbatim(lines, at))
  }
}

pub fn Finder.new() -> Finder {
  Finder { depth: 0, section: none, patch: patches.Extent.new() }
}

// Says which lines of the next paragraph are verbatim.
pub fn Finder.find(edit self, paragraph: [Line]) -> List<Bool> {
  claim result.size == paragraph.size
  claim every at in 0..paragraph.size { result[at] or not must_be_verbatim(paragraph, at) }

  if paragraph.is_empty() { return [] }

  var is_verbatim = @find_sections(paragraph)
  for at, line in paragraph {
    is_verbatim[at] =
      is_verbatim[at] or line.is_fenced or line.is_in_patch or is_verbatim_alone(line.text)
  }

  add_runs(paragraph, edit is_verbatim)
  is_verbatim
}

// Says which lines of the next paragraph are in a section or a patch.
fn Finder.find_sections(edit self, paragraph: [Line]) -> List<Bool> {
  claim result.size == paragraph.size
  claim every at in 0..paragraph.size { result[at] or not is_in_section(paragraph, at) }

  if @section is some(:block) { @section = none }

  is_turn_item = lists.find_turn_items(paragraph)
  is_paragraph_item = lists.find_paragraph_items(paragraph)
  var found = List<Bool>()
  for at, line in paragraph {
    invariant found.size == at
    invariant every done in 0..at { found[done] or not is_in_section(paragraph, done) }
    invariant if at > 0 and is_in_section(paragraph, at - 1) {
      @depth == paragraph[at - 1].depth and (@section is not none or @patch.speaker == @depth)
    }

    found.push(@record(line, is_first: at == 0, is_item: is_turn_item[at] or is_paragraph_item[at]))
  }

  found
}

// Takes note of the next line, and returns whether it's in a section or a patch.
fn Finder.record(edit self, line: Line, is_first: Bool, is_item: Bool) -> Bool {
  is_same_speaker = replace(edit @depth, line.depth) == line.depth
  if not is_same_speaker { @section = none }

  may_begin = not line.is_fenced and @section is not some(:signature)
  if @patch.record(line, is_same_speaker and not is_first, may_begin) { return true }
  if may_begin {
    if is_item { @section = :block }
    @section = section_begun_by(line.text) else @section
  }

  @section is not none
}

// Adds the lines that could each be prose, but are code or a signature when they're taken together.
fn add_runs(paragraph: [Line], edit is_verbatim: [Bool]) {
  require is_verbatim.size == paragraph.size
  claim every at in 0..paragraph.size { is_verbatim[at] or not (old is_verbatim)[at] }

  for (from, to) in prose_runs(paragraph, is_verbatim) {
    run = paragraph[from..to]
    touches_code = [from - 1, to].any(at => {
      paragraph.get(at) is some(line)
        and line.depth == run[0].depth
        and code.is_code_line(line.text)
    })

    if code.is_code_run(run, touches_code) or is_name_and_address(run) {
      is_verbatim[from..to].fill(true)
    } else if find_signature(run) is some(start) {
      is_verbatim[from + start..to].fill(true)
    }
  }
}

// Whether the line at this position looks like its own speaker's list, code or signature, and not
// like the end of the line above it.
pub fn looks_verbatim(lines: [Line], at: Int) -> Bool {
  claim result or not moves.looks_own(lines, at)

  above = lines[at - 1]
  line = lines[at]
  if line.is_in_patch or begins_section(line.text) { return true }

  // What overflows from a line of code looks like code too.
  if code.is_code_line(line.text) and not is_code(above) { return true }
  if above.depth == line.depth { return false }

  // A full line of prose was broken by a program, even if the lines below it begin as it does.
  begins_with_verbatim_lines(lines[at..])
    and (line.columns_with(lines[at + 1]) <= above.columns() or is_code(line))
}

pub fn is_code(line: Line) -> Bool {
  line.is_fenced or code.is_code_line(line.text) or code.is_code_run([line])
}

// Whether the first speaker has two lines or more, and the first two are verbatim.
fn begins_with_verbatim_lines(lines: [Line]) -> Bool {
  count = lines.find_where(line => line.depth != lines[0].depth) else lines.size
  if count < 2 { return false }

  // A leading bar is a sign of code or a list only if another line begins with it too.
  var turn = copy lines[..count]
  bar = words.first(lines[0].text)
  if lines[0].has_lead_bar and not lines[1..count].any(line => words.first(line.text) == bar) {
    turn[0].text = lines[0].wording()
  }

  var finder = Finder.new()
  is_verbatim = finder.find(turn)
  is_verbatim[0] and is_verbatim[1]
}

// Losing the space in front of a word such as `|` would turn it into a quote mark, and a line
// such as `~~~ Ann ~~~` would open a fence if it lost its end. A line that isn't UTF-8 can still
// have unusual spaces at its ends, which a reader would make plain in a part of it that is.
pub fn is_verbatim_alone(text: [u8]) -> Bool {
  first = words.first(text)
  code.is_code_line(text)
    or quotes.resembles_mark(first)
    or words.is_fence(first)
    or spacing.starts_with_unusual_space(first)
    or spacing.ends_with_unusual_space(text.trim_end())
}

// Whether the line is a list item, a header or a sign-off, or begins a signature or a patch.
pub fn begins_section(text: [u8]) -> Bool {
  patches.begins_patch(text) or section_begun_by(text) is not none
}

fn section_begun_by(text: [u8]) -> Section? {
  if text.trim() == "--".bytes { return :signature }
  if lists.has_common_marker(text) or is_header(words.first(text)) or is_sign_off(text) {
    return :block
  }

  none
}

// This covers names with a hyphen too, such as `Content-Type:` and `Signed-off-by:`.
fn is_header(word: [u8]) -> Bool {
  header_names.any(name => word == name.bytes)
    or (words.opening(word) is :capital and word.has('-') and word.ends_with(":"))
}

fn is_sign_off(text: [u8]) -> Bool {
  bare = text.trim().trim_end_chars(",")
  sign_offs.any(sign_off => bare.equals_no_case_ascii(sign_off))
    and (words.opening(bare) is :capital or text.trim_end().ends_with(","))
}

// Returns the start and end of each run of one speaker's lines that aren't verbatim yet.
fn prose_runs(lines: [Line], is_verbatim: [Bool]) -> List<(Int, Int)> {
  var runs = List<(Int, Int)>()
  for at, line in lines {
    if is_verbatim[at] { continue }
    if at > 0 and not is_verbatim[at - 1] and lines[at - 1].depth == line.depth {
      runs[runs.size - 1].1 = at + 1
    } else {
      runs.push((at, at + 1))
    }
  }

  runs
}

// Returns where a signature begins at the end of a run of prose. It's the short lines that come
// after a finished sentence.
fn find_signature(run: [Line]) -> Int? {
  from = run.find_last_where(line => words.columns(line.text) > widest_signature) else 0
  last = run.size - 1
  if not words.ends_sentence(run[last].text) {
    return from + 1 + try run[from..last].find_where(line => not words.is_unfinished(line.text))
  }

  // It may be one more sentence, or end with something like `Acme Inc.`
  start = from + 1 + try run[from..last].find_last_where(line => not words.is_unfinished(line.text))
  if is_name_and_address(run[start..]) { start } else { none }
}

// A signature that nothing introduces has several lines, and most of its words are names.
fn is_name_and_address(run: [Line]) -> Bool {
  var names = 0, plain = 0
  for line in run {
    for word in line.text.words() {
      match words.opening(word) {
        :capital => names += Int(word.any(byte => byte is 'a'..='z'))
        :lower_case => plain += 1
        :other => {}
      }
    }
  }

  run.size > 1
    and names > 2 * plain
    and run.all(line => words.opening(line.text) is not :lower_case)
}
