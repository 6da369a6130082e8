// Judges from its wording whether a line is a fragment of the quote above it, or an answer to it.
// The width can't tell them apart, since no answer would have fit after a full line either.
import ./lines { Line }
import ./quotes
import ./words

// Mail programs usually wrap at 60 columns or more, and none is believed to wrap below 30.
const narrowest_usual_width = 60
pub const narrowest_width = 30

// How much the lengths of an author's full lines can differ.
const raggedness = 8

const stock_answers: List<Text> = [
  "yes", "yep", "yeah", "no", "nope", "ok", "okay", "sure", "agreed", "done", "fixed", "thanks",
  "thank you", "will do", "me too", "ack", "nak", "lgtm", "+1", "-1",
]

const cut_notes: List<Text> = ["snip", "snipped", "...", ". . .", "…"]

// English sentences seldom end with these, so a date may follow one.
const leading_words: List<Text> = [
  "a", "an", "the", "this", "my", "our", "your", "and", "or", "at", "by", "for", "from", "in", "of",
  "on", "to", "until", "with",
]

// Any other word that has a capital could just as well begin an answer, as `Nonsense.` does.
const days_and_months: List<Text> = [
  "Monday", "Tuesday", "Wednesday", "Thursday", "Friday", "Saturday", "Sunday", "January",
  "February", "March", "April", "May", "June", "July", "August", "September", "October",
  "November", "December",
]

// What the wording says about a line whose first word wouldn't have fit on the quote above it.
type Reading =
  | answer
  | doubtful       // It's a fragment only if others in the paragraph show the damage.
  | fragment(Int)  // This many signs show that a sentence runs through it.

// What a paragraph's clear fragments show about the program that broke it.
pub type Damage {
  width: Int,
  author_width: Int,  // The width of the longest line that a clear fragment restores.
}

// Weighs the suspects, which are lines that wouldn't have fit on a deeper line above them. Returns
// none if they don't show that the paragraph was damaged.
pub fn find_damage(lines: [Line], is_suspect: [Bool], width: Int) -> Damage? {
  var weight = 0, author_width = 0
  for at in 0..lines.size {
    if not is_suspect[at] { continue }
    :fragment(signs) = reading(lines, at, width) else continue
    is_usual_width = lines[at - 1].columns_with(lines[at]) > narrowest_usual_width
    weight += signs + Int(is_usual_width)
    author_width = max(author_width, restored_columns(lines, at))
  }

  if weight >= 2 { Damage { width, author_width } } else { none }
}

// Whether the suspect at this position is part of the damage.
pub fn Damage.includes(self, lines: [Line], at: Int) -> Bool {
  match reading(lines, at, @width) {
    :answer => false
    :doubtful => restored_columns(lines, at) <= @author_width + raggedness
    :fragment(_) => true
  }
}

// Whether the line at this position carries on from a fragment that filled its own line, as happens
// when a whole paragraph was sent as one line.
pub fn continues_fragment(lines: [Line], at: Int) -> Bool {
  fragment = lines[at - 1]
  wording = lines[at].wording()
  words.is_unfinished(fragment.text)
    and could_be_overflow(fragment, lines[at])
    and (words.has_several(fragment.text) or words.opening(wording) is :lower_case)
    and not (is_interruption(lines, at) or is_stock_answer(wording) or is_question(wording))
}

// Whether a deeper line takes up a sentence, in lower case, straight below this position.
pub fn is_inside_sentence(lines: [Line], at: Int) -> Bool {
  lines.get(at + 1) is some(below)
    and below.depth > lines[at].depth
    and words.opening(below.wording()) is :lower_case
}

fn reading(lines: [Line], at: Int, width: Int) -> Reading {
  above = lines[at - 1]
  line = lines[at]
  if not could_be_overflow(above, line) or is_interruption(lines, at) { return :answer }

  wording = line.wording()
  opening = words.opening(wording)
  is_cut_off = words.is_unfinished(above.text)
  is_unfinished = words.is_unfinished(wording)
  resumes = lines.get(at + 1) is some(below) and below.depth > line.depth

  // These are the two signs: the quote's sentence runs into the line, and it runs out again.
  runs_in = (is_cut_off and completes_phrase(above, wording)) or introduces_link(above, line)
  runs_out = is_unfinished and is_inside_sentence(lines, at) and (is_cut_off or opening is :capital)
  signs = Int(runs_in) + Int(runs_out)

  if is_stock_answer(wording) or words.is_bullet(words.first(wording)) {
    return if signs == 2 { :fragment(1) } else if signs == 1 { :doubtful } else { :answer }
  }

  // Lines that the author wrapped lose only a few words, and lose them all down the paragraph.
  if is_long(line, width) and follows_unbroken_line(lines, at - 1) { return :answer }
  if signs > 0 { return :fragment(signs) }
  if is_question(wording) { return :answer }
  if is_cut_off or (is_unfinished and resumes) { :doubtful } else { :answer }
}

// A whole sentence that interrupts the quote's sentence is somebody else's.
fn is_interruption(lines: [Line], at: Int) -> Bool {
  words.opening(lines[at].wording()) is :capital
    and words.ends_sentence(lines[at].text)
    and is_inside_sentence(lines, at)
}

// A question is the likeliest thing to find below a sentence that has been cut short.
fn is_question(text: [u8]) -> Bool {
  words.opening(text) is :capital and text.trim_end().ends_with("?")
}

// Whether the break between these lines has to stay, whatever they say. Overflow isn't indented. A
// fence has none, and would stop being a fence if it were given some. It may be behind a bar.
pub fn is_hard_break(above: Line, line: Line) -> Bool {
  words.is_indented(line.text)
    or words.is_fence(words.first(quotes.without_marks(above.text)))
    or words.is_fence(words.first(quotes.without_marks(line.text)))
    or line.text.trim() == "--".bytes
}

// Overflow has itself been wrapped by the program that made it.
fn could_be_overflow(above: Line, line: Line) -> Bool {
  not is_hard_break(above, line)
    and not is_cut_note(line.wording())
    and (line.columns() <= above.columns_with(line) or not words.has_several(line.text))
}

// Whether the line says that some of the quote was left out, as `[snip]` and `...` do.
fn is_cut_note(text: [u8]) -> Bool {
  note = text.trim()
  if note.starts_with("[") and note.ends_with("]") and words.has_several(note) { return true }

  bare = note.trim_chars(ascii_set("[]()<>*- "))
  cut_notes.any(each => bare.equals_no_case_ascii(each))
}

// A capital usually begins a new sentence, but not in a date or when everything is in capitals.
// People leave out the full stop after a link, so there may be no phrase to complete.
fn completes_phrase(above: Line, wording: [u8]) -> Bool {
  last = words.last(above.text)
  if words.is_web_link(last) { return false }
  if words.opening(wording) is :lower_case { return true }
  if is_in_capitals(above.text) and is_in_capitals(wording) { return true }

  bare = wording.trim().trim_end_chars(ascii_set(".,?!"))
  days_and_months.any(name => bare == name.bytes) and leading_words.any(word => last == word.bytes)
}

fn is_in_capitals(text: [u8]) -> Bool {
  text.any(byte => byte is 'A'..='Z') and not text.any(byte => byte is 'a'..='z')
}

fn introduces_link(above: Line, line: Line) -> Bool {
  above.text.trim_end().ends_with(":")
    and words.is_link(line.text)
    and not words.has_several(line.text)
}

fn is_stock_answer(text: [u8]) -> Bool {
  bare = text.trim().trim_end_chars(ascii_set(".,!"))
  stock_answers.any(answer => bare.equals_no_case_ascii(answer))
}

fn is_long(line: Line, width: Int) -> Bool {
  words.has_several(line.text) and words.columns(line.text.trim()) > width / 2
}

// Whether the line at this position carries on a sentence from its own speaker's line above.
fn follows_unbroken_line(lines: [Line], at: Int) -> Bool {
  lines.get(at - 1) is some(before)
    and before.depth == lines[at].depth
    and before.columns() >= narrowest_width
    and words.is_unfinished(before.text)
}

// How wide the line above this position would be with the whole of this line on it.
fn restored_columns(lines: [Line], at: Int) -> Int {
  lines[at - 1].columns() + 1 + words.columns(lines[at].text.trim())
}
