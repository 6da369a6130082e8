// Rewraps prose to a width, and keeps the line breaks that its author meant.
import ./code
import ./joining
import ./lines { Line, verbatim_lines }
import ./quotes
import ./rereading
import ./spacing
import ./speakers { all_words, said_by, speech }
import ./splitting
import ./words

// No author's editor is taken to wrap at more than this.
const widest_wrapped_line = 80

// A line that's wider than this was sent without wrapping.
const unwrapped_line = 100

// It takes more than the width to show that lines as short as this were wrapped by a program.
const short_line = 50

// Tight lines have one more column, as they'll have no space after their marks.
pub fn rewrap(lines: [Line], width: Int, is_tight: Bool = false) -> List<Line> {
  claim all_words(result) == all_words(lines)
  claim speech(result) == speech(lines)
  claim verbatim_lines(result) == verbatim_lines(lines)
  claim if rereading.is_prose_plain(lines) { rereading.is_prose_plain(result) }

  continues = find_continuations(lines)
  joined = joining.rejoin(lines, continues)
  proof speakers.joining_within_speakers(lines, continues, lines.size)
  var output = List<Line>()
  for at, line in joined {
    invariant all_words(output) == all_words(joined[..at])
    invariant speech(output) == speech(joined[..at])
    invariant verbatim_lines(output) == verbatim_lines(joined[..at])
    invariant if rereading.is_prose_plain(lines) { rereading.is_prose_plain(output) }

    // If the marks alone fill the width, then no wrapping could make the line fit.
    if line.is_verbatim or quotes.uniform_margin(line, is_tight) >= width {
      output.push(line)
    } else {
      output.append(fill(line, width, is_tight))
    }
  }

  output
}

// What a paragraph looks like as a whole.
type Shape { widest: Int, has_sentences: Bool }

// Says, for each line, whether it's prose that carries on from the same speaker's line above.
fn find_continuations(lines: [Line]) -> List<Bool> {
  claim result.size == lines.size
  claim every at in 0..lines.size {
    if result[at] {
      at > 0
        and lines[at].depth == lines[at - 1].depth
        and not lines[at].is_verbatim
        and not lines[at - 1].is_verbatim
    }
  }

  shape = Shape {
    widest: min(lines.map(line => line.columns()).max() else 0, widest_wrapped_line),
    has_sentences: has_sentences(lines),
  }

  var continues = List.filled(lines.size, false)
  for at in 1..lines.size {
    above = lines[at - 1]
    line = lines[at]
    continues[at] = above.depth == line.depth
      and not above.is_verbatim
      and not line.is_verbatim
      and is_soft_break(above, line, shape, continues[at - 1])
  }

  continues
}

// Whether a full stop shows that short lines are prose, and not commands. A pattern has none, but
// `*paint it green.*` does.
fn has_sentences(lines: [Line]) -> Bool {
  var has_emphasis = false
  for line in lines {
    for word in line.text.words() {
      if word.starts_with("*") and words.opening(word) is not :other { has_emphasis = true }
      if words.ends_sentence(word) and (has_emphasis or not code.is_pattern(word)) { return true }
    }
  }

  false
}

// Whether the break between two lines was made by a program, and not by the author. It takes a
// fuller line to show that after a sentence than inside one.
fn is_soft_break(above: Line, line: Line, shape: Shape, is_mid_paragraph: Bool) -> Bool {
  reach = above.columns_with(line)
  if not words.is_unfinished(above.text) {
    return above.columns() <= unwrapped_line and reach > max(shape.widest * 7 / 8, short_line)
  }

  full = shape.widest * 3 / 4
  is_lower_case = words.opening(line.text) is :lower_case

  // In mid-paragraph, a short line is a fragment that still has its quote marks. Elsewhere it may
  // be a greeting, a verse or a command.
  if is_mid_paragraph {
    return reach > full or line.columns() > full or is_lower_case
  }

  reach > max(full, short_line)
    or (is_lower_case and shape.has_sentences and above.text.words().count() >= 4)
}

// Breaks a line into as few lines as fit the width.
fn fill(line: Line, width: Int, is_tight: Bool) -> List<Line> {
  claim all_words(result) == line.text.word_list()
  claim speech(result) == said_by(line.depth, line.text)
  claim every piece in result { piece.depth == line.depth and not piece.is_verbatim }
  claim if rereading.starts_plainly(line.text) { rereading.is_prose_plain(result) }

  all = line.text.words().list()
  var output = List<Line>(), used = 0
  for at, word in all {
    invariant all_words(output) == all[..at]
    invariant every piece in output { piece.depth == line.depth and not piece.is_verbatim }
    invariant every piece in output { piece.text.word_list().size > 0 }
    invariant if rereading.starts_plainly(line.text) { rereading.is_prose_plain(output) }

    proof splitting.word_is_one_word(word)
    if at == 0 or (can_start_line(word) and used + 1 + unbreakable_columns(all[at..]) > width) {
      output.push(Line { depth: line.depth, margin: line.margin, text: word })
      used = quotes.uniform_margin(line, is_tight) + words.columns(word)
    } else {
      // Naming the words before and after the change keeps this proof quick.
      spec before = all_words(output)
      joining.append(edit output[output.size - 1], word)
      prove all_words(output) == before + [word]
      used += 1 + words.columns(word)
    }
  }

  proof speakers.speech_of_one_speaker(output, line.depth)
  output
}

// At the start of a line, other words could pass for a quote mark, indentation, a list item, a
// fence or the start of a signature.
fn can_start_line(word: [u8]) -> Bool {
  not quotes.resembles_mark(word)
    and not spacing.starts_with_unusual_space(word)
    and not words.is_list_marker(word)
    and not words.is_fence(word)
    and not words.is_only_symbols(word)
}

// Returns the columns of the first word, together with those after it that can't start a line.
fn unbreakable_columns(rest: [[u8]]) -> Int {
  var total = words.columns(rest[0])
  for word in rest[1..] {
    if can_start_line(word) { break }
    total += 1 + words.columns(word)
  }

  total
}
