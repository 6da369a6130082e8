// Gathers lines into paragraphs, and repairs each one as soon as it's complete.
import ./lines { Line, verbatim_lines }
import ./mending
import ./moves
import ./reading
import ./report
import ./rereading
import ./rulings { Rulings }
import ./speakers { all_words, speech }
import ./splitting
import ./tightening
import ./verbatim
import ./verdicts
import ./wrapping

pub type Filter {
  width: Int,
  is_tight: Bool,  // Whether to rewrap for marks that have no space after them.
  rulings: Rulings,
  reader: reading.Reader,
  finder: verbatim.Finder,
  paragraph: List<Line>,
  pub readonly line_count: Size,
  pub readonly rows: List<report.Row>?,  // Those of the finished paragraphs, if they're wanted.
}
  claim rereading.is_paragraph(@paragraph)

// Whether every word has the speaker that a fair mending of the paragraph gives it, and the lists,
// code and signatures have come through just as that mending left them.
pub spec fn is_repair_of(repaired: [Line], paragraph: [Line]) -> Bool {
  any mended: List<Line> {
    moves.is_mending_of(mended, paragraph)
      and speech(repaired) == speech(mended)
      and any marked: List<Line> {
        verbatim.is_marking_of(marked, mended)
          and verbatim_lines(repaired) == verbatim_lines(marked)
      }
  }
}

pub spec fn spares_kept_lines(paragraph: [Line], output: [Line]) -> Bool {
  any has_moved: List<Bool> { verdicts.accounts_for(has_moved, paragraph, output) }
}

// Whether true rows for the paragraph have been added, if rows are wanted.
spec fn is_reported(
  before: List<report.Row>?,
  after: List<report.Row>?,
  paragraph: [Line],
  output: [Line],
) -> Bool {
  earlier = before else return after is none
  after is some(rows)
    and rows.size >= earlier.size
    and rows[..earlier.size] == earlier
    and report.is_true_of(rows[earlier.size..], paragraph, output)
}

// Whether the paragraph has come out repaired. An answer that's set off by blank lines stays with
// its speaker, and so does a kept line.
pub spec fn is_ending(paragraph: [Line], output: [Line]) -> Bool {
  is_repair_of(output, paragraph)
    and spares_kept_lines(paragraph, output)
    and (not mending.has_one_speaker(paragraph) or speech(output) == speech(paragraph))
}

// Whether the line has just joined the paragraph, or is blank and has come out after its repair.
pub spec fn is_step(before: [Line], line: Line, after: [Line], output: [Line]) -> Bool {
  if not splitting.is_blank(line.text) { return after == before + [line] and output.is_empty() }
  after.is_empty() and output.last() == line and is_ending(before, output[..output.size - 1])
}

// Whether the lines have taken their steps, one after another.
pub spec fn are_steps(before: [Line], lines: [Line], after: [Line], output: [Line]) -> Bool {
  decreases lines.size

  last = lines.last() else return after == before and output.is_empty()
  any between: List<Line> {
    any ready in 0..=output.size {
      are_steps(before, lines[..lines.size - 1], between, output[..ready])
        and is_step(between, last, after, output[ready..])
    }
  }
}

// Whether the lines have taken their steps, and the paragraph that they left has ended.
pub spec fn are_last_steps(before: [Line], lines: [Line], output: [Line]) -> Bool {
  any last: List<Line> {
    any ready in 0..=output.size {
      are_steps(before, lines, last, output[..ready]) and is_ending(last, output[ready..])
    }
  }
}

pub fn Filter.new(
  width: Int,
  take rulings: Rulings = Rulings {},
  wants_rows: Bool = false,
  is_tight: Bool = false,
) -> Filter {
  Filter {
    width,
    is_tight,
    rulings,
    reader: reading.Reader.new(),
    finder: verbatim.Finder.new(),
    paragraph: [],
    line_count: 0,
    rows: if wants_rows { List<report.Row>() } else { none },
  }
}

// Takes the next line of input, without its LF, and returns the lines that are now ready to print.
pub fn Filter.add(edit self, raw: [u8]) -> List<Line> {
  claim any lines: List<Line> {
    reading.are_read_from(
      lines,
      (old @reader).held() + [raw.strip_suffix("\r") else raw],
      @reader.held(),
    )
      and are_steps(old @paragraph, lines, @paragraph, result)
      and all_words(result) + all_words(@paragraph) == all_words(old @paragraph + lines)
  }

  claim every line in result { rereading.reads_back(line) }

  lines = @count(@reader.add(raw.strip_suffix("\r") else raw))
  @add_lines(lines)
}

// Returns all the lines that are left. Call this at the end of the input.
pub fn Filter.finish(edit self) -> List<Line> {
  claim any lines: List<Line> {
    reading.are_read_from(lines, (old @reader).held(), [])
      and all_words(result) == all_words(old @paragraph + lines)
      and are_last_steps(old @paragraph, lines, result)
  }

  claim every line in result { rereading.reads_back(line) }

  lines = @count(@reader.finish())
  ready = @add_lines(lines)
  spec last = @paragraph
  spec count = ready.size
  output = ready + @finish_paragraph()
  prove is_ending(last, output[count..])
  output
}

// Numbers the lines that have just been read, and gives each its ruling.
fn Filter.count(edit self, take lines: List<Line>) -> List<Line> {
  claim @line_count == old @line_count + result.size and result.size == (old lines).size
  claim every at in 0..result.size {
    result[at].number == old @line_count + at + 1
      and result[at]
        == Line { ..(old lines)[at], number: result[at].number, ruling: result[at].ruling }
  }

  for edit line in lines {
    @line_count += 1
    line.number = @line_count
    line.ruling = @rulings.on(@line_count)
  }

  lines
}

fn Filter.add_lines(edit self, take lines: List<Line>) -> List<Line> {
  proved require every line in lines { rereading.reads_back(line) }
  claim all_words(result) + all_words(@paragraph) == all_words(old @paragraph + old lines)
  claim are_steps(old @paragraph, old lines, @paragraph, result)
  claim every ready in result { rereading.reads_back(ready) }

  var output = List<Line>()
  for at, line in take lines {
    invariant are_steps(old @paragraph, (old lines)[..at], @paragraph, output)

    spec before = @paragraph
    spec printed = output
    ready = @add_line(line)
    output.append(ready)
    proof one_more_step(
      old @paragraph,
      (old lines)[..at + 1],
      before,
      @paragraph,
      output,
      printed.size,
    )
  }

  output
}

fn Filter.add_line(edit self, take line: Line) -> List<Line> {
  proved require rereading.reads_back(line)
  claim all_words(result) + all_words(@paragraph) == all_words(old @paragraph + [old line])
  claim is_step(old @paragraph, old line, @paragraph, result)
  claim every ready in result { rereading.reads_back(ready) }

  // A blank line cuts the paragraph off from whatever comes next.
  claim if (old line).is_blank() { @paragraph.is_empty() }

  if line.is_blank() { return @finish_paragraph() + [line] }
  @paragraph.push(line)
  []
}

// Returns the repaired lines of the paragraph so far.
fn Filter.finish_paragraph(edit self) -> List<Line> {
  claim all_words(result) == all_words(old @paragraph) and @paragraph.is_empty()
  claim is_repair_of(result, old @paragraph)
  claim spares_kept_lines(old @paragraph, result)
  claim is_reported(old @rows, @rows, old @paragraph, result)
  claim every line in result { rereading.reads_back(line) }

  // An answer that's set off by blank lines stays with its speaker.
  claim if mending.has_one_speaker(old @paragraph) { speech(result) == speech(old @paragraph) }

  var lines = mend_and_report(replace(edit @paragraph, []), edit @rows)
  for at, is_verbatim in @finder.find(lines) { lines[at].is_verbatim = is_verbatim }

  var output = wrapping.rewrap(lines, @width, @is_tight)

  // Such a paragraph would keep a space, so it needs the room for one.
  if @is_tight and tightening.quotes_only_from(output) { output = wrapping.rewrap(lines, @width) }
  prove every line in output {
    if rereading.starts_plainly(line.text) { rereading.reads_back(line) }
  } by {
    rereading.plain_start_reads_back(line)
  }

  output
}

fn mend_and_report(take paragraph: List<Line>, edit rows: List<report.Row>?) -> List<Line> {
  claim spares_kept_lines(old paragraph, result)
  claim is_reported(old rows, rows, old paragraph, result)

  // Only a report needs a copy of the lines as they were read.
  edit wanted = rows else return mending.mend(paragraph).lines
  mended = mending.mend(paragraph)
  wanted.append(report.rows(paragraph, mended.verdicts))
  mended.lines
}

proof fn one_more_step(
  before: [Line],
  lines: [Line],
  between: List<Line>,
  after: [Line],
  output: [Line],
  ready: Int,
) {
  require lines.size > 0, 0 <= ready <= output.size
  require are_steps(before, lines[..lines.size - 1], between, output[..ready])
  require is_step(between, lines[lines.size - 1], after, output[ready..])
  claim are_steps(before, lines, after, output)
}
