// Gathers lines into paragraphs, and repairs each one as soon as it's complete.
import ./fences
import ./mending
import ./moves
import ./quotes { Line, all_words, speech, verbatim_lines }
import ./rereading
import ./spacing
import ./splitting
import ./verbatim
import ./wrapping

pub type Filter {
  width: Int,
  reader: fences.Reader,
  finder: verbatim.Finder,
  paragraph: List<Line>,
}
  claim rereading.is_paragraph(@paragraph)

// Whether every word has the speaker that a fair mending of the paragraph gives it, and the lists,
// code and signatures have come through just as that mending left them.
pub spec fn is_repair_of(repaired: [Line], paragraph: [Line]) -> Bool {
  any mended: List<Line> {
    moves.is_mending_of(mended, paragraph)
      and speech(repaired) == speech(mended)
      and any marked: List<Line> {
        verbatim.is_marking_of(marked, mended)
          and verbatim_lines(repaired) == verbatim_lines(marked)
      }
  }
}

// Whether the line is the raw one, apart from its quote marks and the kind of its spaces.
pub spec fn is_read_from(line: Line, raw: [u8]) -> Bool {
  any plain: List<u8> {
    spacing.is_respacing_of(plain, raw, raw.size) and quotes.is_parse_of(line, plain)
  }
}

// Whether the line has just joined the paragraph, or is blank and has come out after its repair.
pub spec fn is_step(before: [Line], line: Line, after: [Line], output: [Line]) -> Bool {
  if not splitting.is_blank(line.text) { return after == before + [line] and output.is_empty() }
  after.is_empty() and output.last() == line and is_repair_of(output[..output.size - 1], before)
}

pub fn Filter.new(width: Int) -> Filter {
  Filter { width, reader: fences.Reader.new(), finder: verbatim.Finder.new(), paragraph: [] }
}

// Takes the next line of input, without its LF, and returns the lines that are now ready to print.
pub fn Filter.add(edit self, raw: [u8]) -> List<Line> {
  claim any line: Line {
    is_read_from(line, raw.strip_suffix("\r") else raw)
      and is_step(old @paragraph, line, @paragraph, result)
      and all_words(result) + all_words(@paragraph) == all_words(old @paragraph + [line])
  }

  claim every line in result { rereading.reads_back(line) }

  // An answer that's set off by blank lines stays with its speaker.
  claim if mending.has_one_speaker(old @paragraph) and not result.is_empty() {
    speech(result[..result.size - 1]) == speech(old @paragraph)
  }

  line = @reader.read(raw.strip_suffix("\r") else raw)
  @add_line(line)
}

fn Filter.add_line(edit self, take line: Line) -> List<Line> {
  proved require rereading.reads_back(line)
  claim all_words(result) + all_words(@paragraph) == all_words(old @paragraph + [old line])
  claim is_step(old @paragraph, old line, @paragraph, result)
  claim every ready in result { rereading.reads_back(ready) }

  claim if mending.has_one_speaker(old @paragraph) and not result.is_empty() {
    speech(result[..result.size - 1]) == speech(old @paragraph)
  }

  // A blank line cuts the paragraph off from whatever comes next.
  claim if (old line).is_blank() { @paragraph.is_empty() }

  if line.is_blank() { return @finish_paragraph() + [line] }
  @paragraph.push(line)
  []
}

// Returns the repaired lines of the paragraph so far. Call this at the end of the input.
pub fn Filter.finish_paragraph(edit self) -> List<Line> {
  claim all_words(result) == all_words(old @paragraph) and @paragraph.is_empty()
  claim is_repair_of(result, old @paragraph)
  claim every line in result { rereading.reads_back(line) }

  // An answer that's set off by blank lines stays with its speaker.
  claim if mending.has_one_speaker(old @paragraph) { speech(result) == speech(old @paragraph) }

  var lines = mending.mend(replace(edit @paragraph, []))
  for at, is_kept in @finder.find(lines) { lines[at].is_verbatim = is_kept }

  wrapping.rewrap(lines, @width)
}
