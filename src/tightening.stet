// Prints quoted lines with no space after their marks, except where the next reader would then give
// their words to another speaker. To find those, it reads all that it prints, as that reader will.
import ./code
import ./fences
import ./quotes { Line }
import ./rereading
import ./splitting

pub type Printer { reader: fences.Reader }

// Whether the raw line is the usual one, or is a quoted line of words that has lost just its space.
pub spec fn is_printing_of(raw: [u8], line: Line) -> Bool {
  rereading.is_rendering_of(raw, line)
    or (line.depth > 0
      and not splitting.is_blank(line.text)
      and rereading.is_tight_rendering_of(raw, line))
}

pub fn Printer.new() -> Printer { Printer { reader: fences.Reader.new() } }

// Whether the lines have to be rendered together with the rest of the mail, since how a quoted
// patch is printed depends on its later lines.
pub fn must_wait(lines: [Line]) -> Bool { lines.any(line => line.depth > 0 and line.is_in_patch) }

// Takes the next paragraphs, whole, and returns their lines with no endings.
pub fn Printer.render(edit self, lines: [Line]) -> List<List<u8>> {
  proved require every line in lines { rereading.reads_back(line) }
  claim result.size == lines.size
  claim every at in 0..lines.size { is_printing_of(result[at], lines[at]) }

  upholds_patch = find_patch_upholders(lines)
  var output = List<List<u8>>(), has_quote = false
  for at, line in lines {
    if at == 0 or lines[at - 1].is_blank() { has_quote = @finds_quote(lines[at..]) }
    output.push(@render_line(line, has_quote, upholds_patch[at]))
  }

  output
}

fn Printer.render_line(edit self, line: Line, has_quote: Bool, upholds_patch: Bool) -> List<u8> {
  proved require rereading.reads_back(line)
  claim is_printing_of(result, line)

  if line.depth > 0 and not line.is_blank() {
    tight = line.render_tight()
    var trial = @reader
    read = trial.read(tight, has_quote)
    if read.depth == line.depth and (read.is_in_patch or not upholds_patch) {
      @reader = trial
      return tight
    }
  }

  spaced = line.render()
  _ = @reader.read(spaced, has_quote)
  spaced
}

// Whether the first of these paragraphs, printed tight, would show that a `>From` in it is a quote.
fn Printer.finds_quote(self, lines: [Line]) -> Bool {
  var scout = @reader
  for line in lines {
    // Once it has taken a `>From` for the end of a fence, the scout may see blank lines elsewhere.
    read = scout.read(line.render_tight())
    if line.is_blank() or read.is_blank() { break }
    if read.depth > 0 { return true }
  }

  false
}

// Says which lines have to carry on their patch, because a mark further down is text only as its
// context. A context line that has lost its space could pass for the prose that ends a patch.
fn find_patch_upholders(lines: [Line]) -> List<Bool> {
  claim result.size == lines.size

  var upholds = List.filled(lines.size, false), speakers = Set<Size>()
  for at, line in reverse lines {
    if line.is_blank() { continue }
    if not line.is_in_patch or begins_patch_anew(lines[at..]) {
      _ = speakers.swap_remove(line.depth)
    } else if line.has_own_mark and line.text.starts_with(" ") {
      speakers.add(line.depth)
    }

    upholds[at] = speakers.has(line.depth)
  }

  upholds
}

// Whether the first line begins a patch even for a reader that has seen none above it.
fn begins_patch_anew(lines: [Line]) -> Bool {
  [first, next, ..] = lines else return false
  code.begins_patch(first.text) and next.depth == first.depth and not next.is_blank()
}

// Whether the paragraph has quoted lines, and each would pass for a mailbox's `>From` if tight.
pub fn quotes_only_from(paragraph: [Line]) -> Bool {
  paragraph.any(line => line.depth > 0)
    and paragraph.all(line => line.depth == 0 or fences.is_escaped_from(line.render_tight()))
}
