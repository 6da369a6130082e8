// Prints quoted lines with no space after their marks, except where the next reader would then lose
// their indentation or give their words to another speaker. To find the latter, it reads all that
// it prints, as that reader will.
import ./lines { Line }
import ./mailbox
import ./parsing
import ./quotes
import ./rereading
import ./splitting

pub type Printer { parser: parsing.Parser }

// Whether the raw line is the usual one, or is a quoted line of words that has lost just its space.
// One whose text begins with a space never has.
pub spec fn is_printing_of(raw: [u8], line: Line) -> Bool {
  rereading.is_rendering_of(raw, line)
    or (line.depth > 0
      and not splitting.is_blank(line.text)
      and line.text.first() != ' '
      and rereading.is_tight_rendering_of(raw, line))
}

pub fn Printer.new() -> Printer { Printer { parser: parsing.Parser.new() } }

// Takes the next paragraphs, whole, and returns their lines with no endings.
pub fn Printer.render(edit self, lines: [Line]) -> List<List<u8>> {
  proved require every line in lines { rereading.reads_back(line) }
  claim result.size == lines.size
  claim every at in 0..lines.size { is_printing_of(result[at], lines[at]) }

  var output = List<List<u8>>(), has_quote = false
  for at, line in lines {
    if at == 0 or lines[at - 1].is_blank() { has_quote = @finds_quote(lines[at..]) }
    output.push(@render_line(line, has_quote))
  }

  output
}

fn Printer.render_line(edit self, line: Line, has_quote: Bool) -> List<u8> {
  proved require rereading.reads_back(line)
  claim is_printing_of(result, line)

  if may_be_tight(line) {
    tight = quotes.render_tight(line)
    var trial = @parser
    if trial.read(tight, has_quote, line.is_lasting).depth == line.depth {
      @parser = trial
      return tight
    }
  }

  spaced = quotes.render(line)
  _ = @parser.read(spaced, has_quote, line.is_lasting)
  spaced
}

// A reader takes the first space after the marks for theirs, so indentation needs one in front.
fn may_be_tight(line: Line) -> Bool {
  line.depth > 0 and not line.is_blank() and not line.text.starts_with(" ")
}

// Whether the first of these paragraphs, printed tight, would show that a `>From` in it is a quote.
fn Printer.finds_quote(self, lines: [Line]) -> Bool {
  proved require every line in lines { rereading.reads_back(line) }

  var trial = @parser
  for line in lines {
    raw = if may_be_tight(line) { quotes.render_tight(line) } else { quotes.render(line) }

    // Once it has taken a `>From` for the end of a fence, the trial may see blank lines elsewhere.
    read = trial.read(raw)
    if line.is_blank() or read.is_blank() { break }
    if read.depth > 0 { return true }
  }

  false
}

// Whether the paragraph has quoted lines, and each would pass for a mailbox's `>From` if tight.
pub fn quotes_only_from(paragraph: [Line]) -> Bool {
  paragraph.any(line => line.depth > 0) and paragraph.all(line => {
    line.depth == 0 or (may_be_tight(line) and mailbox.is_escaped_from(quotes.render_tight(line)))
  })
}
