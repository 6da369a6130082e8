// Prints quoted lines with no space after their marks, except where the next reader would then give
// their words to another speaker. To find those, it reads all that it prints, as that reader will.
import ./fences
import ./quotes { Line }
import ./rereading

pub type Printer { reader: fences.Reader }

pub fn Printer.new() -> Printer { Printer { reader: fences.Reader.new() } }

// Takes the next paragraphs, whole, and returns their lines with no endings.
pub fn Printer.render(edit self, lines: [Line]) -> List<List<u8>> {
  proved require every line in lines { rereading.reads_back(line) }

  var output = List<List<u8>>(), has_quote = false
  for at, line in lines {
    if at == 0 or lines[at - 1].is_blank() { has_quote = @finds_quote(lines[at..]) }
    output.push(@render_line(line, has_quote))
  }

  output
}

fn Printer.render_line(edit self, line: Line, has_quote: Bool) -> List<u8> {
  proved require rereading.reads_back(line)

  loses_space = line.depth > 0
    and not line.is_blank()
    and @would_read(line.render_tight(), has_quote).depth == line.depth
  raw = if loses_space { line.render_tight() } else { line.render() }
  _ = @reader.read(raw, has_quote)
  raw
}

fn Printer.would_read(self, raw: [u8], has_quote: Bool) -> Line {
  var reader = @reader
  reader.read(raw, has_quote)
}

// Whether the first of these paragraphs, printed tight, would show that a `>From` in it is a quote.
fn Printer.finds_quote(self, lines: [Line]) -> Bool {
  var scout = @reader
  for line in lines {
    if line.is_blank() { break }
    if scout.read(line.render_tight()).depth > 0 { return true }
  }

  false
}

// Whether the paragraph has quoted lines, and each would pass for a mailbox's `>From` if tight.
pub fn quotes_only_from(paragraph: [Line]) -> Bool {
  paragraph.any(line => line.depth > 0)
    and paragraph.all(line => line.depth == 0 or fences.is_escaped_from(line.render_tight()))
}
