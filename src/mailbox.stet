// A mailbox file writes `>From` for a line's first word `From`. That looks like a quote, and it is
// one if its paragraph has other quoted lines. So such a line is held back until that's known.
import ./lines { Line }
import ./parsing
import ./rereading
import ./spacing

pub type Reader {
  settled: parsing.Parser,  // It has read the lines that have been returned.
  scout: parsing.Parser?,   // It has read the held ones too, as their writer's own.
  pub readonly held: List<List<u8>>,
}
  claim @scout is not none or @held.is_empty()

// Whether the lines have been read from the first of the raw ones, in order, and the rest are held.
pub spec fn are_read_from(lines: [Line], raws: [List<u8>], held: [List<u8>]) -> Bool {
  lines.size <= raws.size
    and held == raws[lines.size..]
    and every at in 0..lines.size { parsing.is_read_from(lines[at], raws[at]) }
}

pub fn Reader.new() -> Reader {
  Reader { settled: parsing.Parser.new(), scout: none, held: [] }
}

// Takes the next line, without its ending, and returns the lines whose speakers are now known.
pub fn Reader.add(edit self, raw: [u8], is_lasting: Bool = false) -> List<Line> {
  claim are_read_from(result, old @held + [raw], @held)
  claim every line in result { rereading.reads_back(line) }

  if @scout is none and could_be_escaped(raw) { @scout = @settled }
  edit scout = @scout else return [@settled.read(raw, is_lasting: is_lasting)]
  line = scout.read(raw)
  if not line.is_blank() and line.depth == 0 {
    @held.push(raw)
    return []
  }

  is_quote = not line.is_blank()
  lines = @release(is_quote)
  lines + [@settled.read(raw, is_quote, is_lasting)]
}

pub fn is_escaped_from(raw: [u8]) -> Bool {
  rest = raw.strip_prefix(">From") else return false
  rest.starts_with(" ") or spacing.starts_with_unusual_space(rest)
}

// A zero-width space in front of the `>` is dropped before the line is parsed.
fn could_be_escaped(raw: [u8]) -> Bool {
  raw.starts_with(">From") or (spacing.starts_with_unusual_space(raw) and raw.contains(">From"))
}

// Returns the lines that are held. Call this at the end of the input.
pub fn Reader.release(edit self, is_quote: Bool = false) -> List<Line> {
  claim are_read_from(result, old @held, @held) and @held.is_empty()
  claim every line in result { rereading.reads_back(line) }

  var lines = List<Line>()
  for raw in @held { lines.push(@settled.read(raw, is_quote)) }
  @held.clear()
  @scout = none
  lines
}
