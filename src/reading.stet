// Turns the mail's raw lines into Lines. The parser goes by the lines above, but two questions take
// the lines below to answer. So on its way to the parser, a line may wait for each in turn:
//
// 1. Does a quoted fence go on below comments, or was the quote trimmed? Lines wait from the fence
//    on, until `closings.Lookahead` knows.
// 2. Is a `>From` a quote, or a mailbox's escape? Lines wait from the `>From` on, until a line is
//    quoted in some other way or the paragraph ends.
import ./closings
import ./lines { Line }
import ./mailbox
import ./parsing { Parser }
import ./rereading

pub type Reader {
  lookahead: closings.Lookahead,  // It has read every line that's been added.
  awaiting_close: List<List<u8>>,
  trial: Parser?,  // A copy of the parser that has read ahead, taking each `>From` for a word.
  awaiting_quote: List<List<u8>>,
  parser: Parser,  // It has read just the lines that have been returned.
}
  claim @trial is not none or @awaiting_quote.is_empty()

// The lines that have been added, and not yet returned.
pub spec fn Reader.held(self) -> [List<u8>] { @awaiting_quote + @awaiting_close }

// Whether the lines have been read from the first of the raw ones, in order, and the rest are held.
pub spec fn are_read_from(lines: [Line], raws: [List<u8>], held: [List<u8>]) -> Bool {
  lines.size <= raws.size
    and held == raws[lines.size..]
    and every at in 0..lines.size { parsing.is_read_from(lines[at], raws[at]) }
}

pub fn Reader.new() -> Reader {
  Reader {
    lookahead: closings.Lookahead.new(),
    awaiting_close: [],
    trial: none,
    awaiting_quote: [],
    parser: Parser.new(),
  }
}

// Takes the next line, without its ending, and returns the lines whose speakers are now known.
pub fn Reader.add(edit self, raw: [u8]) -> List<Line> {
  claim are_read_from(result, (old self).held() + [raw], @held())
  claim every line in result { rereading.reads_back(line) }

  @lookahead.read(raw)
  if @lookahead.is_sure() and @awaiting_close.is_empty() { return @pass_on(raw, is_lasting: false) }
  @awaiting_close.push(raw)
  if @lookahead.is_sure() { @settle_fences() } else { [] }
}

// Returns the lines that are held. Call this at the end of the input.
pub fn Reader.finish(edit self) -> List<Line> {
  claim are_read_from(result, (old self).held(), [])
  claim every line in result { rereading.reads_back(line) }

  @lookahead.accept_close()
  lines = @settle_fences()
  lines + @settle_from(is_quote: false)
}

// Ends the first wait, and passes each line on with what the lookahead has found.
fn Reader.settle_fences(edit self) -> List<Line> {
  claim are_read_from(result, (old self).held(), @awaiting_quote) and @awaiting_close.is_empty()
  claim every line in result { rereading.reads_back(line) }

  raws = replace(edit @awaiting_close, [])
  is_lasting = @lookahead.take_lasting(raws.size)
  var lines = List<Line>()
  for at, raw in raws { lines.append(@pass_on(raw, is_lasting[at])) }
  lines
}

// Parses a line that's past the first wait, unless it has to wait for the second answer.
fn Reader.pass_on(edit self, raw: [u8], is_lasting: Bool) -> List<Line> {
  claim are_read_from(result, old @awaiting_quote + [raw], @awaiting_quote)
  claim every line in result { rereading.reads_back(line) }

  if @trial is none and mailbox.could_be_escaped(raw) { @trial = @parser }
  edit trial = @trial else return [@parser.read(raw, is_lasting: is_lasting)]
  line = trial.read(raw)
  if not line.is_blank() and line.depth == 0 {
    @awaiting_quote.push(raw)
    return []
  }

  is_quote = not line.is_blank()
  lines = @settle_from(is_quote)
  lines + [@parser.read(raw, is_quote, is_lasting)]
}

// Ends the second wait, and parses its lines.
fn Reader.settle_from(edit self, is_quote: Bool) -> List<Line> {
  claim are_read_from(result, old @awaiting_quote, @awaiting_quote) and @awaiting_quote.is_empty()
  claim every line in result { rereading.reads_back(line) }

  var lines = List<Line>()
  for raw in @awaiting_quote { lines.push(@parser.read(raw, is_quote)) }
  @awaiting_quote.clear()
  @trial = none
  lines
}
