// A comment below a quoted fence's first line may be inside the fence, or the quote may have been
// trimmed there. So the lines from a quoted fence on are held back until its end is known.
import ./closings
import ./lines { Line }
import ./mailbox
import ./rereading

pub type Reader {
  settled: mailbox.Reader,
  scout: closings.Scout,
  waiting: List<List<u8>>,  // The lines that only the scout has read.
}

// The lines that have been added, and not yet returned.
pub spec fn Reader.held(self) -> [List<u8>] { @settled.held + @waiting }

pub fn Reader.new() -> Reader {
  Reader { settled: mailbox.Reader.new(), scout: closings.Scout.new(), waiting: [] }
}

// Takes the next line, without its ending, and returns the lines whose speakers are now known.
pub fn Reader.add(edit self, raw: [u8]) -> List<Line> {
  claim mailbox.are_read_from(result, (old self).held() + [raw], @held())
  claim every line in result { rereading.reads_back(line) }

  @scout.read(raw)
  if @scout.is_sure() and @waiting.is_empty() { return @settled.add(raw) }
  @waiting.push(raw)
  if @scout.is_sure() { @settle() } else { [] }
}

// Returns the lines that are held. Call this at the end of the input.
pub fn Reader.release(edit self) -> List<Line> {
  claim mailbox.are_read_from(result, (old self).held(), [])
  claim every line in result { rereading.reads_back(line) }

  @scout.accept_close()
  lines = @settle()
  lines + @settled.release()
}

// Reads the waiting lines, with the fences that the scout has found to go on.
fn Reader.settle(edit self) -> List<Line> {
  claim mailbox.are_read_from(result, (old self).held(), @settled.held) and @waiting.is_empty()
  claim every line in result { rereading.reads_back(line) }

  lasting = @scout.take_lasting(@waiting.size)
  var lines = List<Line>()
  for at, raw in @waiting { lines.append(@settled.add(raw, lasting[at])) }
  @waiting.clear()
  lines
}
