// Finds the fences that go on below comments, which takes looking ahead to their closing lines.
//
// It takes all that could be a quote mark for one, whatever the lines above say. Printing a line
// changes none of that, so a reader of the output finds the same fences.
import ./fences
import ./lines { Line }
import ./quotes
import ./spacing

// A fence, and the position of its first line.
type Opening { at: Size, fence: fences.Fence }

pub type Lookahead {
  count: Size = 0,                       // How many lines it has read.
  unclosed: Map<Size, Opening> = Map(),  // By depth, the fences that may yet be closed.
  open: Size? = none,                    // The depth of the one that no comment has cut off.
  closed: Opening? = none,               // The one that the last line could have closed.
  follows_blank: Bool = false,
  lasting: Set<Size> = Set(),  // The positions of those that go on.
}

pub fn Lookahead.new() -> Lookahead { Lookahead {} }

// Whether it knows where each quoted fence so far ends. An unquoted one has no comments.
pub fn Lookahead.is_sure(self) -> Bool {
  has_quoted_fence = @unclosed.any((depth, _) => depth > 0)
  @closed is none and not has_quoted_fence
}

pub fn Lookahead.read(edit self, raw: [u8]) {
  at = @count
  @count += 1

  // Most lines are far from any fence, and needn't be parsed.
  if @unclosed.is_empty()
      and @closed is none
      and not raw.contains("```")
      and not raw.contains("~~~") {
    return
  }

  // With its speaker's words straight below it, a closing line is as likely to have opened a fence.
  if @closed is some(opening) {
    depth = opening.fence.depth
    below = parse(raw, depth)
    if below.depth < depth or below.is_blank() { @accept_close() } else { @closed = none }
  }

  line = parse(raw, @open else raw.size)
  if @open is some(depth) and fences.is_comment(line, depth, @follows_blank) { @open = none }

  @follows_blank = line.is_blank()
  if @unclosed.get(line.depth) is some(opening) and opening.fence.is_closed_by(line) {
    @closed = @unclosed.swap_remove(line.depth)
    if @open == line.depth {
      @open = none
      return
    }
  }

  // Below a comment, a closing line also opens a fence, until the next line shows which it does.
  if @open != line.depth and fences.opened_by(line) is some(fence) {
    @unclosed[line.depth] = Opening { at, fence }
    @open = line.depth
  }
}

// Takes it that the last line closed its fence, if it could have. Any fence that has opened since
// that one was code, or a comment's. Call this at the end of the input too.
pub fn Lookahead.accept_close(edit self) {
  opening = @closed.take() else return
  @lasting.add(opening.at)
  @unclosed.retain((_, other) => other.at < opening.at)
  @open = none
}

// Says which of the last so many lines open a fence that goes on, and forgets the answers.
pub fn Lookahead.take_lasting(edit self, count: Size) -> List<Bool> {
  lasting = replace(edit @lasting, Set())
  first = @count - count
  List.filled_by(count, at => lasting.has(first + at))
}

fn parse(raw: [u8], max_depth: Int) -> Line {
  plain = spacing.with_plain_edges(raw)
  quotes.parse(plain, max_depth, known_margin: plain.size)
}
