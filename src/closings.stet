// Finds the fences that go on below comments, which takes looking ahead to their closing lines.
//
// It takes all that could be a quote mark for one, whatever the lines above say. Printing a line
// changes none of that, so a reader of the output finds the same fences.
import ./fences
import ./lines { Line }
import ./quotes
import ./spacing

type Fence {
  at: Size,  // The position of its first line.
  depth: Size,
  marker: List<u8>,
}

pub type Scout {
  count: Size = 0,                     // How many lines it has read.
  unclosed: Map<Size, Fence> = Map(),  // By depth, the fences that may yet be closed.
  open: Size? = none,                  // The depth of the one that no comment has cut off.
  closed: Fence? = none,               // The one that the last line could have closed.
  follows_blank: Bool = false,
  lasting: Set<Size> = Set(),  // The positions of those that go on.
}

pub fn Scout.new() -> Scout { Scout {} }

// Whether it knows where each quoted fence so far ends. An unquoted one has no comments.
pub fn Scout.is_sure(self) -> Bool { @closed is none and @unclosed.size == Int(@unclosed.has(0)) }

pub fn Scout.read(edit self, raw: [u8]) {
  at = @count
  @count += 1

  // Most lines are far from any fence, and needn't be parsed.
  if @unclosed.is_empty()
      and @closed is none
      and not raw.contains("```")
      and not raw.contains("~~~") {
    return
  }

  // With its speaker's words straight below it, a closing line is as likely to have opened a fence.
  if @closed is some(fence) {
    below = parse(raw, fence.depth)
    if below.depth < fence.depth or below.is_blank() { @accept_close() } else { @closed = none }
  }

  line = parse(raw, @open else raw.size)
  if @open is some(depth) and line.depth < depth and (line.is_blank() or @follows_blank) {
    @open = none
  }

  @follows_blank = line.is_blank()
  text = line.text.trim()
  if @unclosed.get(line.depth) is some(fence) and fences.closes(text, fence.marker) {
    @closed = @unclosed.swap_remove(line.depth)
    if @open == line.depth {
      @open = none
      return
    }
  }

  // Below a comment, a closing line also opens a fence, until the next line shows which it does.
  if @open != line.depth and fences.opening_marker(text) is some(marker) {
    @unclosed[line.depth] = Fence { at, depth: line.depth, marker }
    @open = line.depth
  }
}

// Takes it that the last line closed its fence, if it could have. Any fence that has opened since
// that one was code, or a comment's. Call this at the end of the input too.
pub fn Scout.accept_close(edit self) {
  fence = @closed.take() else return
  @lasting.add(fence.at)
  @unclosed.retain((_, other) => other.at < fence.at)
  @open = none
}

// Says which of the last so many lines open a fence that goes on, and forgets the answers.
pub fn Scout.take_lasting(edit self, count: Size) -> List<Bool> {
  lasting = replace(edit @lasting, Set())
  first = @count - count
  List.filled_by(count, at => lasting.has(first + at))
}

fn parse(raw: [u8], max_depth: Int) -> Line {
  plain = spacing.with_plain_edges(raw)
  quotes.parse(plain, max_depth, known_margin: plain.size)
}
