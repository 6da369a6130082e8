// Follows fenced code while lines are parsed, since a `>` inside a fence isn't a quote mark.
import ./quotes { Line }
import ./rereading

type Fence { depth: Size, marker: List<u8> }

pub type Reader { open: Fence?, follows_blank: Bool }

pub fn Reader.new() -> Reader { Reader { open: none, follows_blank: false } }

// Parses the next line, and marks it as fenced if it's a fence or is inside one.
pub fn Reader.parse(edit self, raw: [u8]) -> Line {
  claim quotes.is_parse_of(result, raw)
  claim rereading.reads_back(result)
  claim if result.is_fenced { old @open is not none or @open is not none }

  var line = quotes.parse(raw, max_depth: @open?.depth else raw.size)

  // A quote may be trimmed before its closing fence. A shallower line that touches the code isn't
  // enough to show that, since it could be a stray.
  if @open is some(fence) and line.depth < fence.depth and (line.is_blank() or @follows_blank) {
    @open = none
  }

  @follows_blank = line.is_blank()
  if @open is some(fence) {
    line.is_fenced = line.depth == fence.depth
    if line.is_fenced and closes(line.text.trim(), fence.marker) { @open = none }
  } else if opening_marker(line.text.trim()) is some(marker) {
    line.is_fenced = true
    @open = Fence { depth: line.depth, marker }
  }

  line
}

fn opening_marker(text: [u8]) -> [u8]? {
  backticks = text.skip(0, "`")
  if backticks >= 3 and not text[backticks..].has('`') { return text[..backticks] }

  // A longer row of tildes is more likely to be an underline or an ornament.
  if text.starts_with("~~~") and not text[3..].has('~') { text[..3] } else { none }
}

fn closes(text: [u8], marker: [u8]) -> Bool {
  text.starts_with(marker) and text.all(byte => byte == marker[0])
}
