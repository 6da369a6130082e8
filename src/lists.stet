// Finds list items. One line with a common marker, such as `-` or `1.`, is enough. Any other marker
// takes two of a speaker's lines in the same style, since prose can begin with `—` or `Q1.` too.
//
// Those styles are of two kinds. Rewrapping treats them alike, but they differ in two ways:
// - A turn style, such as `—`, `1.2` or `II.`, counts only within a turn, which is a speaker's
//   lines with nobody else's between. Mending hears of it only from `verbatim.looks_verbatim`,
//   which asks about a turn's first two lines.
// - A paragraph style, such as `Q1.`, `а)` or `①`, counts across the paragraph. Mending asks for
//   these items itself, so it spares even one that's alone between two lines of a quote.
import unicode
import ./lines { Line }
import ./verbatim
import ./words

type TurnStyle =
  | number  // `1.2`, `3:` or `4 -`
  | roman   // `II.`
  | symbol(Char)

type ParagraphStyle =
  | lettered_number  // `Q1.`
  | simple           // `а)` or `١.`
  | circled          // `①`

pub fn has_common_marker(text: [u8]) -> Bool {
  words.is_list_marker(words.first(text)) and words.has_several(text)
}

// Says which of a paragraph's lines are items in a turn style.
pub inline fn find_turn_items(paragraph: [Line]) -> List<Bool> {
  turns = paragraph.chunks_by(line => line.depth)
  turns.flat_map(turn => find_repeated(turn, text => turn_style(text)))
}

// Says which of a paragraph's lines are items in a paragraph style.
pub fn find_paragraph_items(paragraph: [Line]) -> List<Bool> {
  claim result.size == paragraph.size

  find_repeated(paragraph, text => paragraph_style(text.trim()))
}

// Says which of the lines have the same style as another of their speaker's.
fn find_repeated<Style: Key + Copy>(lines: [Line], style_of: fn([u8]) -> Style?) -> List<Bool> {
  if lines.size < 2 { return List.filled(lines.size, false) }

  keys = lines.map(line => style_of(line.text).map(style => (line.depth, style)))
  var counts = Map<(Size, Style), Int>()
  for key in keys {
    if key is some(list) { counts.increment(list) }
  }

  keys.map(key => key is some(list) and counts[list] > 1)
}

// Code often begins with a symbol, so a line that's verbatim anyway makes no list.
fn turn_style(text: [u8]) -> TurnStyle? {
  style = try marker_style(text)
  if verbatim.is_verbatim_alone(text) { none } else { style }
}

fn marker_style(text: [u8]) -> TurnStyle? {
  word = words.first(text)
  label = word.trim_start_chars("(")
  if label.first() is some('0'..='9') {
    has_dash = text.words().get(1) is some(second) and words.is_bullet(second)
    return if has_dash or label.any(byte => ".):/-".has(byte)) { :number } else { none }
  }

  numeral = label.skip(0, ascii_set("IVX"))
  if numeral > 0 and label[numeral..] is ['.' | ')'] { return :roman }

  (first, _) = try word.decode_char(0)
  match first {
    '+' | '-' => :symbol('-')  // The lines of a patch are one list.
    '*' | '[' => :symbol(first)
    else => if words.is_symbol(first) { :symbol(first) } else { none }
  }
}

fn paragraph_style(text: [u8]) -> ParagraphStyle? {
  if text.is_empty() { return none }

  // A byte that isn't UTF-8 is most likely a letter in another encoding.
  (first, size) = text.decode_char(0) else ('a', 1)
  if is_circled_number(first) {
    return if is_space_at(text, size) { :circled } else { none }
  }

  if not unicode.is_letter(first) and not unicode.is_digit(first) { return none }

  var end = size
  while text.decode_char(end) is some((next, taken)) and unicode.is_digit(next) { end += taken }

  if text.get(end) is not some('.' | ')') or not is_space_at(text, end + 1) { return none }
  if unicode.is_letter(first) and end > size { :lettered_number } else { :simple }
}

fn is_space_at(text: [u8], at: Int) -> Bool {
  text.decode_char(at) is some((character, _)) and character.is_space()
}

fn is_circled_number(character: Char) -> Bool {
  character is '①'..='⑳' | '⓪'..='⓿' | '❶'..='➓' | '㉈'..='㉏' | '㉑'..='㉟' | '㊀'..='㊉'
    | '㊱'..='㊿' | '🄋' | '🄌'
}
