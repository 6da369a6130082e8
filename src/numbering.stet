// Finds lists that are numbered `Q1.`, or in any script. One such line shows nothing, since a
// sentence can end with `Q1.` too.
import unicode
import ./lines { Line }

type Style =
  | lettered_number  // `Q1.`
  | simple           // `а)` or `١.`
  | circled          // `①`

// Says which of a paragraph's lines are numbered in the same style as another of their speaker's.
pub fn find_items(paragraph: [Line]) -> List<Bool> {
  claim result.size == paragraph.size

  lists = paragraph.map(line => style_of(line.text.trim()).map(style => (line.depth, style)))
  var counts = Map<(Size, Style), Int>()
  for list in lists {
    if list is some(key) { counts.increment(key) }
  }

  lists.map(list => list is some(key) and counts[key] > 1)
}

fn style_of(text: [u8]) -> Style? {
  if text.is_empty() { return none }

  // A byte that isn't UTF-8 is most likely a letter in another encoding.
  (first, size) = text.decode_char(0) else ('a', 1)
  if is_circled_number(first) {
    return if is_space_at(text, size) { :circled } else { none }
  }

  if not unicode.is_letter(first) and not unicode.is_digit(first) { return none }

  var end = size
  while text.decode_char(end) is some((next, taken)) and unicode.is_digit(next) { end += taken }

  if text.get(end) is not some('.' | ')') or not is_space_at(text, end + 1) { return none }
  if unicode.is_letter(first) and end > size { :lettered_number } else { :simple }
}

fn is_space_at(text: [u8], at: Int) -> Bool {
  text.decode_char(at) is some((character, _)) and character.is_space()
}

fn is_circled_number(character: Char) -> Bool {
  character is '①'..='⑳' | '⓪'..='⓿' | '❶'..='➓' | '㉈'..='㉏' | '㉑'..='㉟' | '㊀'..='㊉'
    | '㊱'..='㊿' | '🄋' | '🄌'
}
