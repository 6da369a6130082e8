// Measures text, and reads what its punctuation and capitals say about its sentences.
import unicode

// Returns the columns that the text takes up. A tab counts as one, and so does each byte of text
// that isn't UTF-8.
pub fn columns(text: [u8]) -> Size {
  decoded = text.utf8() else return text.size
  unicode.display_width(decoded) + text.count(byte => byte == '\t')
}

// Returns the first word, which is empty if the text is blank.
pub fn first(text: [u8]) -> [u8] {
  claim result == (text.word_list().first() else [])

  text.words().first() else text[..0]
}

// Returns the last word, which is empty if the text is blank.
pub fn last(text: [u8]) -> [u8] { text.words().last() else text[..0] }

pub fn has_several(text: [u8]) -> Bool {
  claim result == (text.word_list().size > 1)

  first(text).size < text.trim().size
}

const openers: List<Char> = "\"'([*_“‘«„¿¡".char_list()
const closers: List<Text> = ["\"", "'", ")", "]", "*", "_", "”", "’", "»"]
const full_stops: List<Text> = [".", "?", "!", "…", "。", "？", "！", "؟", "।"]

// Returns the text without the quotation marks and brackets that it ends with.
fn without_closers(text: [u8]) -> [u8] {
  var rest = text.trim_end()
  while closers.first_where(closer => rest.ends_with(closer)) is some(closer) {
    rest = rest[..rest.size - closer.size]
  }

  rest
}

pub fn ends_sentence(text: [u8]) -> Bool {
  bare = without_closers(text)
  full_stops.any(stop => bare.ends_with(stop))
}

// Whether the text stops in the middle of a sentence, or of a statement in code.
pub fn is_unfinished(text: [u8]) -> Bool {
  not ends_sentence(text)
    and not is_smiley(last(text))
    and not [":", ");", "\{", "}"].any(end => text.trim_end().ends_with(end))
}

// A smiley or an emoji often stands in for a full stop.
fn is_smiley(word: [u8]) -> Bool {
  if word is [':' | ';', mouth] | [':' | ';', '-', mouth] { return "()DPp/".has(mouth) }
  word.utf8() is some(text) and text.chars.any(character => is_emoji(character))
}

fn is_emoji(character: Char) -> Bool {
  character is '\u{2600}'..='\u{27bf}' | '\u{1f300}'..='\u{1faff}'
}

// How a text begins. A script that has no capitals counts as lower case, and a link as `other`.
pub type Opening = capital | lower_case | other

pub fn opening(text: [u8]) -> Opening {
  word = first(text)
  if is_link(word) { return :other }

  var at = 0
  while word.decode_char(at) is some((character, size)) {
    if unicode.is_upper(character) { return :capital }
    if unicode.is_letter(character) { return :lower_case }
    if not openers.has(character) { break }
    at += size
  }

  :other
}

pub fn is_link(word: [u8]) -> Bool { is_web_link(word) or word.has('@') }

pub fn is_web_link(word: [u8]) -> Bool {
  word.contains("://") or word.trim_chars(ascii_set("<(")).starts_with("www.")
}

// Whether the character is a symbol, or punctuation that doesn't open a quotation or a bracket.
pub fn is_symbol(character: Char) -> Bool {
  unicode.is_punctuation_or_symbol(character) and not openers.has(character)
}

// Whether the text has three words or more, and the first three have only letters and apostrophes.
pub fn begins_with_plain_words(text: [u8]) -> Bool {
  var count = 0, is_in_word = false, at = 0
  while at < text.size {
    // A byte that isn't UTF-8 is most likely a letter in another encoding.
    (character, size) = text.decode_char(at) else ('a', 1)
    if character.is_space() {
      if count == 3 { return true }
    } else if not is_part_of_word(character) {
      return false
    } else if not is_in_word {
      count += 1
    }

    is_in_word = not character.is_space()
    at += size
  }

  count == 3
}

// Accents, and the vowels of some scripts, are marks that follow a letter.
fn is_part_of_word(character: Char) -> Bool {
  unicode.is_letter(character)
    or character is '\'' | '’'
    or unicode.category(character) is :nonspacing_mark | :spacing_mark
}

// Whether the text has no letter or digit. Anything outside ASCII counts as a letter.
pub fn is_only_symbols(text: [u8]) -> Bool {
  text.all(byte => byte < 128 and not byte.is_letter() and not byte.is_digit())
}

// A single space doesn't count, since some mail programs leave one where they break a line.
pub fn is_indented(text: [u8]) -> Bool { ["  ", "\t", " \t"].any(start => text.starts_with(start)) }

pub fn is_fence(word: [u8]) -> Bool { word.starts_with("```") or word.starts_with("~~~") }

pub fn is_bullet(word: [u8]) -> Bool {
  ["-", "*", "+", "•", "·", "–"].any(bullet => word == bullet.bytes)
}

// Whether the word is a bullet, or a label such as `1.`, `2)`, `(b)`, `iv.` or `[3]`.
pub fn is_list_marker(word: [u8]) -> Bool {
  if is_bullet(word) { return true }
  if word.last() is not some('.' | ')' | ']') { return false }

  label = word[..word.size - 1].trim_chars(ascii_set("(["))
  is_number = label.all(byte => byte.is_digit())
  is_roman = label.all(byte => byte is 'i' | 'v' | 'x')
  (1 <= label.size <= 3 and (is_number or is_roman)) or (label.size == 1 and label[0].is_letter())
}
