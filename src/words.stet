// Measures text, and reads what its punctuation and capitals say about its sentences.
import unicode

// Returns the columns that the text takes up. A tab counts as one, and so does each byte of text
// that isn't UTF-8.
pub fn columns(text: [u8]) -> Size {
  decoded = text.utf8() else return text.size
  unicode.display_width(decoded) + text.count(byte => byte == '\t')
}

// Returns the first word, which is empty if the text is blank.
pub fn first(text: [u8]) -> [u8] { text.words().first() else text[..0] }

pub fn has_several(text: [u8]) -> Bool { first(text).size < text.trim().size }

const openers: List<Char> = "\"'([*_“‘«„¿¡".char_list()
const closers: List<Text> = ["\"", "'", ")", "]", "*", "_", "”", "’", "»"]
const full_stops: List<Text> = [".", "?", "!", "…", "。", "？", "！", "؟", "।"]

// Returns the text without the quotation marks and brackets that it ends with.
fn without_closers(text: [u8]) -> [u8] {
  var rest = text.trim_end()
  while closers.first_where(closer => rest.ends_with(closer)) is some(closer) {
    rest = rest[..rest.size - closer.size]
  }

  rest
}

pub fn ends_sentence(text: [u8]) -> Bool {
  bare = without_closers(text)
  full_stops.any(stop => bare.ends_with(stop))
}

// Whether the text stops in the middle of a sentence, or of a statement in code.
pub fn is_unfinished(text: [u8]) -> Bool {
  not ends_sentence(text) and not [":", ");", "\{", "}"].any(end => text.trim_end().ends_with(end))
}

// How a text begins. A script that has no capitals counts as lower case, and a link as `other`.
pub type Opening = capital | lower_case | other

pub fn opening(text: [u8]) -> Opening {
  word = first(text)
  if is_link(word) { return :other }

  var at = 0
  while word.decode_char(at) is some((character, size)) {
    if unicode.is_upper(character) { return :capital }
    if unicode.is_letter(character) { return :lower_case }
    if not openers.has(character) { break }
    at += size
  }

  :other
}

pub fn is_link(word: [u8]) -> Bool {
  word.contains("://") or word.starts_with("www.") or word.has('@')
}
