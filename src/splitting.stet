// Lemmas about how text splits into words.

pub spec fn is_blank(text: [u8]) -> Bool {
  every byte in text { byte.is_space() }
}

pub spec fn is_word(text: [u8]) -> Bool {
  text.size > 0 and every byte in text { not byte.is_space() }
}

pub spec fn trimmed_start(text: [u8]) -> [u8] {
  if text.size > 0 and text[0].is_space() { trimmed_start(text[1..]) } else { text }
}

pub spec fn trimmed_end(text: [u8]) -> [u8] {
  last = text.size - 1
  if last >= 0 and text[last].is_space() { trimmed_end(text[..last]) } else { text }
}

pub proof fn start_is_trimmed(text: [u8], from: Int) {
  require 0 <= from <= text.size, is_blank(text[..from])
  require from == text.size or not text[from].is_space()
  claim trimmed_start(text) == text[from..]

  if from > 0 { start_is_trimmed(text[1..], from - 1) }
}

pub proof fn end_is_trimmed(text: [u8], to: Int) {
  require 0 <= to <= text.size, is_blank(text[to..]), to == 0 or not text[to - 1].is_space()
  claim trimmed_end(text) == text[..to]

  if to < text.size { end_is_trimmed(text[..text.size - 1], to) }
}

pub proof fn word_is_one_word(text: [u8]) {
  require is_word(text)
  claim text.word_list() == [text]
}

// Cutting a text next to white space leaves its words as they are.
proof fn cut_keeps_words(text: [u8], at: Int) {
  require 0 <= at <= text.size
  require at == 0 or at == text.size or text[at - 1].is_space() or text[at].is_space()
  decreases text.size
  claim text.word_list() == text[..at].word_list() + text[at..].word_list()

  start = text.word_start(0)

  // By induction: take off the first word, if it comes before the cut.
  if start < at {
    end = text.word_end(start + 1)
    cut_keeps_words(text[end..], at - end)
  }
}

// Dropping white space from both ends of a text leaves its words as they are.
pub proof fn trimming_keeps_words(text: [u8], from: Int, to: Int) {
  require 0 <= from <= to <= text.size, is_blank(text[..from]), is_blank(text[to..])
  claim text[from..to].word_list() == text.word_list()

  cut_keeps_words(text, to)
}
