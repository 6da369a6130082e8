// Lemmas about how text splits into words.

pub spec fn is_blank(text: [u8]) -> Bool {
  every byte in text { byte.is_space() }
}

pub spec fn is_word(text: [u8]) -> Bool {
  text.size > 0 and every byte in text { not byte.is_space() }
}

pub proof fn word_is_one_word(text: [u8]) {
  require is_word(text)
  claim text.word_list() == [text]
}

// Cutting a text next to white space leaves its words as they are.
proof fn cut_keeps_words(text: [u8], at: Int) {
  require 0 <= at <= text.size
  require at == 0 or at == text.size or text[at - 1].is_space() or text[at].is_space()
  decreases text.size
  claim text.word_list() == text[..at].word_list() + text[at..].word_list()

  start = text.word_start(0)

  // By induction: take off the first word, if it comes before the cut.
  if start < at {
    end = text.word_end(start + 1)
    cut_keeps_words(text[end..], at - end)
  }
}

// Dropping white space from both ends of a text leaves its words as they are.
pub proof fn trimming_keeps_words(text: [u8], from: Int, to: Int) {
  require 0 <= from <= to <= text.size, is_blank(text[..from]), is_blank(text[to..])
  claim text[from..to].word_list() == text.word_list()

  cut_keeps_words(text, to)
}
