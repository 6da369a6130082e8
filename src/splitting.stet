// Lemmas about how text splits into words.

pub spec fn is_blank(text: [u8]) -> Bool {
  every byte in text { byte.is_space() }
}

pub spec fn is_word(text: [u8]) -> Bool {
  text.size > 0 and every byte in text { not byte.is_space() }
}

pub proof fn blank_has_no_words(text: [u8]) {
  require is_blank(text)
  claim text.word_list() == []
}

pub proof fn word_is_one_word(text: [u8]) {
  require is_word(text)
  claim text.word_list() == [text]
  prove text.word_start(0) == 0
  prove text.word_end(1) == text.size
  prove text[text.size..].word_list() == []
}

// Cutting a text next to white space leaves its words as they are.
pub proof fn cut_keeps_words(text: [u8], at: Int) {
  require 0 <= at <= text.size
  require at == 0 or at == text.size or text[at - 1].is_space() or text[at].is_space()
  decreases text.size
  claim text.word_list() == text[..at].word_list() + text[at..].word_list()

  left = text[..at]
  right = text[at..]
  start = text.word_start(0)
  if start >= at {
    blank_has_no_words(left)
    prove right.word_start(0) == start - at
    if start < text.size {
      end = text.word_end(start + 1)
      prove right.word_end(start - at + 1) == end - at
      prove right[start - at..end - at] == text[start..end]
      prove right[end - at..] == text[end..]
    }
  } else {
    end = text.word_end(start + 1)
    prove end <= at
    prove left.word_start(0) == start
    prove left.word_end(start + 1) == end
    cut_keeps_words(text[end..], at - end)
    prove text[end..][..at - end] == left[end..]
    prove text[end..][at - end..] == right
    prove left[start..end] == text[start..end]
    prove left.word_list() == [text[start..end]] + left[end..].word_list()
  }
}

pub proof fn space_separates_words(left: [u8], right: [u8]) {
  claim (left + [' '] + right).word_list() == left.word_list() + right.word_list()

  text = left + [' '] + right
  rest = text[left.size..]
  cut_keeps_words(text, left.size)
  cut_keeps_words(rest, 1)
  blank_has_no_words(rest[..1])
  prove text[..left.size] == left
  prove rest[1..] == right
}

// Dropping white space from both ends of a text leaves its words as they are.
pub proof fn trimming_keeps_words(text: [u8], from: Int, to: Int) {
  require 0 <= from <= to <= text.size, is_blank(text[..from]), is_blank(text[to..])
  claim text[from..to].word_list() == text.word_list()

  prove to == text.size or text[to..][0].is_space()
  prove from == 0 or text[..from][from - 1].is_space()

  cut_keeps_words(text, to)
  cut_keeps_words(text[..to], from)
  blank_has_no_words(text[to..])
  blank_has_no_words(text[..to][..from])
  prove text[..to][from..] == text[from..to]
}
