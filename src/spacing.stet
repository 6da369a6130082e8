// Mail that began as HTML has no-break spaces in its blank lines, its indentation and its quote
// marks. They're made plain as each line is read, so that the other modules needn't know of them.
import unicode

// Whether the character is a space, or is invisible, but isn't ASCII.
fn is_unusual_space(character: Char) -> Bool {
  Int(character) >= 128 and (character.is_space() or character is '\u{200b}' | '\u{feff}')
}

pub fn starts_with_unusual_space(text: [u8]) -> Bool {
  text.decode_char(0) is some((character, _)) and is_unusual_space(character)
}

pub fn ends_with_unusual_space(text: [u8]) -> Bool {
  // Each of them takes two bytes or three.
  [2, 3].any(size => {
    text.decode_char(text.size - size) is some((character, taken))
      and taken == size
      and is_unusual_space(character)
  })
}

// Whether the text is the first `count` bytes of the raw line, except that some unusual spaces have
// become plain ones of the same width.
pub spec fn is_respacing_of(text: [u8], raw: [u8], count: Int) -> Bool {
  require 0 <= count <= raw.size
  decreases count

  text == raw[..count]
    or (count > 0
      and text.last() == raw[count - 1]
      and is_respacing_of(text[..text.size - 1], raw, count - 1))
    or any start in 0..count {
      any cut in 0..=text.size {
        is_plain_form(text[cut..], raw, start, count) and is_respacing_of(text[..cut], raw, start)
      }
    }
}

// Whether this part of the raw line is one unusual space, and the text is as many plain ones.
spec fn is_plain_form(text: [u8], raw: [u8], from: Int, to: Int) -> Bool {
  raw.decode_char(from) is some((character, size))
    and from + size == to
    and is_unusual_space(character)
    and text.size == unicode.char_width(character)
    and every byte in text { byte == ' ' }
}

pub spec fn has_unusual_space_at(text: [u8], at: Int) -> Bool {
  text.decode_char(at) is some((character, _)) and is_unusual_space(character)
}

// Whether the text is the raw line as far as the unusual space at this position, and has a bar
// after that if the raw line has.
pub spec fn is_respaced_from(text: [u8], raw: [u8], from: Int) -> Bool {
  0 <= from <= min(text.size, raw.size)
    and has_unusual_space_at(raw, from)
    and (every at in 0..from { text[at] == raw[at] })
    and ((every at in from..raw.size { raw[at] != '|' })
      or any at in from..text.size { text[at] == '|' })
}

spec fn is_margin(byte: u8) -> Bool { byte.is_space() or byte is '>' | '|' | ':' }

// Whether the text is UTF-8, and has an unusual space among the marks and spaces that it begins
// with.
pub spec fn could_hide_mark(text: [u8]) -> Bool {
  text.utf8() is not none and any at in 0..text.size {
    has_unusual_space_at(text, at) and every before in 0..at { is_margin(text[before]) }
  }
}

// Returns the line with plain spaces before its first word and after its last. Those between its
// words are left, since they may be there to hold two words together.
pub fn with_plain_edges(raw: [u8]) -> List<u8> {
  claim is_respacing_of(result, raw, raw.size)
  claim not could_hide_mark(result)
  claim result == raw or raw.utf8() is not none
  claim result == raw or any from in 0..raw.size { is_respaced_from(result, raw, from) }

  // In another encoding, the same bytes could be letters.
  text = raw.utf8() else return raw
  (margin, rest) = unicode.split_prefix_where(text, each => is_gap(each) or each is '>' | '|' | ':')
  prove margin.size == raw.size
    or (raw.decode_char(margin.size) is some((next, _))
      and not is_gap(next)
      and next is not '>' | '|' | ':')
  (_, trailing) = unicode.split_suffix_where(rest, each => is_gap(each))
  if margin.is_ascii() and trailing.is_ascii() { return raw }

  var plain = List<u8>(), at = 0
  spec var first = -1                    // Where the first space was made plain.
  spec var word = -1, word_in_plain = 0  // Where the first word begins, once it's been reached.
  while at < raw.size {
    invariant 0 <= at <= raw.size and is_respacing_of(plain, raw, at)

    // Nothing has changed before the first space that was made plain, and no bar after it is lost.
    invariant if first < 0 {
      plain == raw[..at]
    } else {
      first < at
        and first <= plain.size
        and has_unusual_space_at(raw, first)
        and (every done in 0..first { plain[done] == raw[done] })
        and ((every done in first..at { raw[done] != '|' })
          or any done in first..plain.size { plain[done] == '|' })
    }

    // Only marks and plain spaces come before the first word, whose first character is copied.
    invariant if word < 0 {
      at <= margin.size
        and (at == raw.size or raw.decode_char(at) is not none)
        and every byte in plain { is_margin(byte) }
    } else {
      word < at
        and 0 <= word_in_plain < plain.size
        and raw.decode_char(word) is not none
        and not has_unusual_space_at(raw, word)
        and not is_margin(raw[word])
        and (every done in 0..word_in_plain { is_margin(plain[done]) })
        and min(plain.size - word_in_plain, utf8_width(raw[word]))
          == min(at - word, utf8_width(raw[word]))
        and every done in 0..min(at - word, utf8_width(raw[word])) {
          plain[word_in_plain + done] == raw[word + done]
        }
    }

    spec before = plain
    is_edge = at < margin.size or at >= raw.size - trailing.size
    if is_edge and raw.decode_char(at) is some((character, size)) and is_unusual_space(character) {
      spec first = if first < 0 { at } else { first }
      plain.grow_by(unicode.char_width(character), ' ')
      prove is_plain_form(plain[before.size..], raw, at, at + size)
      at += size
    } else {
      spec word_in_plain = if word < 0 { plain.size } else { word_in_plain }
      spec word = if word < 0 and not is_margin(raw[at]) { at } else { word }
      plain.push(raw[at])
      at += 1
    }
  }

  plain
}

fn is_gap(character: Char) -> Bool { character.is_space() or is_unusual_space(character) }

// What follows a line's marks hides none, if the whole line doesn't.
pub proof fn dropping_marks_hides_none(raw: [u8], margin: Int) {
  require 0 <= margin <= raw.size, not could_hide_mark(raw)
  require every at in 0..margin { raw[at] is '>' | '|' | ':' | ' ' }
  claim not could_hide_mark(raw[margin..])

  if raw[margin..].utf8() is not none {
    // The marks are ASCII, so the whole line is UTF-8 too.
    utf8_ascii(raw[..margin])

    // And an unusual space is the same one, wherever it's counted from.
    prove every at in 0..raw.size - margin {
      has_unusual_space_at(raw[margin..], at) == has_unusual_space_at(raw, margin + at)
    }
  }
}

// Two texts that hide no mark hide none once they're trimmed and joined by a space.
pub proof fn joining_hides_no_mark(joined: [u8], left: [u8], to: Int, right: [u8], from: Int) {
  require 0 <= to <= left.size, every at in to..left.size { left[at].is_space() }
  require 0 <= from <= right.size, every at in 0..from { right[at].is_space() }
  require joined == left[..to] + [' '] + right[from..]
  claim could_hide_mark(left) or could_hide_mark(right) or not could_hide_mark(joined)

  if joined.utf8() is not none {
    utf8_join(left[..to], left[to..])
    prove joined[to..][1..] == right[from..]
    utf8_join(right[..from], right[from..])
    prove every at in 0..to {
      if has_unusual_space_at(joined, at) { has_unusual_space_at(left, at) }
    }

    prove every at in to + 1..joined.size {
      has_unusual_space_at(joined, at) == has_unusual_space_at(right, at - to - 1 + from)
    }
  }
}
