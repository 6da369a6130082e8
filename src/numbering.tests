import ./quotes

test "a label needs a space and a word after it" {
  expect style_of(each("Q1. a", "q12) a", "В١.\u{a0}a")) == :lettered_number
  expect style_of(each("а) a", "α. a", "b) a", "١٢. a", "2019) a")) == :simple
  expect style_of([u8(0xe0), ')', ' ', 0xe4]) == :simple
  expect style_of(each("⓪ a", "⑳ a", "➊ a", "㊿\u{3000}a")) == :circled
  expect style_of(each("", "Q1.", "Q1.a", "Q1 a", "QQ1. a", "1a. a", "да. a", "①a", "ⓐ a")) is none
}

test "lines in different styles make no list" {
  lines = ["Q1. a", "а) a", "① a"].map(raw => quotes.parse(raw))
  expect find_items(lines) == [false, false, false]
}
