import ./helpers { cut_off, filtered, parse_all }
import ./quotes

test "a label needs a space and a word after it" {
  expect paragraph_style(each("Q1. a", "q12) a", "В١.\u{a0}a")) == :lettered_number
  expect paragraph_style(each("а) a", "α. a", "b) a", "١٢. a", "2019) a")) == :simple
  expect paragraph_style([u8(0xe0), ')', ' ', 0xe4]) == :simple
  expect paragraph_style(each("⓪ a", "⑳ a", "➊ a", "㊿\u{3000}a")) == :circled
  expect paragraph_style(each("", "Q1.", "Q1.a", "Q1 a", "QQ1. a", "1a. a", "да. a", "①a", "ⓐ a"))
    is none
}

test "lines in different styles make no list" {
  lines = ["Q1. a", "а) a", "① a"].map(raw => quotes.parse(raw))
  expect find_paragraph_items(lines) == [false, false, false]
}

test "a turn style counts only within a turn, and a paragraph style across the paragraph" {
  expect find_turn_items(parse_all("II. a\nIII. b\n> Why?\nIV. c")) == [true, true, false, false]
  expect find_paragraph_items(parse_all("Q1. a\n> Q2. b\nQ3. c")) == [true, false, true]
}

test "between the lines of a damaged quote, mending spares only a paragraph style" {
  (first, second, joint) = each(("Q1. Ann", "Q2. Bob", "\n"), ("II. Ann", "III. Bob", " "))
  expect filtered("{cut_off}\npainted\n{cut_off}\n{first}\n{cut_off}\n{second}", 999)
    .ends_with("be{joint}{second}")
}
