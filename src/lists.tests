import server/scenarios
import ./helpers { cut_off, filtered, parse_all }
import ./main { expect_output }
import ./quotes

test "a label needs a space and a word after it" {
  expect paragraph_style(each("Q1. a", "q12) a", "В١.\u{a0}a")) == :lettered_number
  expect paragraph_style(each("а) a", "α. a", "b) a", "١٢. a", "2019) a")) == :simple
  expect paragraph_style([u8(0xe0), ')', ' ', 0xe4]) == :simple
  expect paragraph_style(each("⓪ a", "⑳ a", "➊ a", "㊿\u{3000}a")) == :circled
  expect paragraph_style(each("", "Q1.", "Q1.a", "Q1 a", "QQ1. a", "1a. a", "да. a", "①a", "ⓐ a"))
    is none
}

test "lines in different styles make no list" {
  lines = ["Q1. a", "а) a", "① a"].map(raw => quotes.parse(raw))
  expect find_paragraph_items(lines) == [false, false, false]
}

test "a turn style counts only within a turn, and a paragraph style across the paragraph" {
  expect find_turn_items(parse_all("II. a\nIII. b\n> Why?\nIV. c")) == [true, true, false, false]
  expect find_paragraph_items(parse_all("Q1. a\n> Q2. b\nQ3. c")) == [true, false, true]
}

test "between the lines of a damaged quote, mending spares only a paragraph style" {
  (first, second, joint) = each(("Q1. Ann", "Q2. Bob", "\n"), ("II. Ann", "III. Bob", " "))
  expect filtered("{cut_off}\npainted\n{cut_off}\n{first}\n{cut_off}\n{second}", 999)
    .ends_with("be{joint}{second}")
}

test "a list gets its strays back, and keeps its own line breaks" {
  expect filtered("""
    > > - The committee met on Tuesday and agreed that the new bridge should
    > be
    > >   painted green
    > > - no date was set
    """)
    == """
      >> - The committee met on Tuesday and agreed that the new bridge should be
      >>   painted green
      >> - no date was set
      """
}

test "a list keeps its breaks with a marker that isn't a common one" {
  (first, second) = each(("-", "-"), ("◦ ", "◦ "), ("1.1 ", "1.2 "), ("II. ", "III. "))
  mail = "{first}Paint for the railings and the deck, in green or blue.\n{second}Wide brushes."
  expect filtered(mail) == mail
}

test "a list that's numbered Q1. keeps its breaks, and gets its strays back" {
  first = "> Q1. Should the new bridge be painted green before the river rises in"
  second = "> Q2. Who is going to pay for the paint?"
  expect filtered("{first}\nspring?\n{second}") == "{first} spring?\n{second}"
}

test "a list in another alphabet, or with circled numbers, keeps its breaks" {
  mail = each(
    "а) Нужно ли покрасить новый мост в зелёный цвет до весны или позже?\nб) Кто заплатит за краску?",
    "① Should the new bridge be painted green before the spring?\n② Who is going to pay for the paint?",
  )

  expect filtered(mail) == mail
}

test "one line that begins Q1. makes no list" {
  start = "The committee agreed that the new bridge should be painted green in"
  expect filtered("{start}\nQ1. Work begins once the river is low.")
    == "{start} Q1.\nWork begins once the river is low."
}

test "answers between its items break up a list in a turn style, and no other" with scenarios {
  own = "II. Paint the railings and the deck before the spring.\nIII. Strip the rails."
  roman = """
    > II. Should we paint the railings before the spring?
    Yes.
    > III. Who is going to pay for all of the paint?
    """
  lettered = roman.replace("III.", "Q2.").replace("II.", "Q1.")
  expect_output(
    "--width 40",
    "{own}\n\n{roman}\n\n{lettered}\n",
    """
      {own}

      > II. Should we paint the railings
      > before the spring?
      Yes.
      > III. Who is going to pay for all of
      > the paint?

      {lettered}
      """,
  )
}
