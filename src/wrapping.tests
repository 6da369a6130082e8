import server/scenarios
import ./helpers { parse_all, render_all }
import ./main { expect_output }

fn wrapped(paragraph: Str, width: Int) -> Text { render_all(rewrap(parse_all(paragraph), width)) }

test "lines are filled up to the width exactly" {
  expect wrapped("> one two three four", 9) == "> one two\n> three\n> four"
  expect wrapped("日本 日本 日本", 9) == "日本 日本\n日本"
}

test "a word that's too wide gets a line of its own" {
  expect wrapped("a https://example.com b", 9) == "a\nhttps://example.com\nb"
}

test "fragments that still have their quote marks are rewrapped" {
  expect wrapped(
    """
      > The committee met on Tuesday and agreed that the new bridge should be
      > painted
      > Oxford blue, although several members would have preferred it to be
      > left as
      > it is.
      """,
    60,
  ) == """
    > The committee met on Tuesday and agreed that the new
    > bridge should be painted Oxford blue, although several
    > members would have preferred it to be left as it is.
    """
}

test "speakers are never merged" {
  mail = ">> one two three four\n> five six seven eight\nnine"
  expect wrapped(mail, 72) == mail
}

test "breaks that the author made stay" {
  mail = each("Hi Ann,\nthanks for this.", "milk\neggs\nbread", "It works.\nIt is slow.")
  expect wrapped(mail, 72) == mail

  sentence = "{"word ".repeat(25)}end."
  expect wrapped("{sentence}\n{sentence}", 999) == "{sentence}\n{sentence}"
}

test "a word that would change a line's meaning never starts one" {
  word = each(">", ">=", "|", ":", "--", "-", "2.", "```")
  expect wrapped("so then {word} x", 8)
    == "so\nthen {word}{if word.size > 1 { "\n" } else { " " }}x"
}

test "a line whose marks fill the width is left whole" {
  expect wrapped(">>>> one two", 5) == ">>>> one two"
}

fn wrapped_tight(paragraph: Str, width: Int) -> Text {
  lines = rewrap(parse_all(paragraph), width, is_tight: true)
  lines.map(line => quotes.render_tight(line).utf8_lossy()).join("\n")
}

test "a tight quote has one more column, and an unquoted line has none" {
  expect wrapped_tight("> one two three four", 8) == ">one two\n>three\n>four"
  expect wrapped_tight("> one two three four", 7) == ">one\n>two\n>three\n>four"
  expect wrapped_tight("one two three four", 9) == "one two\nthree\nfour"
}

test "a tight line is left whole only if its marks leave no column" {
  expect wrapped_tight(">>>> one two", 5) == ">>>>one\n>>>>two"
  expect wrapped_tight(">>>> one two", 4) == ">>>>one two"
}

test "a narrow width counts columns, and neither splits a link nor starts a line with >"
    with scenarios {
  expect_output(
    "--width 12",
    "> 日本 日本 日本\n\n> so it is x > y here\n\n> see https://example.com now.\n",
    "> 日本 日本\n> 日本\n\n> so it is\n> x > y here\n\n> see\n> https://example.com\n> now.",
  )
}
