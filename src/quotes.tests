fn unified(raw: Str) -> Text { render(parse(raw)).utf8_lossy() }

test "every style of quoting is written the same way" {
  expect unified(each(">a", "> a", " > a", "| a", ": a")) == "> a"
  expect unified(each(">>a", "> > a", ">  > a", "| > a", "> : a", "|> a", "| | a")) == ">> a"
  expect unified(each("> > ", ">>", "> |")) == ">>"
  expect parse(each("> |\t", "> :\r")).depth == 2
}

test "the margin is measured as it was written" {
  expect parse("> > a") == Line { depth: 2, margin: 4, text: "a".bytes }
  expect parse(">>a") == Line { depth: 2, margin: 2, text: "a".bytes }
  expect parse(" a") == Line { depth: 0, margin: 0, text: " a".bytes }
}

test "text that only resembles a quote is left alone" {
  text = each(":-) ok", "| a | b |", "|-- src", "|   `-- a", "  | x = 1", "    >>> x", "JD> hi")
  expect parse(text).depth == 0
  expect unified(text) == text
  expect unified("> > {text}") == ">> {text}"
}

test "indentation and trailing spaces survive" {
  expect unified("> >     return 0") == ">>     return 0"
  expect unified(">-- ") == "> -- "
}

table Cell | text: Str {
  empty    | "     "
  left     | " red "
  right    | "  12 "
  tight    | "green"
}

test "a table row is never a quote, whichever of its cells are empty" (
  first: Cell,
  rest: List<Cell>,
) {
  row = "|{first.text}|{rest.map(cell => "{cell.text}|").join("")}"
  expect unified(row) == row
  expect unified("> > {row}") == ">> {row}"
}

test "a branch of a tree is never a quote, however deep it is" (trunks: List<Bool>) {
  indentation = trunks.map(goes_on => if goes_on { "|   " } else { "    " }).join("")
  branch = "{indentation}{each("|--", "`--", "+--")} name"
  expect unified(branch) == branch
  expect unified("> > {branch}") == ">> {branch}"
}
