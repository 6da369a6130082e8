test "columns are counted as a terminal shows them" {
  expect columns("café") == 4
  expect columns("日本") == 4
  expect columns("a\tb") == 3
  expect columns([u8('a'), 0xe9]) == 2
}

test "a sentence may end inside quotation marks or brackets" {
  expect ends_sentence(each("Done.", "Really? ", "(He said \"no.\")", "“No!”"))
  expect not ends_sentence(each("", "\")", "and then,", "as follows:"))
  expect is_unfinished(each("and then", "first;", "f(a,"))
  expect not is_unfinished(each("Done.", "as follows:", "f(a);", "if (a) \{"))
}

test "the first letter says how a text opens" {
  expect opening(each("Yes", "\"Yes", " Éric")) == :capital
  expect opening(each("yes", "(yes", "été", "שלום")) == :lower_case
  expect opening(each("", "42", "- a", "https://example.com", "ann@example.com")) == :other
}

test "list markers are told from words and years" {
  expect is_list_marker(each("-", "•", "1.", "12)", "(b)", "iv.", "[3]"))
  expect not is_list_marker(each("", ".", "()", "2019.", "so.", "1", "--"))
}
