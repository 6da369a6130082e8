test "lines are held only until the fence's end is known" {
  var reader = Reader.new()
  for raw in ["> ```", "", "Why?", "", "> ```"] { expect reader.add(raw).is_empty() }
  expect reader.add(each("", ">", "So.")).size == 6
  for raw in ["So.", "```", "a"] { expect reader.add(raw).size == 1 }
}
