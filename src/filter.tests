import ./helpers { render_all }

fn filtered(mail: Str) -> Text {
  var filter = Filter.new(72), output = List<Line>()
  for raw in mail.lines() { output.append(filter.add(raw)) }
  render_all(output + filter.finish_paragraph())
}

const unfinished = "> The committee met on Tuesday and agreed that the new bridge should be"

test "a short answer that's set off by blank lines stays with its speaker" {
  blank = each("", ">", ">>", "  ")
  mail = "{unfinished}\n{blank}\ngreen\n{blank}\n{unfinished}"
  expect filtered(mail) == mail
}

test "a paragraph is ready as soon as its blank line arrives" {
  var filter = Filter.new(72)
  expect filter.add("> a").is_empty()
  expect render_all(filter.add(">")) == "> a\n>"
  expect filter.finish_paragraph().is_empty()
}

test "a list gets its strays back, and keeps its own line breaks" {
  expect filtered("""
    > > - The committee met on Tuesday and agreed that the new bridge should
    > be
    > >   painted green
    > > - no date was set
    """)
    == """
      >> - The committee met on Tuesday and agreed that the new bridge should be
      >>   painted green
      >> - no date was set
      """
}

test "a stray doesn't end a signature" {
  expect filtered("> -- \n{unfinished}\npainted\n> green, as the motto says\n> and so it was")
    == "> -- \n{unfinished} painted\n> green, as the motto says\n> and so it was"
}

test "fenced code is not rewrapped" {
  mail = "> ```\n> {"word ".repeat(30)}\n> more\n>\n> >>> a  b\n> ```"
  expect filtered(mail) == mail
}
