import ./helpers { parse_all, render_all }

fn mended(paragraph: Str) -> Text { render_all(mend(parse_all(paragraph))) }

fn is_left_alone(paragraph: Str) -> Bool { mend(parse_all(paragraph)) == parse_all(paragraph) }

test "stray words return to the line above" {
  expect mended("""
    > > The committee met on Tuesday and agreed that the new bridge should
    > be
    > > painted green, although several members would have preferred a 
    >  darker shade
    > > of blue.
    """)
    == """
      >> The committee met on Tuesday and agreed that the new bridge should be
      >> painted green, although several members would have preferred a darker shade
      >> of blue.
      """
}

test "a line that was broken twice is put back together" {
  expect mended("""
    > > > The committee met on Tuesday and agreed that the new bridge
    should
    > > be painted
    > > > green.
    """)
    == """
      >>> The committee met on Tuesday and agreed that the new bridge should be painted
      >>> green.
      """
}

test "a word stays if it would have fit, even exactly" {
  widest = "> The committee met on Tuesday and agreed that the new bridge should be"
  above = "> painted green, although several members would have preferred the"
  expect is_left_alone("{widest}\n{above}\nblue")
  expect mended("{widest}\n{above}\nblack") == "{widest}\n{above} black"
}

test "a long link doesn't widen the estimate" {
  link = "> https://example.com/{"a".repeat(90)}"
  above = "> painted green, although several members would have preferred the"
  expect mended("{link}\n{above}\nblue") == "{link}\n{above} blue"
}

test "a deeper line never joins a shallower one" {
  expect is_left_alone(
    "> painted green, although several members would have preferred the\n>> blue"
  )
}
