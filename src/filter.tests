import ./helpers { committee, cut_off, filtered, render_all, run_filter }
import ./quotes

test "a short answer that's set off by blank lines stays with its speaker" {
  blank = each("", ">", ">>", "  ")
  mail = "{cut_off}\n{blank}\ngreen\n{blank}\n{cut_off}"
  expect filtered(mail) == mail
}

test "a paragraph is ready as soon as its blank line arrives" {
  var filter = Filter.new(72)
  expect filter.add("> a").is_empty()
  expect render_all(filter.add(">")) == "> a\n>"
  expect filter.finish().is_empty()
}

test "a list gets its strays back, and keeps its own line breaks" {
  expect filtered("""
    > > - The committee met on Tuesday and agreed that the new bridge should
    > be
    > >   painted green
    > > - no date was set
    """)
    == """
      >> - The committee met on Tuesday and agreed that the new bridge should be
      >>   painted green
      >> - no date was set
      """
}

test "a stray doesn't end a signature" {
  expect filtered("> -- \n{cut_off}\npainted\n> green, as the motto says\n> and so it was")
    == "> -- \n{cut_off} painted\n> green, as the motto says\n> and so it was"
}

test "fenced code is not rewrapped" {
  mail = "> ```\n> {"word ".repeat(30)}\n> more\n>\n> >>> a  b\n> ```"
  expect filtered(mail) == mail
}

test "any bytes at all keep their letters, in order" (lines: List<List<u8>>, width: u8) {
  output = run_filter(Filter.new(Int(width) + 1), lines).lines
  expect output.flat_map(line => letters(quotes.render(line)))
    == lines.flat_map(raw => letters(raw))
}

fn letters(text: [u8]) -> List<u8> {
  var found = List<u8>(), at = 0
  while at < text.size {
    (character, size) = text.decode_char(at) else ('?', 1)
    if not character.is_space() and character is not '>' | '|' | ':' | '\u{200b}' | '\u{feff}' {
      found.extend(text[at..at + size])
    }

    at += size
  }

  found
}

test "short commands, verse and the lines around code keep their breaks" {
  mail = each(
    "from collections import defaultdict\nimport os",
    "Roses are red and violets are blue,\nSugar is sweet and so are you.",
    "from committee.bridges.painting import schedule\ndef main(arguments):\n    pass",
    "  File \"x.py\", line 1\nValueError: invalid literal for int() with base 10: {"'x' ".repeat(9)}",
  )

  expect filtered(mail) == mail
}

test "prose with a long link in it is rewrapped" {
  link = "https://example.com/a/very/long/path/to/the/minutes/of/the/meeting"
  expect filtered("See {link} for what the committee agreed about painting the bridge")
    == "See {link}\nfor what the committee agreed about painting the bridge"
}

test "narrow prose is widened" {
  expect filtered("> The committee met and\n> agreed that the new\n> Oxford bridge is red.")
    == "> The committee met and agreed that the new Oxford bridge is red."
}

// Mail that began as HTML has no-break spaces wherever two spaces, or an empty line, were meant.
test "a line of no-break spaces is blank" {
  expect filtered("{cut_off}\n\u{a0}\n> painted") == "{cut_off}\n \n> painted"
}

test "a no-break space doesn't hide a quote mark" {
  expect filtered(">\u{a0}>\u{a0}one two three", 12) == ">> one two\n>> three"
  expect filtered(":\u{a0}Is it green?\n:\u{a0}\n:\u{a0}>\u{a0}It was blue.")
    == "> Is it green?\n>\n>> It was blue."
}

test "code that's indented with no-break spaces keeps its lines" {
  code = "if the_bridge is not painted or the_committee has not met on Tuesday:"
  expect filtered("{code}\n\u{a0} print(\"No.\")") == "{code}\n  print(\"No.\")"
}

test "a list keeps its breaks with a marker that isn't a common one" {
  (first, second) = each(("-", "-"), ("◦ ", "◦ "), ("1.1 ", "1.2 "), ("II. ", "III. "))
  mail = "{first}Paint for the railings and the deck, in green or blue.\n{second}Wide brushes."
  expect filtered(mail) == mail
}

test "a name stays on its own line below a full one" {
  signature = each("Ann", "-Ann", "Thanks again,\nAnn", "Sent from my phone")
  mail = "I think we should go ahead with painting it next Tuesday.\n{signature}"
  expect filtered(mail) == mail
}

test "a block of imports keeps its lines" {
  mail = """
    import sys
    from contextlib import contextmanager, nullcontext
    from enum import IntEnum, auto
    """
  expect filtered(mail) == mail
}

test "commands and queries keep their lines, though a word ends in .* or /..." {
  mail = each(
    """
      rm -rf /var/backups/nightly/production/databases/old
      cp /var/lib/app/data.* /var/backups/nightly/
      """,
    """
      > cd /home/build/projects/bridge-painter/services/api-gateway
      > go test ./internal/...
      """,
    """
      SELECT o.* FROM orders o -- only those that are still open
      WHERE o.closed_at IS NULL AND o.total > 100
      ORDER BY o.created_at;
      """,
    "make clean all install check\nrm build.*",
  )

  expect filtered(mail) == mail
}

test "a full stop inside stars still ends a sentence of prose" {
  start = "> The committee met on Tuesday and agreed on one thing: *paint it"
  expect filtered("{start} green.*\nworks for me") == "{start}\n> green.*\nworks for me"
  expect filtered("We agreed on one thing\nwhich was to *paint it green.*")
    == "We agreed on one thing which was to *paint it green.*"
}

test "a list that's numbered Q1. keeps its breaks, and gets its strays back" {
  first = "> Q1. Should the new bridge be painted green before the river rises in"
  second = "> Q2. Who is going to pay for the paint?"
  expect filtered("{first}\nspring?\n{second}") == "{first} spring?\n{second}"
}

test "a list in another alphabet, or with circled numbers, keeps its breaks" {
  mail = each(
    "а) Нужно ли покрасить новый мост в зелёный цвет до весны или позже?\nб) Кто заплатит за краску?",
    "① Should the new bridge be painted green before the spring?\n② Who is going to pay for the paint?",
  )

  expect filtered(mail) == mail
}

test "one line that begins Q1. makes no list" {
  start = "The committee agreed that the new bridge should be painted green in"
  expect filtered("{start}\nQ1. Work begins once the river is low.")
    == "{start} Q1.\nWork begins once the river is low."
}

const broken_quote = """
  > > The committee met on Tuesday and agreed that the new bridge should
  > be
  > > painted green.
  """

const mended_quote = """
  >> The committee met on Tuesday and agreed that the new bridge should be
  >> painted green.
  """

test "a quoted fence goes on below comments on it" {
  commented = """
    > ```
    > #!/bin/sh

    Why not bash?

    > echo "The backup has finished. Please check the log before you go home"

    That is too long.

    > >>> a
    > exit 0
    > ```
    >
    """
  expect filtered("{commented}\n{broken_quote}") == "{commented}\n{mended_quote}"
}

test "a quoted fence ends at a comment, if its speaker's next one has code below it" {
  trimmed = "> ```\n> make bridge\n\nWhy make?\n"
  next = ">\n> ```\n> >>> paint(bridge)\n> ```"
  expect filtered("{trimmed}\n{broken_quote}\n{next}") == "{trimmed}\n{mended_quote}\n{next}"
}
