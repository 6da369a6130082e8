import ./helpers { cut_off, filtered, render_all, run_filter }
import ./quotes

test "a short answer that's set off by blank lines stays with its speaker" {
  blank = each("", ">", ">>", "  ")
  mail = "{cut_off}\n{blank}\ngreen\n{blank}\n{cut_off}"
  expect filtered(mail) == mail
}

test "a paragraph is ready as soon as its blank line arrives" {
  var filter = Filter.new(72)
  expect filter.add("> a").is_empty()
  expect render_all(filter.add(">")) == "> a\n>"
  expect filter.finish().is_empty()
}

test "any bytes at all keep their letters, in order" (lines: List<List<u8>>, width: u8) {
  output = run_filter(Filter.new(Int(width) + 1), lines).lines
  expect output.flat_map(line => letters(quotes.render(line)))
    == lines.flat_map(raw => letters(raw))
}

fn letters(text: [u8]) -> List<u8> {
  var found = List<u8>(), at = 0
  while at < text.size {
    (character, size) = text.decode_char(at) else ('?', 1)
    if not character.is_space() and character is not '>' | '|' | ':' | '\u{200b}' | '\u{feff}' {
      found.extend(text[at..at + size])
    }

    at += size
  }

  found
}

test "prose with a long link in it is rewrapped" {
  link = "https://example.com/a/very/long/path/to/the/minutes/of/the/meeting"
  expect filtered("See {link} for what the committee agreed about painting the bridge")
    == "See {link}\nfor what the committee agreed about painting the bridge"
}

test "narrow prose is widened" {
  expect filtered("> The committee met and\n> agreed that the new\n> Oxford bridge is red.")
    == "> The committee met and agreed that the new Oxford bridge is red."
}
