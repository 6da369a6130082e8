// Writes mail with every kind of space around its words, and checks that the filter makes the same
// of it as of plain spaces.
import ./helpers { committee, cut_off, filtered }

table Space   | text: Str  | plain: Str {
  ordinary    | " "        | " "
  no_break    | "\u{a0}"   | " "
  figure      | "\u{2007}" | " "
  narrow      | "\u{202f}" | " "
  em          | "\u{2003}" | " "
  ideographic | "\u{3000}" | "  "
  zero_width  | "\u{200b}" | ""
  order_mark  | "\u{feff}" | ""
}

type MarginPart = arrow | bar | colon | space(Space)
type Margin = List<MarginPart> where it.size <= 4

table Body  | text: Str {
  blank     | ""
  cut_off   | committee
  stray     | "painted"
  finished  | "The committee met on Tuesday and agreed that the bridge is now green."
  item      | "- the\u{a0}kitchen"
  signature | "--"
}

fn mail_of(lines: [(Margin, Body, Space?)], spell: fn(Space) -> Text) -> Text {
  var mail = ""
  for (margin, body, trailing) in lines {
    for part in margin {
      mail += match part {
        :arrow => ">"
        :bar => "|"
        :colon => ":"
        :space(space) => spell(space)
      }
    }

    mail += "{body.text}{trailing.map(space => spell(space)) else ""}\n"
  }

  mail
}

test "lines that look the same are read the same" (lines: List<(Margin, Body, Space?)>) {
  expect filtered(mail_of(lines, space => space.text))
    == filtered(mail_of(lines, space => space.plain))
}

test "spaces between words, and bytes that aren't UTF-8, are left as they are" {
  line = each("> 10\u{a0}km \u{a0}long".bytes, concat(["\u{a0}", [u8(0xe9)]])[..])
  expect with_plain_edges(line) == line
}

// Mail that began as HTML has no-break spaces wherever two spaces, or an empty line, were meant.
test "a line of no-break spaces is blank" {
  expect filtered("{cut_off}\n\u{a0}\n> painted") == "{cut_off}\n \n> painted"
}

test "a no-break space doesn't hide a quote mark" {
  expect filtered(">\u{a0}>\u{a0}one two three", 12) == ">> one two\n>> three"
  expect filtered(":\u{a0}Is it green?\n:\u{a0}\n:\u{a0}>\u{a0}It was blue.")
    == "> Is it green?\n>\n>> It was blue."
}

test "code that's indented with no-break spaces keeps its lines" {
  code = "if the_bridge is not painted or the_committee has not met on Tuesday:"
  expect filtered("{code}\n\u{a0} print(\"No.\")") == "{code}\n  print(\"No.\")"
}
