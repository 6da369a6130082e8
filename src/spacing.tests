// Generates mail with every kind of space around its words, and compares what the filter makes of
// it with the same mail in plain spaces.
import ./helpers { committee, filtered }

table Space   | text: Str  | plain: Str {
  ordinary    | " "        | " "
  no_break    | "\u{a0}"   | " "
  figure      | "\u{2007}" | " "
  narrow      | "\u{202f}" | " "
  em          | "\u{2003}" | " "
  ideographic | "\u{3000}" | "  "
  zero_width  | "\u{200b}" | ""
  order_mark  | "\u{feff}" | ""
}

type MarginPart = arrow | bar | colon | space(Space)
type Margin = List<MarginPart> where it.size <= 4

table Body  | text: Str {
  blank     | ""
  cut_off   | committee
  stray     | "painted"
  finished  | "The committee met on Tuesday and agreed that the bridge is now green."
  item      | "- the\u{a0}kitchen"
  signature | "--"
}

fn mail_of(lines: [(Margin, Body, Space?)], spell: fn(Space) -> Text) -> Text {
  var mail = ""
  for (margin, body, trailing) in lines {
    for part in margin {
      mail += match part {
        :arrow => ">"
        :bar => "|"
        :colon => ":"
        :space(space) => spell(space)
      }
    }

    mail += "{body.text}{trailing.map(space => spell(space)) else ""}\n"
  }

  mail
}

test "lines that look the same are read the same" (lines: List<(Margin, Body, Space?)>) {
  expect filtered(mail_of(lines, space => space.text))
    == filtered(mail_of(lines, space => space.plain))
}

test "spaces between words, and bytes that aren't UTF-8, are left as they are" {
  line = each("> 10\u{a0}km \u{a0}long".bytes, concat(["\u{a0}", [u8(0xe9)]])[..])
  expect with_plain_edges(line) == line
}
