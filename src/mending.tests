import server/scenarios
import ./helpers { cut_off, parse_all, render_all }
import ./main { expect_output }

fn mended(paragraph: Str) -> Text { render_all(mend(parse_all(paragraph)).lines) }

fn is_left_alone(paragraph: Str) -> Bool {
  mend(parse_all(paragraph)).lines == parse_all(paragraph)
}

test "stray words return to the line above" {
  expect mended("""
    > > The committee met on Tuesday and agreed that the new bridge should
    > be
    > > painted green, although several members would have preferred a 
    >  darker shade
    > > of blue.
    """)
    == """
      >> The committee met on Tuesday and agreed that the new bridge should be
      >> painted green, although several members would have preferred a darker shade
      >> of blue.
      """
}

test "a line that was broken twice is put back together" {
  expect mended("""
    > > > The committee met on Tuesday and agreed that the new bridge
    should
    > > be painted
    > > > green.
    """)
    == """
      >>> The committee met on Tuesday and agreed that the new bridge should be painted
      >>> green.
      """
}

test "a word stays if it would have fit, even exactly" {
  above = "> painted green, although several members would have preferred the"
  expect is_left_alone("{cut_off}\n{above}\nblue")
  expect mended("{cut_off}\n{above}\nblack") == "{cut_off}\n{above} black"
}

test "a long link doesn't widen the estimate" {
  link = "> https://example.com/{"a".repeat(90)}"
  above = "> painted green, although several members would have preferred the"
  expect mended("{link}\n{above}\nblue") == "{link}\n{above} blue"
}

test "a deeper line never joins a shallower one" {
  expect is_left_alone(
    "> painted green, although several members would have preferred the\n>> blue"
  )
}

const question = "> Did the committee agree on Tuesday that the bridge should be green?"

test "an answer straight after a full line stays with its speaker" {
  answer = each("Yes", "yes", "No.", "+1", "It did.", "- it did", "https://example.com/minutes")
  after = each("", "\n> And who is to pay for it?")
  expect is_left_alone("{each(cut_off, question)}\n{answer}{after}")
}

test "an answer stays even in a damaged paragraph" {
  answer = each("Yes", "Agreed.", "I don't believe a word of it.", "--", "    code")
  expect mended("{cut_off}\npainted\n{cut_off}\n{answer}")
    == "{cut_off} painted\n{cut_off}\n{answer}"
  expect mended("{cut_off}\npainted.\n{answer}") == "{cut_off} painted.\n{answer}"
}

test "an interruption stays with its speaker" {
  expect is_left_alone("{cut_off}\nWhich bridge?\n> painted green.")
}

test "an answer under quoted code stays with its speaker" {
  expect is_left_alone("> +  buffer = allocate(committee->members, committee->count * 2);\nleaks")
}

test "a long reply in lower case stays, under a quote that was trimmed" {
  expect is_left_alone("{cut_off}\n{cut_off}\nthat is not at all how i remember the meeting")
}

test "a capital doesn't hide a sentence that runs on" {
  expect mended("{question}\nThe\n> minutes don't say.") == "{question} The\n> minutes don't say."
  expect mended("{cut_off}\nOxford\n> blue.") == "{cut_off} Oxford\n> blue."
  expect mended("{cut_off}\nno\n> wider.") == "{cut_off} no\n> wider."
}

test "a doubtful fragment moves only if others show the damage" {
  expect is_left_alone("{cut_off}\nAnn's.")
  expect mended("{cut_off}\npainted\n{cut_off}\nAnn's.") == "{cut_off} painted\n{cut_off} Ann's."
}

test "a narrow width takes two signs to be believed" {
  narrow = "> can you send me the file when you get a"
  expect is_left_alone("{narrow}\nsending it now")
  expect mended("{narrow}\nchance\n> to look") == "{narrow} chance\n> to look"
  expect is_left_alone("> lunch today\nmaybe\n> or tomorrow\nbetter")
}

test "a link returns to the line that introduces it" {
  above = "> The minutes of Tuesday's meeting are here:"
  expect mended("{above}\nhttps://example.com/minutes") == "{above} https://example.com/minutes"
}

test "a paragraph that was sent as one line gets all of its overflow back" {
  full = "painted green, although several members would have preferred the old"
  expect mended("{cut_off}\n{full}\nOxford blue.\nSo would I.")
    == "{cut_off} {full} Oxford blue.\nSo would I."
}

test "a date completes a phrase that can't end without it" {
  above = "> The committee agreed that the new bridge should be painted green on"
  expect mended("{above}\nTuesday.") == "{above} Tuesday."
  expect is_left_alone("{above}\n{each("Agreed.", "That is not so.")}")
}

test "a capital means nothing when everything is in capitals" {
  above = cut_off.upper_ascii()
  expect mended("{above}\nGREEN.") == "{above} GREEN."
  expect is_left_alone("{above}\nStop shouting.")
}

test "a stray that looks like a list item returns if the sentence carries on below it" {
  damaged = "{cut_off}\npainted\n{cut_off}\na) green"
  expect mended("{damaged}\n> or b) blue.")
    == "{cut_off} painted\n{cut_off} a) green\n> or b) blue."
  expect mended(damaged) == "{cut_off} painted\n{cut_off}\na) green"
}

test "a list isn't taken for more of a long fragment" {
  full = "painted green, although several members would have preferred one of"
  list = "a) the old blue\nb) the new red"
  expect mended("{cut_off}\n{full}\n{list}") == "{cut_off} {full}\n{list}"
}

test "quoted code gets back the end of a statement" {
  code = "> buffer = allocate(committee->members, committee->count * 2, bridge,"
  after = each("", "\n> }", "\nThat leaks.")
  expect mended("{code}\ncolour);{after}") == "{code} colour);{after}"
}

test "a question stays even in a damaged paragraph" {
  answer = each("Why not?", "Really?")
  expect mended("{cut_off}\npainted green\n{cut_off}\n{answer}")
    == "{cut_off} painted green\n{cut_off}\n{answer}"
}

test "another name after a phrase returns only if others show the damage" {
  above = "> The committee agreed that the new bridge should be painted green by"
  expect is_left_alone("{above}\nAcme.")
  expect mended("{cut_off}\npainted\n{above}\nAcme.") == "{cut_off} painted\n{above} Acme."
}

test "full lines of overflow aren't taken for a log when they begin alike" {
  full = "painted green, although several members would have preferred it to be"
  expect mended("{cut_off}\n{full}\npainted blue") == "{cut_off} {full} painted blue"

  commands = "git clone https://example.com/committee/bridges/painting/schedule.git\ncd schedule"
  expect is_left_alone("{cut_off}\n{commands}")
}

test "an answer isn't taken for more of a long fragment" {
  full = "painted green, although several members would have preferred it to be"
  answer = each("Why not?", "yes", "Nonsense.\n> left alone.")
  expect mended("{cut_off}\n{full}\n{answer}") == "{cut_off} {full}\n{answer}"
}

test "a note that the quote was cut stays with whoever cut it" {
  expect is_left_alone("{cut_off}\n{each("[snip]", "[...]")}\n> paid for by the council.")
}

test "an answer stays below a sentence that ends with a smiley or a link" {
  ending = each(":)", "🙂", "https://example.com/minutes")
  expect is_left_alone(
    "> The committee met on Tuesday and agreed to paint the new bridge {ending}\nsounds good to me"
  )
}

test "a stray below a link or an address returns if the sentence plainly carries on" {
  link = "> The committee's minutes are at https://example.com/bridges/minutes"
  expect mended("{link}\nfor\n> all to read.") == "{link} for\n> all to read."

  address = "> On Tue, Jan 5, 2027 at 10:00 AM Ann Lee <ann.lee@bridges.example.com>"
  expect mended("{address}\nwrote:") == "{address} wrote:"
}

fn verdicts_on(paragraph: Str) -> List<Verdict> { mend(parse_all(paragraph)).verdicts }

test "a line that's left for its wording is movable" {
  answer = each("Margaret.", "yes", "[snip]", "Why not?", "so it was, ".repeat(9))
  expect verdicts_on("{cut_off}\n{answer}") == [:immovable, :left(71)]
}

test "a list, code, a signature or a header is movable only inside a sentence" {
  own = each("a) green", "paint(bridge);", "[...]", "Regards,", "To: ann", "diff -u")
  expect verdicts_on("{cut_off}\n{own}")[1] == :immovable
  expect verdicts_on("{cut_off}\n{own}\n> or blue.")[1] == :left(71)
}

test "a hard break is never movable" {
  own = each("  green", "--", "```", "~~~ Ann ~~~")
  expect verdicts_on("{cut_off}\n{own}\n> or blue.")[1] == :immovable
  expect verdicts_on("> {each("```", "~~~")}{cut_off}\ngreen")[1] == :immovable
}

test "nothing is movable below 30 columns" {
  expect verdicts_on("> can you send me the file on\nNo.")[1] == :immovable
  expect verdicts_on("> can you send me the files on\nNo.")[1] == :left(30)
}

test "a line below its own speaker's is movable only if that one moved" {
  full = "green, although several members would have preferred it to be blue."
  expect verdicts_on("{cut_off}\nall {full}\nSo") == [:immovable, :moved(71), :left(71)]
  expect verdicts_on("{cut_off}\nAll {full}\nSo") == [:immovable, :left(71), :immovable]
}

test "cut notes and answers stay, and a link returns" with scenarios {
  answers = """
    {cut_off}
    [snip]
    > paid for by the council.

    {cut_off}
    Why not?

    {cut_off}
    yes

    > The committee met on Tuesday and agreed to paint the new bridge :)
    sounds good to me

    > The minutes of Tuesday's meeting are here:
    """
  link = "https://example.com/minutes"
  expect_output("", "{answers}\n{link}\n", "{answers} {link}")
}
