// Where a patch begins and ends, what's text in it, and which lines may join it.
import server/scenarios
import ./helpers { cut_off, cut_off_question, filtered, marks, quoted, spoken_words }
import ./main { expect_output }

type Depth = Int where 0 <= it <= 2

test "a quoted patch carries on below a comment on it" {
  mail = """
    > @@ -1,2 +1,3 @@
    >  The committee met on Tuesday.

    Wednesday, I think.

    > +It agreed that the new bridge should be painted green by the spring.
    >  Nobody spoke against it.
    """
  expect filtered(mail) == mail
}

test "a patch's context line isn't a quote" {
  mail = """
    > @@ -1,2 +1,2 @@
    >  > quoted in the file
    > -old
    > +new

    I would rather have this:

    @@ -1,2 +1,2 @@
     > quoted in the file
    -old
    +newer
    """
  expect filtered(mail) == mail
}

test "a patch ends with the fence that it's in" {
  fenced = "```\n@@ -1 +1 @@\n > quoted in the file\n```"
  expect filtered("{fenced}\n > Why?") == "{fenced}\n> Why?"
}

// What the patched file has on a line.
table Content | text: Str {
  sentence    | "so it was agreed"
  quote       | "> so it was"
  tight       | ">>so it was"
  empty_quote | ">"
  indented    | " > so it was"
  bar         | "| so it was"
  escaped     | ">From then on"
  no_break    | "\u{a0}> so it was\u{a0}"
}

// What cuts into a patch at this depth. A deeper line is full, so the next one wouldn't have fit.
type Interruption = nothing | blank | comment | set_off | other_patch | deeper

fn Interruption.lines(self, depth: Int) -> List<Text> {
  match self {
    :nothing => []
    :blank => [">".repeat(depth)]
    :comment => if depth > 0 { ["Why?"] } else { [] }
    :set_off => if depth > 0 { ["", "Why?", ""] } else { [] }
    :other_patch => ["", quoted("@@ -1 +1 @@\n > mine", (depth + 2) % 3), ""]
    :deeper => ["{">".repeat(depth)}{cut_off.replace("The", "the")}"]
  }
}

test "a patch comes out as it went in, whatever its context holds and whoever cuts into it" (
  lines: List<(Interruption, Content)>,
  depth: Depth,
) {
  var mail: List<Text> = [quoted("{each("@@ -1,9 +1,9 @@", "diff -u a b")}\n-old", depth)]
  for (interruption, content) in lines {
    mail += interruption.lines(depth) + [quoted(" {content.text}", depth)]
  }

  expect filtered(mail.join("\n"), 80) == mail.join("\n")
}

test "an indented quote is a quote again, once the patch's speaker has gone back to prose" (
  interruption: Interruption,
  depth: Depth,
) {
  patch = quoted("@@ -1 +1 @@\n-old", depth)
  above = [patch] + interruption.lines(depth) + ["", quoted("That's all.", depth)]
  expect filtered("{above.join("\n")}\n{quoted(" > Is it?", depth)}", 80)
    .ends_with("\n{quoted("Is it?", depth + 1)}")
}

test "a patch goes on below another speaker's, until its own goes back to prose" with scenarios {
  both = """
    > @@ -1,2 +1,2 @@
    > -The bridge is red.

    @@ -1 +1 @@
    +The bridge is blue, and so are all of its railings.

    >  > so it was
    > +The bridge is green, and so are all of its railings.
    >
    """
  expect_output(
    "--width 40",
    "{both}\n> That is all that I have changed in this version.\n",
    "{both}\n> That is all that I have changed in\n> this version.",
  )
}

// Each mail ends with a line that would lose a space if it were rewrapped.
test "a patch keeps its lines where only one of Tracker and Extent finds it" {
  above = each(
    "> @@ -1 +1 @@\n> -red\n\n@@ -1 +1 @@\n\n> +",
    "> -- \n> @@ -1 +1 @@\n\nWhy?\n\n> +",
    "> @@ -1 +1 @@\n> ```\n> ```\n> ",
    "> @@ -1 +1 @@\n>> Why?\n> +",
  )

  expect filtered("{above}It is.  So it is.") == "{above}It is.  So it is."
}

test "only Tracker makes a mark in a patch's context text" {
  expect filtered("> @@ -1 +1 @@\n>> Why?\n>  > so") == "> @@ -1 +1 @@\n>> Why?\n>> so"
}

test "a remark isn't joined to a quoted patch, but the end of a statement is" {
  added = "> +    unsigned long remaining = compute_remaining(connection, limit, flags,"
  remarked = "> @@ -1,2 +1,4 @@\n{added}\nthis needs a lock\n> +        other);"
  expect filtered("{remarked}\n\n> @@ -9,2 +11,4 @@\n{added}\nother);\n> +    return remaining;")
    == "{remarked}\n\n> @@ -9,2 +11,4 @@\n{added} other);\n> +    return remaining;"
}

test "a remark on a patch isn't a sign that the next answer is a stray" {
  added = "> +    unsigned long remaining = compute_remaining(connection, limit, flags,"
  mail = "> @@ -1 +1 @@\n{added}\nthis needs a lock\n{added}\nSame here"
  expect filtered(mail) == mail
}

// Each of these is full, and stops in the middle of a statement or a sentence.
table PatchLine | text: Str {
  added         | "+    unsigned long remaining = compute_remaining(connection, limit, flags,"
  removed       | "-The committee met on Tuesday and agreed that the new bridge should all be"
  context       | "     unsigned long remaining = compute_remaining(connection, limit, old) +"
  hunk          | "@@ -1,2 +1,4 @@ static unsigned long compute_remaining(struct link *first,"
}

const plain_words: List<Text> = ["this", "needs", "a", "isn't", "won’t", "Lock", "déjà", "नहीं"]

data Remark { choices: [u8; 3], has_no_break: Bool, goes_on: Bool }

fn Remark.text(self) -> Text {
  start = @choices.map(choice => plain_words[Int(choice) % plain_words.size])
  start.join(if @has_no_break { "\u{a0}" } else { " " })
    + if @goes_on { " on line 2, too" } else { "" }
}

test "a remark stays below any line of a patch, and the patch's own strays return" (
  lines: List<(PatchLine, Bool, Remark?)>,
  depth: Depth,
) {
  var mail = "{marks(depth + 1)}@@ -1,9 +1,9 @@", expected = copy mail
  for (line, is_broken, remark) in lines {
    stray = if is_broken { "\n{marks(depth)}other," } else { "" }
    below = remark.map(each => "\n{marks(depth)}{each.text()}") else ""
    mail += "\n{marks(depth + 1)}{line.text}{stray}{below}"
    expected += "\n{marks(depth + 1)}{line.text}{if is_broken { " other," } else { "" }}{below}"
  }

  expect filtered(mail) == expected
}

test "a remark on a patch may go on to mention code" (line: PatchLine, remark: Remark) {
  mail = "> @@ -1 +1 @@\n> {line.text}\n{remark.text()} on f(x)"
  expect filtered(mail) == mail
}

test "a remark isn't taken for more of a patch's long fragment" (line: PatchLine, remark: Remark) {
  full = "green, although several members would have preferred it to be left as it"
  expect filtered("> @@ -1 +1 @@\n> {line.text}\n{full}\n{remark.text()}")
    .ends_with("\n{remark.text()}")
}

test "a remark doesn't reach a patch on the end of an earlier program's stray" (remark: Remark) {
  stray = "the_number_of_members_who_are_still_connected_to_it, connection->limits,"
  mail = ">> @@ -1 +1 @@\n>> {PatchLine.added.text}\n> {stray}\n{remark.text()}"
  expect spoken_words(filtered(mail)).last() is some((0 | 1, _))
}

test "plain words return to a line that's no part of a patch" {
  above = "> @@ -1 +1 @@\n> -red\n{each("", ">\n", "Why?\n")}{cut_off_question}"
  expect spoken_words(filtered("{above}\nall the work")).last() == (1, "work")
}

test "fewer than three plain words still return to a line of a patch" {
  above = "> @@ -1 +1 @@\n> {PatchLine.added.text}"
  stray = each("other", "unsigned long", "unsigned long other);")
  expect filtered("{above}\n{stray}") == "{above} {stray}"
}
