// These tests run the real main on a simulated machine.
import server/scenarios { CommandResult, run_command, start_command }
import ./helpers { committee, cut_off, filtered }

fn with_tool(scene: fn()) {
  scenarios.run(main, autostart: false, files: [("mail", "> > a\n\nb\n")], scene)
}

test "reads a file or standard input" with scenarios {
  with_tool(() => {
    expect run_command("mail") == CommandResult { stdout: ">> a\n\nb\n" }
    expect run_command("", input: "| a") == CommandResult { stdout: "> a\n" }
    expect run_command("-", input: "| a") == CommandResult { stdout: "> a\n" }
    expect run_command("", input: "") == CommandResult {}
  })
}

test "keeps CR LF line endings, and drops a byte-order mark" with scenarios {
  with_tool(() => {
    expect run_command("", input: "\u{feff}>a\r\n>\r\n>b").stdout == "> a\r\n>\r\n> b\r\n"
  })
}

test "rewraps to the width that's given" with scenarios {
  with_tool(() => {
    expect run_command("-w 9", input: "> > one two three").stdout == ">> one\n>> two\n>> three\n"
    expect run_command("--width 0").exit_code == 2
  })
}

test "reports a missing file and a wrong option" with scenarios {
  with_tool(() => {
    expect run_command("x")
      == CommandResult { exit_code: 1, stderr: "mendquotes: \"x\": no such file or folder\n" }
    expect run_command("--nonsense").exit_code == 2
  })
}

test "a reader that goes away ends the tool with 141" with scenarios {
  with_tool(() => {
    process = start_command("mail")
    process.close_output()
    expect process.wait_for_exit(1m) == 141
  })
}

// Between them, these make strays, answers, verbatim lines and every kind of paragraph's end.
table Sample | text: Str {
  cut_off    | "> > {committee}"
  stray      | "> painted"
  resumed    | ">> green, although several members would have preferred blue."
  answer     | "Why not?"
  item       | "a) the  kitchen"
  fence      | "```"
  blank      | ""
  quoted     | "| "
}

test "the command prints just what the filter returns" (
  first: Sample,
  rest: List<Sample>,
  width: u8,
  is_crlf: Bool,
) with scenarios {
  mail = "{first.text}\n{rest.map(sample => "{sample.text}\n").join("")}"
  expected = "{filtered(mail, Int(width) + 1)}\n"
  ending = if is_crlf { "\r\n" } else { "\n" }
  with_tool(() => {
    expect run_command("-w {Int(width) + 1}", input: mail.replace("\n", ending))
      == CommandResult { stdout: expected.replace("\n", ending) }
  })
}

test "--tight changes no row, and only the spaces of lines that fit anyway" (lines: List<Sample>)
    with scenarios {
  mail = lines.map(sample => "{sample.text}\n").join("")
  with_tool(() => {
    expect run_command("--report --tight", input: mail) == run_command("--report", input: mail)

    spaced = run_command("-w 99999", input: mail).stdout
    if not lines.has(:fence) {
      expect run_command("-w 99999 --tight", input: mail).stdout == spaced.replace("> ", ">")
    }
  })
}

fn expect_refusal(input: [u8], reason: Str) {
  outcome = run_command("", input)
  expect outcome.exit_code == 1 and outcome.stdout == ""
  expect ["UTF-16", "line endings"].filter(each => outcome.stderr.contains(each)) == [reason]
}

test "refuses mail whose lines end in a lone CR" with scenarios {
  with_tool(() => expect_refusal("> Is it green?\r\rNo.\r", "line endings"))
}

test "refuses mail in UTF-16" with scenarios {
  with_tool(() => expect_refusal([0xff, 0xfe, '>', 0, 'a', 0, '\n', 0], "UTF-16"))
}

test "any mail in UTF-16 is refused, in either byte order" (
  first: Sample,
  rest: List<Sample>,
  is_big_endian: Bool,
) with scenarios {
  set_time_limit(120s)

  // The first of these has no NUL byte before its LF, and the others have no byte-order mark.
  start = each("\u{feff}日本\n", "a", "a\r")
  mail = "{start}{first.text}\n{rest.map(sample => sample.text).join("\n")}"
  var input = List<u8>()
  for unit in mail.to_utf16() {
    if is_big_endian { input.put_be16(unit) } else { input.put_le16(unit) }
  }

  with_tool(() => expect_refusal(input, "UTF-16"))
}

table Ending | text: Str    | has_lf: Bool {
  lf         | "\n"         | true
  cr_lf      | "\r\n"       | true
  cr         | "\r"         | false
  padded_cr  | "\r\u{a0}\t" | false
}

test "mail is refused just if a lone CR hides a line before the first LF" (
  lines: List<(Sample, Ending)>,
) with scenarios {
  mail = lines.map(((sample, ending)) => "{sample.text}{ending.text}").join("")
  last = lines.find_where(((_, ending)) => ending.has_lf) else lines.size
  hides_line = any at in 1..lines.size { at <= last and lines[at].0 != :blank }
  with_tool(() => {
    if hides_line { return expect_refusal(mail, "line endings") }
    outcome = run_command("", input: mail)
    expect outcome.exit_code == 0 and outcome.stderr == ""
    expect outcome.stdout.words().list() == filtered(mail).words().list()
  })
}

test "a NUL or a CR below the first line is no reason to refuse mail" with scenarios {
  with_tool(() => {
    expect run_command("", input: "a\n\nb\rc\n\n\u{0}")
      == CommandResult { stdout: "a\n\nb c\n\n\u{0}\n" }
  })
}

const misjudged = """
  > When the figures have been checked, please send the full report on to
  Margaret.

  > The build fails on the older machines whenever the cache directory is
  works for me

  > Is it green?
  Yes.

  """

pub fn expect_output(arguments: Str, input: Str, lines: Str) {
  with_tool(() => {
    expect run_command(arguments, input) == CommandResult { stdout: "{lines}\n" }
  })
}

test "the report has a row for each movable line, which isn't wrapped" with scenarios {
  expect_output(each("--report", "--report --width 10"), misjudged, """
    line 2: left at 0, width 71: Margaret.
    line 5: moved from 0 to 1, width 71: works for me
    """)
}

test "a row has its own line's text and width, and the depth where that ends up" with scenarios {
  mail = """
    > > The committee met on Tuesday and agreed that the new bridge
    should
    > be painted green, although several members would have preferred
    it
    > > darker.
    """
  expect_output("--report", mail, """
    line 2: moved from 0 to 2, width 65: should
    line 3: moved from 1 to 2, width 70: be painted green, although several members would have preferred
    line 4: moved from 0 to 2, width 65: it
    """)
}

test "rows end as the mail's lines would, with no spaces around their text" with scenarios {
  mail = "\u{feff}\r\n{cut_off}\n\u{a0}all  green \t\u{a0}\r\n"
  expect_output("--report", mail, "line 3: moved from 0 to 1, width 71: all  green\r")
}

test "lines that are held back for a >From keep their numbers" with scenarios {
  mail = ">From Ann\n\n>From {committee}\npainted\n> green."
  expect_output("--report", mail, "line 4: moved from 0 to 1, width 75: painted")
}

test "an empty report is a success" with scenarios {
  mail = each("", "> Is it green?\nYes.\n")
  with_tool(() => {
    expect run_command("--report", input: mail) == CommandResult {}
  })
}

test "a joined line moves, and a kept one stays" with scenarios {
  arguments = each("--join 2 --keep 5,7-8", "--keep 5 --join 2,2-2 --keep 3")
  expect_output(arguments, misjudged, misjudged.replace("Margaret", "> Margaret").trim_end())
}

test "a joined line takes its strays along, and its overflow follows" with scenarios {
  mail = """
    > > The committee met on Tuesday and agreed that the new bridge
    should
    > be painted green, although several members would have preferred
    something
    > darker.
    """
  expect_output("--report --join 3 --width 40", mail, """
    line 2: moved from 0 to 2, width 65: should
    line 3: moved from 1 to 2, width 70: be painted green, although several members would have preferred
    line 4: moved from 0 to 2, width 65: something
    line 5: moved from 1 to 2, width 70: darker.
    """)
}

const overflowing = """
  > {committee}
  painted green, although several members wanted something a lot darker.
  Work will begin in the spring, once the river has gone down and the old
  paint has been stripped.

  """

test "overflow follows a joined line, and stays with a kept one" with scenarios {
  expect_output(
    "--report --join 3 --keep 7",
    "{overflowing}\n{overflowing}",
    """
      line 2: moved from 0 to 1, width 71: painted green, although several members wanted something a lot darker.
      line 3: moved from 0 to 1, width 71: Work will begin in the spring, once the river has gone down and the old
      line 4: moved from 0 to 1, width 71: paint has been stripped.
      line 7: left at 0, width 71: painted green, although several members wanted something a lot darker.
      """,
  )
}

test "lines that move anyway may be joined, and are rewrapped" with scenarios {
  expect_output("--join 2-4 --width 60", overflowing, """
    > The committee met on Tuesday and agreed that the new
    > bridge should be painted green, although several members
    > wanted something a lot darker. Work will begin in the
    > spring, once the river has gone down and the old paint has
    > been stripped.
    """)
}

test "a kept line gets its strays back, and is rewrapped" with scenarios {
  full = "> painted green, although several members would have preferred it to be"
  expect_output("--keep 2", ">{cut_off}\n{full}\nblue.", ">{cut_off}\n{full}\n> blue.")
}

test "naming a line neither adds nor removes a sign of damage" with scenarios {
  expect_output(
    "--report --keep 2",
    "{cut_off}\npainted\n{cut_off}\nAnn's.",
    "line 2: left at 0, width 71: painted\nline 4: moved from 0 to 1, width 71: Ann's.",
  )
  expect_output(
    "--report --join 2",
    "{cut_off}\nBob's.\n{cut_off}\nAnn's.",
    "line 2: moved from 0 to 1, width 71: Bob's.\nline 4: left at 0, width 71: Ann's.",
  )
}

fn expect_failure(arguments: Str, input: Str, message: Str) {
  report = each("", " --report")
  with_tool(() => {
    expect run_command("{arguments}{report}", input)
      == CommandResult { exit_code: 1, stderr: "mendquotes: {message}\n" }
  })
}

test "a line that isn't movable can't be joined" with scenarios {
  mail = "Hello Bob,\n\n{cut_off}\n> painted green, or\nblue.\n"
  number = each(1..=5)
  expect_failure("--join {number}", mail, "line {number} can't be joined")
}

test "a kept line's overflow, a set-off answer and a remark can't be joined" with scenarios {
  (arguments, mail) = each(
    ("--join 3 --keep 2", "{overflowing}"),
    ("--join 3", "{cut_off}\n\ngreen"),
    ("--join 3", "> @@ -1 +1 @@\n> +{committee}\nthis needs a lock"),
  )
  expect_failure(arguments, mail, "line 3 can't be joined")
}

test "the lowest line that fails either way is named" with scenarios {
  (arguments, message) = each(
    ("--keep 5-9", "no line 9"),
    ("--keep 30,20-25 --join 12", "no line 12"),
    ("--keep 9 --join 8,7,2", "line 7 can't be joined"),
    ("--keep 1-99999999999999999999", "no line 9"),
    ("--join {"9".repeat(300)}", "no line {"9".repeat(300)}"),
  )
  expect_failure(arguments, misjudged, message)
}

test "an empty mail has no first line" with scenarios {
  expect_failure(each("--keep 1", "--join 1"), "", "no line 1")
}

test "wrong LINES, or a line that's in both options, is a wrong option" with scenarios {
  arguments =
    each("--keep 4-5 --join 2,5", "--keep=", "--join 2,", "--join 0", "--keep 5-4", "--keep")
  with_tool(() => {
    outcome = run_command(arguments, input: misjudged)
    expect outcome.exit_code == 2 and outcome.stdout == ""
  })
}

test "tight mail is mended, and has no space after its marks" with scenarios {
  mail = """
    > > The committee met on Tuesday and agreed that the new bridge
    should
    > be
    > > painted green, although several members would have preferred
    > something
    > > darker.
    >
    | Does that suit you?

    Yes.

    """
  expect_output("--tight --width 60", mail, """
    >>The committee met on Tuesday and agreed that the new
    >>bridge should be painted green, although several members
    >>would have preferred something darker.
    >
    >Does that suit you?

    Yes.
    """)
}

test "only a tight quote is wrapped with the column that's saved" with scenarios {
  quote = "The bridge is green now and the river is low.\n"
  expect_output(
    "--tight --width 24",
    "> {quote}\nThe old bridge is not red any more.\n",
    ">The bridge is green now\n>and the river is low.\n\nThe old bridge is not\nred any more.",
  )
  expect_output("--width 24", ">{quote}", "> The bridge is green\n> now and the river is\n> low.")
}

test "a tight line whose marks fill the width isn't wrapped" with scenarios {
  mail = "> > > red or green\n\n> > > > red or green\n"
  expect_output("--tight --width 4", mail, ">>>red\n>>>or\n>>>green\n\n>>>>red or green")
}

test "tight lists, code and signatures lose only their space" with scenarios {
  list = "> - paint the bridge before the spring\n> - strip the rails"
  mail = "{list}\n>\n> total = width * height;\n>\n> -- \n> Ann Lee\n> Acme Inc."
  expect_output("--tight --width 20", "{mail}\n", mail.replace("> ", ">"))
}

test "tight mail keeps its line endings" with scenarios {
  mail = "| | Is it green?\r\n|\r\n| Not yet.\r\n\r\nIt is now.\r\n"
  expect_output("--tight", mail, ">>Is it green?\r\n>\r\n>Not yet.\r\n\r\nIt is now.\r")
}

test "lines of tight mail can be named and reported" with scenarios {
  mail = misjudged.trim_suffix("\n> Is it green?\nYes.\n")
  expect_output("--tight --join 2 --keep 5", mail, """
    >When the figures have been checked, please send the full report on to
    >Margaret.

    >The build fails on the older machines whenever the cache directory is
    works for me
    """)
  expect_output("--report --tight", mail, """
    line 2: left at 0, width 71: Margaret.
    line 5: moved from 0 to 1, width 71: works for me
    """)
  expect_failure("--tight --join 4", mail, "line 4 can't be joined")
}

test "a tight patch of several paragraphs comes out in order" with scenarios {
  expect_output(
    each("--tight", "--tight --keep 1"),
    "> Hello.\n\n> @@ -1 +1 @@\n>\n>  red\n\nWhy?\n\n> +green\n>  > so\n\nNo.\n",
    ">Hello.\n\n>@@ -1 +1 @@\n>\n>  red\n\nWhy?\n\n>+green\n>  > so\n\nNo.",
  )
}

test "the help lists --tight, which takes no value" with scenarios {
  with_tool(() => {
    expect run_command("--help").stdout.contains("  --tight  ")
    expect run_command("--tight=yes", input: "> a").exit_code == 2
  })
}

const indented = """
  > > {committee}
  > > painted green, and to build it they want us to run the usual command
  >   make bridge

  > ```
  > server:
  >   port: 80
  > \tdebug
  > ```

  > @@ -1,2 +1,2 @@
  >  - apples
  > -- pears
  > +- plums
  """

test "tight code keeps its indentation, however often it's read again" with scenarios {
  tight = """
    >>{committee}
    >>painted green, and to build it they want us to run the usual command
    >   make bridge

    >```
    >server:
    >   port: 80
    >\tdebug
    >```

    >@@ -1,2 +1,2 @@
    >  - apples
    >-- pears
    >+- plums
    """
  expect_output("--tight", "{each(indented, tight)}\n", tight)
}
