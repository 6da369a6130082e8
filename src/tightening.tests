import server/scenarios { CommandResult, run_command }
import ./helpers { committee, filtered, misjudged }
import ./main { Sample, expect_failure, expect_output, with_tool }

fn filtered_tight(mail: Str, width: Int = 72) -> Text { filtered(mail, width, is_tight: true) }

test "code loses its space, unless it begins with another" {
  code = each("\treturn 0", "| a | b |", ":-)")
  expect filtered_tight("> > {code}") == ">>{code}"

  indented = each("    return 0", "   > x", "  | x = 1", " | a | b |")
  expect filtered_tight("> > {indented}") == ">> {indented}"
}

test "the first space after the marks isn't indentation, even in another's tight quote" {
  expect filtered_tight(">```\n>a:\n> b:\n>  c:\n>```") == ">```\n>a:\n>b:\n>  c:\n>```"
}

test "blank and unquoted lines are printed as ever" {
  mail = each(">", ">>   ", "> \t", "  ", "  a", ">From Ann")
  expect filtered_tight(mail) == mail
}

test "a line keeps its space if its text would otherwise read as a mark" {
  code = each("  > x", "  >>> print(x)", " | A -> 1", " : x", " |")
  expect filtered_tight("> {code}\n> Why?") == "> {code}\n>Why?"
}

test "a mark that the reader will know for the writer's own needs a space only if indented" {
  (bar, printed) = each(("| A -> 1", ">| A -> 1"), (" | A -> 1", ">  | A -> 1"))
  expect filtered_tight("> let f = function\n> {bar}") == ">let f = function\n{printed}"
  expect filtered_tight("> ```\n> >>> a\n>   > b\n> ```") == ">```\n>>>> a\n>   > b\n>```"
}

test "a quoted From keeps its space, if nothing else shows it to be a quote" {
  mail = each("> From Monday on.", "> From\u{a0}Monday on.\nYes.", "Yes.\n> From Monday on.")
  expect filtered_tight("> Why?\n>\n{mail}\n\n> When?") == ">Why?\n>\n{mail}\n\n>When?"
  expect filtered_tight("> From Ann.\n> From Bob.") == "> From Ann.\n>From Bob."
  expect filtered_tight("> ```\n>\n> From Ann.\n```\n> ```") == ">```\n>\n> From Ann.\n```\n>```"
  expect filtered_tight("> ```\n>\n> From Ann.\n> >") == ">```\n>\n> From Ann.\n>>"
}

test "any other From loses its space" {
  mail = each("> From Ann.\n> Why?", "> Why?\n> From Ann.", ">> From Ann.", "> From: Ann", "> From")
  expect filtered_tight(mail) == mail.replace("> ", ">")
}

test "a From that keeps its space still fits the width" {
  expect filtered_tight("> From Monday on.", 17) == "> From Monday on."
  expect filtered_tight("> From Monday on.", 16) == ">From Monday\n>on."
  expect filtered_tight("> From Monday on. Why?", 16) == ">From Monday on.\n>Why?"
}

test "a patch keeps only its context's spaces, even where it carries on below a comment" {
  expect filtered_tight("> @@ -1 +1 @@\n>  red\n\nWhy?\n\n>  green\n> +blue")
    == ">@@ -1 +1 @@\n>  red\n\nWhy?\n\n>  green\n>+blue"
}

test "a quote in a patch's context keeps its space, as the lines around it do" {
  expect filtered_tight("> @@ -1 +1 @@\n>  red\n\nWhy?\n\n>  green\n>  blue\n>  > so\n>\n>  grey")
    == ">@@ -1 +1 @@\n>  red\n\nWhy?\n\n>  green\n>  blue\n>  > so\n>\n>  grey"
}

test "each hunk's first line loses its space" {
  expect filtered_tight("> @@ -1 +1 @@\n>\n>  red\n> @@ -9 +9 @@\n>  > so")
    == ">@@ -1 +1 @@\n>\n>  red\n>@@ -9 +9 @@\n>  > so"
}

test "tight mail is mended, and has no space after its marks" with scenarios {
  mail = """
    > > The committee met on Tuesday and agreed that the new bridge
    should
    > be
    > > painted green, although several members would have preferred
    > something
    > > darker.
    >
    | Does that suit you?

    Yes.

    """
  expect_output("--tight --width 60", mail, """
    >>The committee met on Tuesday and agreed that the new
    >>bridge should be painted green, although several members
    >>would have preferred something darker.
    >
    >Does that suit you?

    Yes.
    """)
}

test "only a tight quote is wrapped with the column that's saved" with scenarios {
  quote = "The bridge is green now and the river is low.\n"
  expect_output(
    "--tight --width 24",
    "> {quote}\nThe old bridge is not red any more.\n",
    ">The bridge is green now\n>and the river is low.\n\nThe old bridge is not\nred any more.",
  )
  expect_output("--width 24", ">{quote}", "> The bridge is green\n> now and the river is\n> low.")
}

test "a tight line whose marks fill the width isn't wrapped" with scenarios {
  mail = "> > > red or green\n\n> > > > red or green\n"
  expect_output("--tight --width 4", mail, ">>>red\n>>>or\n>>>green\n\n>>>>red or green")
}

test "tight lists, code and signatures lose only their space" with scenarios {
  list = "> - paint the bridge before the spring\n> - strip the rails"
  mail = "{list}\n>\n> total = width * height;\n>\n> -- \n> Ann Lee\n> Acme Inc."
  expect_output("--tight --width 20", "{mail}\n", mail.replace("> ", ">"))
}

const indented_code = """
  > > {committee}
  > > painted green, and to build it they want us to run the usual command
  >   make bridge

  > ```
  > server:
  >   port: 80
  > \tdebug
  > ```

  > @@ -1,2 +1,2 @@
  >  - apples
  > -- pears
  > +- plums
  """

test "tight code keeps its indentation, however often it's read again" with scenarios {
  tight = """
    >>{committee}
    >>painted green, and to build it they want us to run the usual command
    >   make bridge

    >```
    >server:
    >   port: 80
    >\tdebug
    >```

    >@@ -1,2 +1,2 @@
    >  - apples
    >-- pears
    >+- plums
    """
  expect_output("--tight", "{each(indented_code, tight)}\n", tight)
}

test "a tight fence goes on below a comment that has its own" with scenarios {
  from = "> From Monday on, the bridge is shut."
  comment = "Try this:\n```\n>>> paint(rails)\n```"
  expect_output(
    "--tight",
    "{from}\n\n> ```\n> >>> paint(bridge)\n\n{comment}\n\n> > 42\n> ```\n>\n> > Is it green?\n",
    "{from}\n\n>```\n>>>> paint(bridge)\n\n{comment}\n\n>> 42\n>```\n>\n>>Is it green?",
  )
}

test "a tight patch of several paragraphs comes out in order" with scenarios {
  expect_output(
    each("--tight", "--tight --keep 1"),
    "> Hello.\n\n> @@ -1 +1 @@\n>\n>  red\n\nWhy?\n\n> +green\n>  > so\n\nNo.\n",
    ">Hello.\n\n>@@ -1 +1 @@\n>\n>  red\n\nWhy?\n\n>+green\n>  > so\n\nNo.",
  )
}

test "tight mail keeps its line endings" with scenarios {
  mail = "| | Is it green?\r\n|\r\n| Not yet.\r\n\r\nIt is now.\r\n"
  expect_output("--tight", mail, ">>Is it green?\r\n>\r\n>Not yet.\r\n\r\nIt is now.\r")
}

test "lines of tight mail can be named and reported" with scenarios {
  mail = misjudged.trim_suffix("\n> Is it green?\nYes.\n")
  expect_output("--tight --join 2 --keep 5", mail, """
    >When the figures have been checked, please send the full report on to
    >Margaret.

    >The build fails on the older machines whenever the cache directory is
    works for me
    """)
  expect_output("--report --tight", mail, """
    line 2: left at 0, width 71: Margaret.
    line 5: moved from 0 to 1, width 71: works for me
    """)
  expect_failure("--tight --join 4", mail, "line 4 can't be joined")
}

test "--tight changes no row, and only the spaces of lines that fit anyway" (lines: List<Sample>)
    with scenarios {
  mail = lines.map(sample => "{sample.text}\n").join("")
  with_tool(() => {
    expect run_command("--report --tight", input: mail) == run_command("--report", input: mail)

    spaced = run_command("-w 99999", input: mail).stdout
    if not lines.has(:fence) {
      expect run_command("-w 99999 --tight", input: mail).stdout == spaced.replace("> ", ">")
    }
  })
}

test "the help lists --tight, which takes no value" with scenarios {
  with_tool(() => {
    expect run_command("--help").stdout.contains("  --tight  ")
    expect run_command("--tight=yes", input: "> a").exit_code == 2
  })
}
