import server/scenarios { CommandResult, run_command }
import ./helpers { committee, cut_off, misjudged }
import ./main { expect_output, with_tool }

test "the report has a row for each movable line, which isn't wrapped" with scenarios {
  expect_output(each("--report", "--report --width 10"), misjudged, """
    line 2: left at 0, width 71: Margaret.
    line 5: moved from 0 to 1, width 71: works for me
    """)
}

test "a row has its own line's text and width, and the depth where that ends up" with scenarios {
  mail = """
    > > The committee met on Tuesday and agreed that the new bridge
    should
    > be painted green, although several members would have preferred
    it
    > > darker.
    """
  expect_output("--report", mail, """
    line 2: moved from 0 to 2, width 65: should
    line 3: moved from 1 to 2, width 70: be painted green, although several members would have preferred
    line 4: moved from 0 to 2, width 65: it
    """)
}

test "rows end as the mail's lines would, with no spaces around their text" with scenarios {
  mail = "\u{feff}\r\n{cut_off}\n\u{a0}all  green \t\u{a0}\r\n"
  expect_output("--report", mail, "line 3: moved from 0 to 1, width 71: all  green\r")
}

test "lines that are held back for a >From keep their numbers" with scenarios {
  mail = ">From Ann\n\n>From {committee}\npainted\n> green."
  expect_output("--report", mail, "line 4: moved from 0 to 1, width 75: painted")
}

test "an empty report is a success" with scenarios {
  mail = each("", "> Is it green?\nYes.\n")
  with_tool(() => {
    expect run_command("--report", input: mail) == CommandResult {}
  })
}
