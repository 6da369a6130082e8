// Tries `--keep` and `--join`. For generated mail, it checks the mail and the report against each
// other, and against a model that shares no code with the filter.
import server/scenarios { CommandResult, run_command }
import ./filter { Filter }
import ./helpers {
  committee, cut_off, misjudged, quoted, render_all, rulings_for, run_filter, spoken_words,
}
import ./main { expect_failure, expect_output, with_tool }

type Depth = Int where 0 <= it <= 3
type Width = Int where 20 <= it <= 100

data Written { depth: Int, text: Text, ruling: Ruling? }

data Outcome {
  depths: List<Int?>,  // Where each input line's words were printed, if it had any.
  rows: List<Text>,
  refusal: Refusal?,
}

// Also expects every word to survive in order, and each line's words to share a speaker.
fn outcome_of(mail: [Written], width: Int) -> Outcome {
  named = rulings_for(mail.map(line => line.ruling))
  raws = mail.map(line => copy quoted(line.text, line.depth, is_spaced: true).bytes)
  run = run_filter(Filter.new(width, named, wants_rows: true), raws)
  spoken = spoken_words(render_all(run.lines))

  var depths = List<Int?>(), expected = List<(Int, Text)>()
  for line in mail {
    start = expected.size
    for word in line.text.words() { expected.push((spoken[start].0, word)) }
    depths.push(if line.text.is_empty() { none } else { spoken[start].0 })
  }

  expect spoken == expected

  rows = run.rows else panic("rows were asked for")
  var refusal: Refusal? = none
  named.check(rows, run.line_count) catch e { refusal = e }
  Outcome { depths, rows: rows.map(row => row.render().utf8_lossy()), refusal }
}

table Phrase | text: Str {
  cut_off    | committee
  overflow   | "painted green, although several members would have preferred it to be"
  stray      | "blue"
  name       | "Margaret."
  stock      | "yes"
  cut_note   | "[snip]"
  item       | "a) the kitchen"
  indented   | "    paint it"
  signature  | "--"
  fence      | "```"
  hunk       | "@@ -1,2 +1,4 @@ static unsigned long compute_remaining(struct link *first,"
  blank      | ""
}

// Puts the lines below a full one. Only the deepest speaker has fences, so that every `>` is a
// mark.
fn written(lines: [(Depth, Phrase, Ruling?)]) -> List<Written> {
  [Written { depth: 3, text: Phrase.cut_off.text, ruling: none }]
    + lines.map(((depth, phrase, ruling)) => {
      Written { depth: if phrase is :fence { 3 } else { depth }, text: phrase.text, ruling }
    })
}

fn unnamed(mail: [Written]) -> List<Written> { mail.map(line => Written { ..line, ruling: none }) }

test "whatever is named, the report is true and each ruling is carried out or refused" (
  lines: List<(Depth, Phrase, Ruling?)>,
  width: Width,
) {
  mail = written(lines)
  outcome = outcome_of(mail, width)
  var unjoined = List<Refusal>()
  for at, line in mail {
    depth = outcome.depths[at] else line.depth
    row = outcome.rows.first_where(each => each.starts_with("line {at + 1}: "))
    if depth == line.depth {
      expect row is none or (row is some(text) and text.contains(": left at {depth}, "))
      if line.ruling is some(:join) { unjoined.push(:cannot_join(at + 1)) }
    } else {
      expect row is some(text) and text.contains(": moved from {line.depth} to {depth}, ")
      expect line.ruling is not some(:keep) and outcome.depths[at - 1] == depth
    }
  }

  expect outcome.refusal == unjoined.first()
}

test "naming lines changes no speaker in another paragraph" (
  named: List<(Depth, Phrase, Ruling?)>,
  other: List<(Depth, Phrase, Ruling?)>,
) {
  blank = Written { depth: 0, text: "", ruling: none }
  middle = written(named) + [blank]
  outer = unnamed(written(other)) + [blank]
  depths = outcome_of(outer + middle + outer, 72).depths
  expected = outcome_of(outer + unnamed(middle) + outer, 72).depths
  expect depths.first_items(outer.size) == expected.first_items(outer.size)
  expect depths.last_items(outer.size) == expected.last_items(outer.size)
}

// After a first word that's the line's own, none of these can pass for a list, code or a signature.
table Prose | rest: Str {
  short     | " too"
  sentence  | " agreed."
  narrow    | " met on Tuesday, in a"
  ragged    | " met on Tuesday and agreed that the new bridge should"
  full      | " met on Tuesday and agreed that the new bridge should stay"
  finished  | " met on Tuesday and agreed that the new bridge should go."
}

// An input line, with any others that have joined it.
data Standing { at: Int, columns: Int }

// The report that the rules give for one paragraph of prose. It takes the guesses from the output.
fn model_report(mail: [Written], printed: [Int]) -> List<Text> {
  var lines = List.filled_by(mail.size, at => {
    Standing { at, columns: 2 * mail[at].depth + mail[at].text.size }
  })

  var rows = List<(Int, Text)>()
  for depth in 0..3 {
    width = lines.filter(line => mail[line.at].depth > depth).map(line => line.columns).max() else 0
    var after = List<Standing>()
    for place, line in lines {
      own = mail[line.at]
      is_movable = own.depth == depth
        and after.last() is some(host)
        and mail[host.at].depth > depth
        and width >= 30
        and lines[place - 1].columns + 1 + own.text.cut(' ').0.size > width
      moves = is_movable
        and (own.ruling is some(:join) or (own.ruling is none and printed[line.at] != depth))
      expect moves == (own.depth == depth and printed[line.at] != depth)

      verdict = if moves { "moved from {depth} to {printed[line.at]}" } else { "left at {depth}" }
      if is_movable {
        rows.push((line.at, "line {line.at + 1}: {verdict}, width {width}: {own.text}"))
      }

      if moves {
        after[after.size - 1].columns += 1 + line.columns - 2 * depth
      } else {
        after.push(line)
      }
    }

    lines = after
  }

  rows.sorted().map(row => row.1)
}

test "just the movable lines have rows, and no others move" (
  lines: List<(Depth, Bool, Prose, Ruling?)>,
  width: Width,
) {
  var mail = List<Written>()
  for at, (depth, is_capital, prose, ruling) in lines {
    name = "{at}".bytes.map(digit => digit - '0' + 'a').utf8_lossy()
    mail.push(Written {
      depth,
      text: "{if is_capital { "Ann" } else { "ann" }}{name}{prose.rest}",
      ruling,
    })
  }

  outcome = outcome_of(mail, width)
  expect outcome.rows == model_report(mail, outcome.depths.filter_map(depth => depth))
}

test "a joined line moves, and a kept one stays" with scenarios {
  arguments = each("--join 2 --keep 5,7-8", "--keep 5 --join 2,2-2 --keep 3")
  expect_output(arguments, misjudged, misjudged.replace("Margaret", "> Margaret").trim_end())
}

test "a joined line takes its strays along, and its overflow follows" with scenarios {
  mail = """
    > > The committee met on Tuesday and agreed that the new bridge
    should
    > be painted green, although several members would have preferred
    something
    > darker.
    """
  expect_output("--report --join 3 --width 40", mail, """
    line 2: moved from 0 to 2, width 65: should
    line 3: moved from 1 to 2, width 70: be painted green, although several members would have preferred
    line 4: moved from 0 to 2, width 65: something
    line 5: moved from 1 to 2, width 70: darker.
    """)
}

const overflowing = """
  > {committee}
  painted green, although several members wanted something a lot darker.
  Work will begin in the spring, once the river has gone down and the old
  paint has been stripped.

  """

test "overflow follows a joined line, and stays with a kept one" with scenarios {
  expect_output(
    "--report --join 3 --keep 7",
    "{overflowing}\n{overflowing}",
    """
      line 2: moved from 0 to 1, width 71: painted green, although several members wanted something a lot darker.
      line 3: moved from 0 to 1, width 71: Work will begin in the spring, once the river has gone down and the old
      line 4: moved from 0 to 1, width 71: paint has been stripped.
      line 7: left at 0, width 71: painted green, although several members wanted something a lot darker.
      """,
  )
}

test "lines that move anyway may be joined, and are rewrapped" with scenarios {
  expect_output("--join 2-4 --width 60", overflowing, """
    > The committee met on Tuesday and agreed that the new
    > bridge should be painted green, although several members
    > wanted something a lot darker. Work will begin in the
    > spring, once the river has gone down and the old paint has
    > been stripped.
    """)
}

test "a kept line gets its strays back, and is rewrapped" with scenarios {
  full = "> painted green, although several members would have preferred it to be"
  expect_output("--keep 2", ">{cut_off}\n{full}\nblue.", ">{cut_off}\n{full}\n> blue.")
}

test "naming a line neither adds nor removes a sign of damage" with scenarios {
  expect_output(
    "--report --keep 2",
    "{cut_off}\npainted\n{cut_off}\nAnn's.",
    "line 2: left at 0, width 71: painted\nline 4: moved from 0 to 1, width 71: Ann's.",
  )
  expect_output(
    "--report --join 2",
    "{cut_off}\nBob's.\n{cut_off}\nAnn's.",
    "line 2: moved from 0 to 1, width 71: Bob's.\nline 4: left at 0, width 71: Ann's.",
  )
}

test "a line that isn't movable can't be joined" with scenarios {
  mail = "Hello Bob,\n\n{cut_off}\n> painted green, or\nblue.\n"
  number = each(1..=5)
  expect_failure("--join {number}", mail, "line {number} can't be joined")
}

test "a kept line's overflow, a set-off answer and a remark can't be joined" with scenarios {
  (arguments, mail) = each(
    ("--join 3 --keep 2", "{overflowing}"),
    ("--join 3", "{cut_off}\n\ngreen"),
    ("--join 3", "> @@ -1 +1 @@\n> +{committee}\nthis needs a lock"),
  )
  expect_failure(arguments, mail, "line 3 can't be joined")
}

test "the lowest line that fails either way is named" with scenarios {
  (arguments, message) = each(
    ("--keep 5-9", "no line 9"),
    ("--keep 30,20-25 --join 12", "no line 12"),
    ("--keep 9 --join 8,7,2", "line 7 can't be joined"),
    ("--keep 1-99999999999999999999", "no line 9"),
    ("--join {"9".repeat(300)}", "no line {"9".repeat(300)}"),
  )
  expect_failure(arguments, misjudged, message)
}

test "an empty mail has no first line" with scenarios {
  expect_failure(each("--keep 1", "--join 1"), "", "no line 1")
}

test "wrong LINES, or a line that's in both options, is a wrong option" with scenarios {
  arguments =
    each("--keep 4-5 --join 2,5", "--keep=", "--join 2,", "--join 0", "--keep 5-4", "--keep")
  with_tool(() => {
    outcome = run_command(arguments, input: misjudged)
    expect outcome.exit_code == 2 and outcome.stdout == ""
  })
}
