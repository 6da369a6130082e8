// Names lines of generated mail, and checks the mail and the report against each other, and against
// a model that shares no code with the filter.
import ./filter { Filter }
import ./helpers { committee, quoted, render_all, rulings_for, run_filter, spoken_words }

type Depth = Int where 0 <= it <= 3
type Width = Int where 20 <= it <= 100

data Written { depth: Int, text: Text, ruling: Ruling? }

data Outcome {
  depths: List<Int?>,  // Where each input line's words were printed, if it had any.
  rows: List<Text>,
  refusal: Refusal?,
}

// Also expects every word to survive in order, and each line's words to share a speaker.
fn outcome_of(mail: [Written], width: Int) -> Outcome {
  named = rulings_for(mail.map(line => line.ruling))
  raws = mail.map(line => copy quoted(line.text, line.depth, is_spaced: true).bytes)
  run = run_filter(Filter.new(width, named, wants_rows: true), raws)
  spoken = spoken_words(render_all(run.lines))

  var depths = List<Int?>(), expected = List<(Int, Text)>()
  for line in mail {
    start = expected.size
    for word in line.text.words() { expected.push((spoken[start].0, word)) }
    depths.push(if line.text.is_empty() { none } else { spoken[start].0 })
  }

  expect spoken == expected

  rows = run.rows else panic("rows were asked for")
  var refusal: Refusal? = none
  named.check(rows, run.line_count) catch e { refusal = e }
  Outcome { depths, rows: rows.map(row => row.render().utf8_lossy()), refusal }
}

table Phrase | text: Str {
  cut_off    | committee
  overflow   | "painted green, although several members would have preferred it to be"
  stray      | "blue"
  name       | "Margaret."
  stock      | "yes"
  cut_note   | "[snip]"
  item       | "a) the kitchen"
  indented   | "    paint it"
  signature  | "--"
  fence      | "```"
  hunk       | "@@ -1,2 +1,4 @@ static unsigned long compute_remaining(struct link *first,"
  blank      | ""
}

// Puts the lines below a full one. Only the deepest speaker has fences, so that every `>` is a
// mark.
fn written(lines: [(Depth, Phrase, Ruling?)]) -> List<Written> {
  [Written { depth: 3, text: Phrase.cut_off.text, ruling: none }]
    + lines.map(((depth, phrase, ruling)) => {
      Written { depth: if phrase is :fence { 3 } else { depth }, text: phrase.text, ruling }
    })
}

fn unnamed(mail: [Written]) -> List<Written> { mail.map(line => Written { ..line, ruling: none }) }

test "whatever is named, the report is true and each ruling is carried out or refused" (
  lines: List<(Depth, Phrase, Ruling?)>,
  width: Width,
) {
  mail = written(lines)
  outcome = outcome_of(mail, width)
  var unjoined = List<Refusal>()
  for at, line in mail {
    depth = outcome.depths[at] else line.depth
    row = outcome.rows.first_where(each => each.starts_with("line {at + 1}: "))
    if depth == line.depth {
      expect row is none or (row is some(text) and text.contains(": left at {depth}, "))
      if line.ruling is some(:join) { unjoined.push(:cannot_join(at + 1)) }
    } else {
      expect row is some(text) and text.contains(": moved from {line.depth} to {depth}, ")
      expect line.ruling is not some(:keep) and outcome.depths[at - 1] == depth
    }
  }

  expect outcome.refusal == unjoined.first()
}

test "naming lines changes no speaker in another paragraph" (
  named: List<(Depth, Phrase, Ruling?)>,
  other: List<(Depth, Phrase, Ruling?)>,
) {
  blank = Written { depth: 0, text: "", ruling: none }
  middle = written(named) + [blank]
  outer = unnamed(written(other)) + [blank]
  depths = outcome_of(outer + middle + outer, 72).depths
  expected = outcome_of(outer + unnamed(middle) + outer, 72).depths
  expect depths.first_items(outer.size) == expected.first_items(outer.size)
  expect depths.last_items(outer.size) == expected.last_items(outer.size)
}

// After a first word that's the line's own, none of these can pass for a list, code or a signature.
table Prose | rest: Str {
  short     | " too"
  sentence  | " agreed."
  narrow    | " met on Tuesday, in a"
  ragged    | " met on Tuesday and agreed that the new bridge should"
  full      | " met on Tuesday and agreed that the new bridge should stay"
  finished  | " met on Tuesday and agreed that the new bridge should go."
}

// An input line, with any others that have joined it.
data Standing { at: Int, columns: Int }

// The report that the rules give for one paragraph of prose. It takes the guesses from the output.
fn model_report(mail: [Written], printed: [Int]) -> List<Text> {
  var lines = List.filled_by(mail.size, at => {
    Standing { at, columns: 2 * mail[at].depth + mail[at].text.size }
  })

  var rows = List<(Int, Text)>()
  for depth in 0..3 {
    width = lines.filter(line => mail[line.at].depth > depth).map(line => line.columns).max() else 0
    var after = List<Standing>()
    for place, line in lines {
      own = mail[line.at]
      is_movable = own.depth == depth
        and after.last() is some(host)
        and mail[host.at].depth > depth
        and width >= 30
        and lines[place - 1].columns + 1 + own.text.cut(' ').0.size > width
      moves = is_movable
        and (own.ruling is some(:join) or (own.ruling is none and printed[line.at] != depth))
      expect moves == (own.depth == depth and printed[line.at] != depth)

      verdict = if moves { "moved from {depth} to {printed[line.at]}" } else { "left at {depth}" }
      if is_movable {
        rows.push((line.at, "line {line.at + 1}: {verdict}, width {width}: {own.text}"))
      }

      if moves {
        after[after.size - 1].columns += 1 + line.columns - 2 * depth
      } else {
        after.push(line)
      }
    }

    lines = after
  }

  rows.sorted().map(row => row.1)
}

test "just the movable lines have rows, and no others move" (
  lines: List<(Depth, Bool, Prose, Ruling?)>,
  width: Width,
) {
  var mail = List<Written>()
  for at, (depth, is_capital, prose, ruling) in lines {
    name = "{at}".bytes.map(digit => digit - '0' + 'a').utf8_lossy()
    mail.push(Written {
      depth,
      text: "{if is_capital { "Ann" } else { "ann" }}{name}{prose.rest}",
      ruling,
    })
  }

  outcome = outcome_of(mail, width)
  expect outcome.rows == model_report(mail, outcome.depths.filter_map(depth => depth))
}
