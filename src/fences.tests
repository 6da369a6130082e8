import ./parsing { Parser }

// Returns each line's depth, with an F after it if it's fenced.
fn verdicts(mail: Str) -> Text {
  var parser = Parser.new(), results = List<Text>()
  for raw in mail.lines() {
    line = parser.read(raw)
    results.push("{line.depth}{if line.is_fenced { "F" } else { "" }}")
  }

  results.join(" ")
}

test "marks inside a fence belong to the code" {
  fence = each("```", "~~~")
  expect verdicts("{fence}py\n>>> 1\n\n| a\n{fence}\n> a") == "0F 0F 0F 0F 0F 1"
  expect verdicts("> {fence}\n> >>> 1\n>\n> {fence}\n> > a") == "1F 1F 1F 1F 2"
}

test "a shorter fence doesn't close a longer one" {
  expect verdicts("````\n```\n> a\n````\n> a") == "0F 0F 0F 0F 1"
}

test "a reply ends a fence that was left open, but a stray doesn't" {
  expect verdicts("> ```\n> f(a,\nb)\n> g()") == "1F 1F 0 1F"
  expect verdicts("> ```\n> f()\n{each("\n", ">\n")}Why?\n> > a").ends_with(" 0 2")
}

test "inline code and ornaments open no fence" {
  expect verdicts("{each("```a``` is inline", "~~~~~~~~", "~~~ Ann ~~~")}\n> a") == "0 1"
}

table Mark | text: Str {
  arrow    | ">"
  bar      | "|"
  colon    | ":"
}

table Body | text: Str {
  blank    | ""
  sentence | "So it is."
  question | "Is it?"
  cry      | "It is! "
  lead_in  | "Bob wrote:"
  cut_off  | "and so,"
  cited    | "(So it is.)"
}

type Marks = List<Mark> where it.size <= 3

// Follows the rule for bars word for word, and returns each line's depth and text.
fn model(lines: [(Marks, Body)]) -> List<(Int, Text)> {
  var read = List<(Int, Text)>(), paragraph = List<(Int, Text)>(), used = List<Mark>()
  for (marks, body) in lines {
    runs_on = paragraph.last() is some((_, above))
      and not [".", "?", "!", ":"].any(end => above.trim().ends_with(end))
    var depth = 0
    for mark in marks {
      if mark != :arrow and runs_on and not used.has(mark) { break }
      is_still_mark = paragraph.is_empty()
        or paragraph[paragraph.size - 1].1.trim().ends_with(":")
        or used.has(mark)
      is_deeper = paragraph.all(above => depth + 1 > above.0)
      if mark != :arrow and is_deeper and not is_still_mark { break }
      depth += 1
    }

    text = written(marks[depth..], body)
    used.extend(marks[..depth])
    read.push((depth, text))
    if text.is_empty() { paragraph.clear() } else { paragraph.push((depth, text)) }
  }

  read
}

fn written(marks: [Mark], body: Body) -> Text {
  marks.map(mark => "{mark.text} ").join("") + body.text
}

test "bars are marks or text, as a plain model says" (lines: List<(Marks, Body)>) {
  var parser = Parser.new()
  for at, (depth, text) in model(lines) {
    line = parser.read(written(lines[at].0, lines[at].1))
    expect line.depth == depth and line.text == text.bytes
  }
}
