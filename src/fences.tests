import ./helpers { filtered }
import ./parsing { Parser }

// Returns each line's depth, with an F after it if it's fenced.
fn verdicts(mail: Str) -> Text {
  var parser = Parser.new(), results = List<Text>()
  for raw in mail.lines() {
    line = parser.read(raw)
    results.push("{line.depth}{if line.is_fenced { "F" } else { "" }}")
  }

  results.join(" ")
}

test "marks inside a fence belong to the code" {
  fence = each("```", "~~~")
  expect verdicts("{fence}py\n>>> 1\n\n| a\n{fence}\n> a") == "0F 0F 0F 0F 0F 1"
  expect verdicts("> {fence}\n> >>> 1\n>\n> {fence}\n> > a") == "1F 1F 1F 1F 2"
}

test "a shorter fence doesn't close a longer one" {
  expect verdicts("````\n```\n> a\n````\n> a") == "0F 0F 0F 0F 1"
}

test "a reply ends a fence that was left open, but a stray doesn't" {
  expect verdicts("> ```\n> f(a,\nb)\n> g()") == "1F 1F 0 1F"
  expect verdicts("> ```\n> f()\n{each("\n", ">\n")}Why?\n> > a").ends_with(" 0 2")
}

test "inline code and ornaments open no fence" {
  expect verdicts("{each("```a``` is inline", "~~~~~~~~", "~~~ Ann ~~~")}\n> a") == "0 1"
}

test "fenced code is not rewrapped" {
  mail = "> ```\n> {"word ".repeat(30)}\n> more\n>\n> >>> a  b\n> ```"
  expect filtered(mail) == mail
}
