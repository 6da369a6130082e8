// Returns each line's depth, with a K after it if it's kept.
fn verdicts(mail: Str) -> Text {
  var reader = Reader.new(), results = List<Text>()
  for raw in mail.lines() {
    line = reader.parse(raw)
    results.push("{line.depth}{if line.is_fenced { "K" } else { "" }}")
  }

  results.join(" ")
}

test "marks inside a fence belong to the code" {
  fence = each("```", "~~~")
  expect verdicts("{fence}py\n>>> 1\n\n| a\n{fence}\n> a") == "0K 0K 0K 0K 0K 1"
  expect verdicts("> {fence}\n> >>> 1\n>\n> {fence}\n> > a") == "1K 1K 1K 1K 2"
}

test "a shorter fence doesn't close a longer one" {
  expect verdicts("````\n```\n> a\n````\n> a") == "0K 0K 0K 0K 1"
}

test "a reply ends a fence that was left open, but a stray doesn't" {
  expect verdicts("> ```\n> f(a,\nb)\n> g()") == "1K 1K 0 1K"
  expect verdicts("> ```\n> f()\n{each("\n", ">\n")}Why?\n> > a").ends_with(" 0 2")
}

test "inline code and ornaments open no fence" {
  expect verdicts("{each("```a``` is inline", "~~~~~~~~", "~~~ Ann ~~~")}\n> a") == "0 1"
}
