import server/scenarios { CommandResult, run_command }
import ./helpers { filtered }
import ./main { Sample, with_tool }

fn expect_refusal(input: [u8], reason: Str) {
  outcome = run_command("", input)
  expect outcome.exit_code == 1 and outcome.stdout == ""
  expect ["UTF-16", "line endings"].filter(each => outcome.stderr.contains(each)) == [reason]
}

test "refuses mail whose lines end in a lone CR" with scenarios {
  with_tool(() => expect_refusal("> Is it green?\r\rNo.\r", "line endings"))
}

test "refuses mail in UTF-16" with scenarios {
  with_tool(() => expect_refusal([0xff, 0xfe, '>', 0, 'a', 0, '\n', 0], "UTF-16"))
}

test "any mail in UTF-16 is refused, in either byte order" (
  first: Sample,
  rest: List<Sample>,
  is_big_endian: Bool,
) with scenarios {
  set_time_limit(120s)

  // The first of these has no NUL byte before its LF, and the others have no byte-order mark.
  start = each("\u{feff}日本\n", "a", "a\r")
  mail = "{start}{first.text}\n{rest.map(sample => sample.text).join("\n")}"
  var input = List<u8>()
  for unit in mail.to_utf16() {
    if is_big_endian { input.put_be16(unit) } else { input.put_le16(unit) }
  }

  with_tool(() => expect_refusal(input, "UTF-16"))
}

table Ending | text: Str    | has_lf: Bool {
  lf         | "\n"         | true
  cr_lf      | "\r\n"       | true
  cr         | "\r"         | false
  padded_cr  | "\r\u{a0}\t" | false
}

test "mail is refused just if a lone CR hides a line before the first LF" (
  lines: List<(Sample, Ending)>,
) with scenarios {
  mail = lines.map(((sample, ending)) => "{sample.text}{ending.text}").join("")
  last = lines.find_where(((_, ending)) => ending.has_lf) else lines.size
  hides_line = any at in 1..lines.size { at <= last and lines[at].0 != :blank }
  with_tool(() => {
    if hides_line { return expect_refusal(mail, "line endings") }
    outcome = run_command("", input: mail)
    expect outcome.exit_code == 0 and outcome.stderr == ""
    expect outcome.stdout.words().list() == filtered(mail).words().list()
  })
}

test "a NUL or a CR below the first line is no reason to refuse mail" with scenarios {
  with_tool(() => {
    expect run_command("", input: "a\n\nb\rc\n\n\u{0}")
      == CommandResult { stdout: "a\n\nb c\n\n\u{0}\n" }
  })
}
