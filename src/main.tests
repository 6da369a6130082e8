// Runs the real main on a simulated machine. Only this file can see main, so it has the helpers
// with which other subjects' tests run the command.
import server/scenarios { CommandResult, run_command, start_command, write_file }
import ./helpers { committee, filtered }

pub fn with_tool(scene: fn()) {
  scenarios.run(main, autostart: false, files: [("mail", "> > a\n\nb\n")], scene)
}

pub fn expect_output(arguments: Str, input: Str, lines: Str) {
  with_tool(() => {
    expect run_command(arguments, input) == CommandResult { stdout: "{lines}\n" }
  })
}

pub fn expect_failure(arguments: Str, input: Str, message: Str) {
  report = each("", " --report")
  with_tool(() => {
    expect run_command("{arguments}{report}", input)
      == CommandResult { exit_code: 1, stderr: "mendquotes: {message}\n" }
  })
}

test "reads a file or standard input" with scenarios {
  with_tool(() => {
    expect run_command("mail") == CommandResult { stdout: ">> a\n\nb\n" }
    expect run_command("", input: "| a") == CommandResult { stdout: "> a\n" }
    expect run_command("-", input: "| a") == CommandResult { stdout: "> a\n" }
    expect run_command("", input: "") == CommandResult {}
  })
}

test "keeps CR LF line endings, and drops a byte-order mark" with scenarios {
  with_tool(() => {
    expect run_command("", input: "\u{feff}>a\r\n>\r\n>b").stdout == "> a\r\n>\r\n> b\r\n"
  })
}

test "mends a file that begins with a byte-order mark" with scenarios {
  with_tool(() => {
    start = committee.trim_suffix(" be")
    write_file("mail", "\u{feff}> > {start}\n> be\n> > painted green.\n\nno\n\n> Why not?")
    expect run_command("mail")
      == CommandResult { stdout: ">> {committee}\n>> painted green.\n\nno\n\n> Why not?\n" }
  })
}

test "rewraps to the width that's given" with scenarios {
  with_tool(() => {
    expect run_command("-w 9", input: "> > one two three").stdout == ">> one\n>> two\n>> three\n"
    expect run_command("--width 0").exit_code == 2
  })
}

test "reports a missing file and a wrong option" with scenarios {
  with_tool(() => {
    expect run_command("x")
      == CommandResult { exit_code: 1, stderr: "mendquotes: \"x\": no such file or folder\n" }
    expect run_command("missing")
      == CommandResult { exit_code: 1, stderr: "mendquotes: \"missing\": no such file or folder\n" }
    expect run_command("--nonsense").exit_code == 2
  })
}

test "a reader that goes away ends the tool with 141" with scenarios {
  with_tool(() => {
    process = start_command("mail")
    process.close_output()
    expect process.wait_for_exit(1m) == 141
  })
}

// Between them, these make strays, answers, verbatim lines and every kind of paragraph's end.
pub table Sample | text: Str {
  cut_off        | "> > {committee}"
  stray          | "> painted"
  resumed        | ">> green, although several members would have preferred blue."
  answer         | "Why not?"
  item           | "a) the  kitchen"
  fence          | "```"
  blank          | ""
  quoted         | "| "
}

test "the command prints just what the filter returns" (
  first: Sample,
  rest: List<Sample>,
  width: u8,
  is_crlf: Bool,
) with scenarios {
  mail = "{first.text}\n{rest.map(sample => "{sample.text}\n").join("")}"
  expected = "{filtered(mail, Int(width) + 1)}\n"
  ending = if is_crlf { "\r\n" } else { "\n" }
  with_tool(() => {
    expect run_command("-w {Int(width) + 1}", input: mail.replace("\n", ending))
      == CommandResult { stdout: expected.replace("\n", ending) }
  })
}
