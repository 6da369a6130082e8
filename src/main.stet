// mendquotes [FILE]
//
// Reads mail from the named file, or standard input if there's none, and prints it mended.
import cli
import io
import ./quotes

// Repairs the broken quoting in an email reply.
data Options {
  file: cli.FileOrDash?,  // the mail to read, in place of standard input
}

Options is cli.Cli { file as "FILE" }

fn run(options: Options) {
  var input = io.reader_or_stdin(options.file?.path())
  io.with_stdout(print => {
    // The output's lines all end as the input's first line does.
    var ending: Str? = none
    while input.read_until('\n') is some(raw) {
      line_ending = ending else if raw.ends_with("\r") { "\r\n" } else { "\n" }
      content = if ending is none { raw.strip_prefix("\u{feff}") else raw } else { raw[..] }
      ending = line_ending
      print(quotes.parse(content.strip_suffix("\r") else content).render())
      print(line_ending)
    }
  })
}

fn main() -> u8 {
  options = cli.read<Options>("mendquotes") catch e { return cli.report(e) }
  run(options) catch e { return io.report(1, "mendquotes: {e}") }
  0
}
