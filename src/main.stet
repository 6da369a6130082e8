// mendquotes [--width N] [--report] [FILE]
//
// Reads mail from the named file, or standard input if there's none, and prints it mended.
import cli
import io
import ./encodings
import ./filter { Filter }
import ./quotes { Line }
import ./report
import ./rereading

type Width = Int where it >= 1, "has to be at least 1"

// Repairs the broken quoting in an email reply.
data Options {
  file: cli.FileOrDash?,  // the mail to read, in place of standard input
  width: Width = 72,      // the columns to rewrap to, including quote marks
  report: Bool,           // list each line that could have moved, in place of the mail
}

Options is cli.Cli { file as "FILE", width as "-w --width" }

fn print_lines(lines: [Line], ending: Str, print: fn([u8]) fails io.Error) {
  proved require every line in lines { rereading.reads_back(line) }

  for line in lines {
    print(line.render())
    print(ending)
  }
}

fn print_rows(rows: [report.Row], ending: Str, print: fn([u8]) fails io.Error) {
  for row in rows {
    print(row.render())
    print(ending)
  }
}

// Puts the first line and the rest of the input through the filter, and hands on what comes out.
inline fn read_mail(
  first: [u8],
  edit input: io.Reader,
  edit filter: Filter,
  handle: fn([Line]) fails io.Error,
) {
  handle(filter.add(first.strip_prefix("\u{feff}") else first))
  while input.read_until('\n') is some(raw) { handle(filter.add(raw)) }
  handle(filter.finish())
}

fn run(options: Options) {
  var input = io.reader_or_stdin(options.file?.path())
  first = input.read_until('\n') else return
  encodings.check_first_line(first)

  // The output's lines all end as the input's first line does.
  ending = if first.ends_with("\r") { "\r\n" } else { "\n" }
  var filter = Filter.new(options.width, options.report)
  io.with_stdout(print => {
    read_mail(first, edit input, edit filter, lines => {
      if not options.report { print_lines(lines, ending, print) }
    })

    if filter.rows is some(rows) { print_rows(rows, ending, print) }
  })
}

fn main() -> u8 {
  options = cli.read<Options>("mendquotes") catch e { return cli.report(e) }
  run(options) catch e { return io.report(1, "mendquotes: {e}") }
  0
}
