// mendquotes [--width N] [FILE]
//
// Reads mail from the named file, or standard input if there's none, and prints it mended.
import cli
import io
import ./encodings
import ./filter { Filter }
import ./quotes { Line }
import ./rereading

type Width = Int where it >= 1, "has to be at least 1"

// Repairs the broken quoting in an email reply.
data Options {
  file: cli.FileOrDash?,  // the mail to read, in place of standard input
  width: Width = 72,      // the columns to rewrap to, including quote marks
}

Options is cli.Cli { file as "FILE", width as "-w --width" }

fn print_lines(lines: [Line], ending: Str, print: fn([u8]) fails io.Error) {
  proved require every line in lines { rereading.reads_back(line) }

  for line in lines {
    print(line.render())
    print(ending)
  }
}

fn run(options: Options) {
  var input = io.reader_or_stdin(options.file?.path())
  first = input.read_until('\n') else return
  encodings.check_first_line(first)

  // The output's lines all end as the input's first line does.
  ending = if first.ends_with("\r") { "\r\n" } else { "\n" }
  var filter = Filter.new(options.width)
  io.with_stdout(print => {
    print_lines(filter.add(first.strip_prefix("\u{feff}") else first), ending, print)
    while input.read_until('\n') is some(raw) { print_lines(filter.add(raw), ending, print) }
    print_lines(filter.finish(), ending, print)
  })
}

fn main() -> u8 {
  options = cli.read<Options>("mendquotes") catch e { return cli.report(e) }
  run(options) catch e { return io.report(1, "mendquotes: {e}") }
  0
}
