// mendquotes [--width N] [--tight] [--report] [--keep LINES] [--join LINES] [FILE]
//
// Reads mail from the named file, or standard input if there's none, and prints it mended.
import cli
import io
import ./encodings
import ./filter { Filter }
import ./lines { Line }
import ./quotes
import ./report
import ./rereading
import ./rulings { Rulings }
import ./selections { Selection }
import ./tightening

type Width = Int where it >= 1, "has to be at least 1"

// Repairs the broken quoting in an email reply.
data Options {
  file: cli.FileOrDash?,  // the mail to read, in place of standard input
  width: Width = 72,      // the columns to rewrap to, including quote marks
  tight: Bool,            // put no space between a line's quote marks and its text
  report: Bool,           // list each line that could have moved, in place of the mail
  keep: List<Selection>,  // leave these lines with their speaker, as in 2,7-9
  join: List<Selection>,  // join each of these lines to the one above
}
  where not selections.union(keep).overlaps(selections.union(join)),
    "a line is in both --keep and --join"

Options is cli.Cli {
  file as "FILE", width as "-w --width", keep as "--keep LINES", join as "--join LINES"
}

fn print_lines(
  lines: [Line],
  edit tight: tightening.Printer?,
  ending: Str,
  print: fn([u8]) fails io.Error,
) {
  proved require every line in lines { rereading.reads_back(line) }

  if edit tight is some(printer) {
    for raw in printer.render(lines) {
      print(raw)
      print(ending)
    }
  } else {
    for line in lines {
      print(quotes.render(line))
      print(ending)
    }
  }
}

fn print_rows(rows: [report.Row], ending: Str, print: fn([u8]) fails io.Error) {
  for row in rows {
    print(row.render())
    print(ending)
  }
}

// Puts the first line and the rest of the input through the filter, and hands on what comes out.
inline fn read_mail(
  first: [u8],
  edit input: io.Reader,
  edit filter: Filter,
  handle: fn([Line]) fails io.Error,
) {
  handle(filter.add(first.strip_prefix("\u{feff}") else first))
  while input.read_until('\n') is some(raw) { handle(filter.add(raw)) }
  handle(filter.finish())
}

fn run(options: Options) {
  rulings = Rulings { kept: selections.union(options.keep), joined: selections.union(options.join) }
  var input = io.reader_or_stdin(options.file?.path())
  first = input.read_until('\n') else return rulings.check([], 0)
  encodings.check_first_line(first)

  // The output's lines all end as the input's first line does.
  ending = if first.ends_with("\r") { "\r\n" } else { "\n" }

  // A named line can fail however far down it is, and then nothing may have been printed.
  prints_at_once = rulings.is_empty() and not options.report
  var filter =
    Filter.new(options.width, rulings, wants_rows: not prints_at_once, is_tight: options.tight)
  var tight: tightening.Printer? = if options.tight { tightening.Printer.new() } else { none }
  io.with_stdout(print => {
    var held = List<Line>()
    read_mail(first, edit input, edit filter, lines => {
      if prints_at_once {
        print_lines(lines, edit tight, ending, print)
      } else if not options.report {
        held.extend(lines)
      }
    })

    if filter.rows is some(rows) {
      rulings.check(rows, filter.line_count)
      if options.report { print_rows(rows, ending, print) }
    }

    print_lines(held, edit tight, ending, print)
  })
}

fn main() -> u8 {
  options = cli.read<Options>("mendquotes") catch e { return cli.report(e) }
  run(options) catch e { return io.report(1, "mendquotes: {e}") }
  0
}
