import ./filter { Filter }
import ./quotes { Line }
import ./rulings { Ruling, Rulings }
import ./selections { Selection }
import ./tightening { Printer }

pub fn parse_all(mail: Str) -> List<Line> { mail.lines().map(raw => quotes.parse(raw)) }

pub fn render_all(lines: [Line]) -> Text {
  lines.map(line => line.render().utf8_lossy()).join("\n")
}

pub fn filtered(mail: Str, width: Int = 72) -> Text {
  var filter = Filter.new(width), output = List<Line>()
  for raw in mail.lines() { output.append(filter.add(raw)) }
  render_all(output + filter.finish())
}

pub fn filtered_tight(mail: Str, width: Int = 72) -> Text {
  var filter = Filter.new(width, is_tight: true), output = List<Line>(), printer = Printer.new()
  for raw in mail.lines() { output.append(filter.add(raw)) }
  printer.render(output + filter.finish()).map(raw => raw.utf8_lossy()).join("\n")
}

// Takes each line's ruling, in order.
pub fn rulings_for(lines: [Ruling?]) -> Rulings {
  Rulings { kept: lines_with(lines, :keep), joined: lines_with(lines, :join) }
}

fn lines_with(lines: [Ruling?], wanted: Ruling) -> Selection {
  var found = List<Selection>()
  for at, ruling in lines {
    if ruling == wanted {
      found.push(Selection.read("{at + 1}") else panic("it's a number"))
    }
  }

  selections.union(found)
}
