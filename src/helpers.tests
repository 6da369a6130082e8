import ./filter { Filter }
import ./quotes { Line }

pub fn parse_all(mail: Str) -> List<Line> { mail.lines().map(raw => quotes.parse(raw)) }

pub fn render_all(lines: [Line]) -> Text {
  lines.map(line => line.render().utf8_lossy()).join("\n")
}

pub fn filtered(mail: Str, width: Int = 72) -> Text {
  var filter = Filter.new(width), output = List<Line>()
  for raw in mail.lines() { output.append(filter.add(raw)) }
  render_all(output + filter.finish())
}
