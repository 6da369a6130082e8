import ./quotes { Line }

pub fn parse_all(mail: Str) -> List<Line> { mail.lines().map(raw => quotes.parse(raw)) }

pub fn render_all(lines: [Line]) -> Text {
  lines.map(line => line.render().utf8_lossy()).join("\n")
}
