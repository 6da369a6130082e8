// A mailbox file writes `>From` for a line's first word `From`. That looks like a quote, and it is
// one if its paragraph has other quoted lines.
import ./spacing

pub fn is_escaped_from(raw: [u8]) -> Bool {
  rest = raw.strip_prefix(">From") else return false
  rest.starts_with(" ") or spacing.starts_with_unusual_space(rest)
}

// Whether it may be escaped once its spaces are plain, which drops a zero-width one before the `>`.
pub fn could_be_escaped(raw: [u8]) -> Bool {
  raw.starts_with(">From") or (spacing.starts_with_unusual_space(raw) and raw.contains(">From"))
}
