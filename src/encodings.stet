// Refuses mail that can't be split into lines at LF, since mending it would ruin it.
import ./spacing

pub table Unreadable | message: LogLine {
  utf16              | "the mail is in UTF-16, so convert it to UTF-8 first"
  lone_cr            | "the mail's line endings are lone CRs, so convert them to LF first"
}

Unreadable is Shown {
  fn text(self) -> LogLine { @message }
}

// Takes all that comes before the mail's first LF, and fails if it shows the mail to be unreadable.
pub fn check_first_line(raw: [u8]) {
  if raw is [0xff, 0xfe, ..] | [0xfe, 0xff, ..] or raw.has(0) { fail Unreadable.utf16 }
  if spacing.with_plain_edges(raw).trim_end().has('\r') { fail Unreadable.lone_cr }
}
