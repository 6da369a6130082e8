// Reads line numbers such as `2,7-9`. A number may be of any size, so a range is never spelled out.
import big { Nat }

type Range { first: Nat, last: Nat }

// Its ranges are in order, and don't overlap.
pub type Selection { ranges: List<Range> }

pub Selection is Shown {
  fn text(self) -> Text { @ranges.map(range => "{range.first}-{range.last}").join(",") }
}

pub Selection is FromText {
  misfit = "has to be line numbers from 1 and forward ranges, such as 2,7-9"

  fn read(text: Str) -> Selection? {
    var ranges = List<Range>()
    for part in text.split(',') { ranges.push(try parse_range(part)) }
    covering(ranges)
  }
}

fn parse_range(text: Str) -> Range? {
  (start, end) = text.cut('-')
  first = try Nat.parse_decimal(start, max_digits: text.size)
  last = try Nat.parse_decimal(end else start, max_digits: text.size)
  if first.is_zero() or is_below(last, first) { none } else { Range { first, last } }
}

fn is_below(number: Nat, other: Nat) -> Bool { number.compare(other) < 0 }

fn covering(take ranges: List<Range>) -> Selection {
  ranges.sort_with((range, other) => is_below(range.first, other.first))
  var merged = List<Range>()
  for range in take ranges {
    if edit merged.last() is some(before) and not is_below(before.last, range.first) {
      if is_below(before.last, range.last) { before.last = range.last }
    } else {
      merged.push(range)
    }
  }

  Selection { ranges: merged }
}

pub fn union(selections: [Selection]) -> Selection {
  covering(selections.flat_map(selection => selection.ranges))
}

pub fn Selection.is_empty(self) -> Bool { @ranges.is_empty() }

pub fn Selection.has(self, number: Size) -> Bool {
  if @is_empty() { return false }  // Most runs name no lines, and needn't make a Nat for each.
  line = Nat.from_u64(u64(number))
  @meets(line, line)
}

pub fn Selection.overlaps(self, other: Selection) -> Bool {
  other.ranges.any(range => @meets(range.first, range.last))
}

// Returns its lowest line that's past this one.
pub fn Selection.first_past(self, number: Size) -> Nat? {
  next = Nat.from_u64(u64(number) + 1)
  range = try @range_reaching(next)
  if is_below(next, range.first) { range.first } else { next }
}

fn Selection.meets(self, first: Nat, last: Nat) -> Bool {
  @range_reaching(first) is some(range) and not is_below(last, range.first)
}

// Returns the first range that ends at this line or after it.
fn Selection.range_reaching(self, line: Nat) -> read Range? {
  @ranges.get(@ranges.partition_point(range => is_below(range.last, line)))
}
