fn selected(text: Str) -> Selection { Selection.read(text) else panic("the text is well formed") }

test "an empty or malformed text, a 0 and a backward range are refused" {
  malformed = [
    "", ",", "1,", ",1", "1,,2", "-1", "1-", "1-2-3", "+1", " 1", "1, 2", "1_0", "a", "٣",
  ]
  for text in malformed { expect Selection.read(text) is none }
  for text in ["0", "00", "0-2", "1,0", "3-2", "10-9"] { expect Selection.read(text) is none }
}

test "ranges may overlap, in any order" {
  expect "{selected("7-9,02,8-12,8,4-4")}" == "2-2,4-4,7-12"
}

test "a number may be of any size" {
  huge = "9".repeat(each(19, 40, 6000))
  expect selected("2-{huge}").has(9) and selected("2-{huge}").first_past(8)?.decimal() == "9"
  expect selected(huge).first_past(8)?.decimal() == huge
  expect selected(huge).overlaps(selected("2-1{huge}"))
  expect not selected(huge).overlaps(selected("1{huge}"))
  expect Selection.read("1{huge}-{huge}") is none
}

type First = Int where 1 <= it <= 20
type Extra = Int where 0 <= it <= 5
type Drawn = List<(First, Extra)> where 1 <= it.size <= 4

fn written(ranges: Drawn) -> Selection {
  parts = ranges.map(((first, extra)) => {
    if extra == 0 { "{first}" } else { "{first}-{first + extra}" }
  })

  selected(parts.join(","))
}

fn spelled_out(ranges: Drawn) -> List<Int> {
  var numbers = List<Int>()
  for (first, extra) in ranges {
    for number in first..=first + extra { numbers.push(number) }
  }

  numbers
}

test "a selection agrees with a plain list of its numbers" (one: Drawn, other: Drawn) {
  numbers = spelled_out(one) + spelled_out(other)
  both = union([written(one), written(other)])
  for number in 0..30 {
    expect both.has(number) == numbers.has(number)
    expect both.first_past(number)?.decimal()
      == numbers.filter(each => each > number).min().map(lowest => "{lowest}")
  }

  expect written(one).overlaps(written(other))
    == spelled_out(one).any(number => spelled_out(other).has(number))
}
