// The lines on which the user overrules mending's guesses.
import big { Nat }
import system
import ./report
import ./selections { Selection }

// A kept line is one that `--keep` names, and a joined line one that `--join` does.
pub type Ruling = keep | join

pub data Rulings {
  kept: Selection = selections.union([]),
  joined: Selection = selections.union([]),
}

pub type Refusal = no_line(Nat) | cannot_join(Int)

Refusal is Shown {
  fn text(self) -> LogLine {
    match self {
      :no_line(number) => "no line {system.unquoted_line(number.decimal())}"
      :cannot_join(number) => "line {number} can't be joined"
    }
  }
}

pub fn Rulings.is_empty(self) -> Bool { @kept.is_empty() and @joined.is_empty() }

pub fn Rulings.on(self, number: Size) -> Ruling? {
  if @kept.has(number) { :keep } else if @joined.has(number) { :join } else { none }
}

// Takes the whole mail's rows, and fails for the lowest line whose ruling wasn't carried out.
pub fn Rulings.check(self, rows: [report.Row], line_count: Size) {
  claim if succeeds {
    every number in 1..=line_count {
      if @joined.has(number) {
        any row in rows {
          row.line.number == number and row.final_depth != row.line.depth
        }
      }
    }
  }

  var moved = Set<Int>()
  for row in rows {
    if row.has_moved() { moved.add(row.line.number) }
  }

  for number in 1..line_count + 1 {
    if @joined.has(number) and not moved.has(number) { fail Refusal.cannot_join(number) }
  }

  named = selections.union([@kept, @joined])
  if named.first_past(line_count) is some(number) { fail Refusal.no_line(number) }
}
