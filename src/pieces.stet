// The pieces of a lot have numbers, since two that look alike can differ in status or in how long
// they've rested.
import ./laws
import ./rules { Quantity }

// The pieces from first to last, including both.
pub data Pieces { first: Quantity, last: Quantity } where first <= last

pub fn Pieces.count(self) -> Quantity { @last - @first + 1 }

// Sorts ranges that have no piece in common, and joins those that touch.
pub fn joined(ranges: [Pieces]) -> List<Pieces> {
  claim every number: Int {
    laws.has_number(result, number) == laws.has_number(ranges, number)
  }

  claim laws.total_of(result) == laws.total_of(ranges)

  var merged = List<Pieces>()
  sorted = ranges.sorted_by(range => range.first)
  for at, range in sorted {
    invariant laws.total_of(merged) == laws.total_of(sorted[..at])
    invariant every number: Int {
      laws.has_number(merged, number) == laws.has_number(sorted[..at], number)
    }

    if not merged.is_empty() and merged[merged.size - 1].last + 1 == range.first {
      merged[merged.size - 1].last = range.last
    } else {
      merged.push(range)
    }
  }

  merged
}

test "only ranges that touch are joined" {
  apart = Pieces { first: 7, last: 9 }
  expect joined([apart, Pieces { first: 3, last: 5 }, Pieces { first: 1, last: 2 }])
    == [Pieces { first: 1, last: 5 }, apart]
}
