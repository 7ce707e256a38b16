// Divides a lot into groups, by the state in which its pieces come into the plan.
import ./kitchen { Lot }
import ./laws
import ./pieces { Pieces }
import ./timeline { Group, Idle }

// The groups have each of the lot's pieces up to `last` once, in the state that the lot gives it.
pub spec fn divide(groups: [Group], index: Size, lot: Lot, last: Int) -> Bool {
  groups.sum(group => laws.size_of(group.pieces)) == last
    and (groups.last()?.pieces.last else 0) == last
    and every group in groups {
      group.lot == index
        and group.pieces.last <= last
        and group.bookings.is_empty()
        and laws.begins_as_given(lot, group)
    }
    and every number: Int {
      groups.count(group => laws.is_in(group, index, number)) == Int(1 <= number <= last)
    }
}

// Neighbors that are alike share a group, so it doesn't matter how the entries divide the numbers.
pub fn of(index: Size, lot: Lot) -> List<Group> {
  proved require laws.has_valid_pieces(lot)
  claim divide(result, index, lot, lot.quantity)

  usual = Idle { status: lot.status, since: lot.free_from() }
  var groups = List<Group>()
  sorted = lot.pieces.sorted_by(entry => entry.numbers.first)
  prove every number: Int {
    laws.mentions(sorted, number) == laws.mentions(lot.pieces, number)
  }

  proof laws.sorting_shows_repeats(sorted)
  for at, entry in sorted {
    invariant divide(groups, index, lot, sorted.get(at - 1)?.numbers.last else 0)

    spec done = sorted.get(at - 1)?.numbers.last else 0
    prove every other in lot.pieces {
      other == entry or other.numbers.last <= done or other.numbers.first > entry.numbers.last
    }

    extend(edit groups, index, entry.numbers.first - 1, usual)
    extend(edit groups, index, entry.numbers.last, Idle {
      status: entry.status else usual.status,
      since: entry.idle_since else usual.since,
      ready_at: entry.ready_at,
    })
  }

  extend(edit groups, index, lot.quantity, usual)
  groups
}

// Adds the pieces that follow the last group, if there are any up to `last`.
fn extend(edit groups: List<Group>, lot: Size, last: Int, initial: Idle) {
  spec done = (old groups).last()?.pieces.last else 0

  claim every whole: Lot {
    if divide(old groups, lot, whole, done)
        and done <= last
        and every number in done + 1..=last { laws.initial_state(whole, number) == initial } {
      divide(groups, lot, whole, last)
    }
  }

  first = (groups.last()?.pieces.last else 0) + 1
  if last < first { return }
  if groups.last()?.initial == initial {
    groups[groups.size - 1].pieces.last = last
  } else {
    groups.push(Group { lot, pieces: Pieces { first, last }, initial })
  }
}
