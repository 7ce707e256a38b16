// Divides a lot into groups, by the state in which its pieces come into the plan.
import ./kitchen { Lot }
import ./pieces { Pieces }
import ./timeline { Group, Idle }

// Neighbors that are alike share a group, so it doesn't matter how the entries divide the numbers.
pub fn of(index: Size, lot: Lot) -> List<Group> {
  usual = Idle { status: lot.status, since: lot.free_from() }
  var groups = List<Group>()
  for entry in lot.pieces.sorted_by(entry => entry.numbers.first) {
    extend(edit groups, index, entry.numbers.first - 1, usual)
    extend(edit groups, index, entry.numbers.last, Idle {
      status: entry.status else usual.status,
      since: entry.idle_since else usual.since,
      ready_at: entry.ready_at,
    })
  }

  extend(edit groups, index, lot.quantity, usual)
  groups
}

// Adds the pieces that follow the last group, if there are any up to `last`.
fn extend(edit groups: List<Group>, lot: Size, last: Int, initial: Idle) {
  first = (groups.last()?.pieces.last else 0) + 1
  if last < first { return }
  if groups.last()?.initial == initial {
    groups[groups.size - 1].pieces.last = last
  } else {
    groups.push(Group { lot, pieces: Pieces { first, last }, initial })
  }
}
