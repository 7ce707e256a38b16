// The bookings that have been made so far. Every change to them goes through this module.
import ./kitchen { Kitchen }
import ./pieces { Pieces }
import ./rules { Quantity }
import ./timeline { Booking, Group }

pub type Schedule { pub readonly kitchen: Kitchen, pub readonly groups: List<Group> }

// A new booking for some of a group's pieces.
pub data Placement { group: Size, count: Quantity, position: Size, booking: Booking }

pub fn Schedule.new(take kitchen: Kitchen) -> Schedule {
  var groups = List<Group>()
  for index, lot in kitchen.lots {
    groups.push(Group { lot: index, pieces: Pieces { first: 1, last: lot.quantity } })
  }

  Schedule { kitchen, groups }
}

// The positions of the groups of one kind, by lot and then by piece number.
pub fn Schedule.groups_of(self, kind: Str) -> List<Size> {
  var found = List<Size>()
  for index, group in @groups {
    if @kitchen.lots[group.lot].kind == kind { found.push(index) }
  }

  found.sorted_by(index => (@groups[index].lot, @groups[index].pieces.first))
}

// Any of the group's pieces that aren't booked keep its position, so a list of groups that was
// made earlier still reaches them.
pub fn Schedule.book(edit self, placement: Placement) {
  index = @set_apart(placement.group, placement.count)
  @groups[index].bookings.insert(placement.position, placement.booking)
}

// Returns the position of a group that has just the first `count` pieces of this one.
fn Schedule.set_apart(edit self, index: Size, count: Quantity) -> Size {
  Pieces { first, last } = @groups[index].pieces
  if first + count > last { return index }
  @groups.push(Group { ..@groups[index], pieces: Pieces { first, last: first + count - 1 } })
  @groups[index].pieces = Pieces { first: first + count, last }
  @groups.size - 1
}
