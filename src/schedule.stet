// The bookings that have been made so far. Every change to them goes through this module.
import ./kitchen { Kitchen, NeedId }
import ./pieces { Pieces }
import ./roster { Roster }
import ./rules { Quantity }
import ./timeline { Booking, Fit, Group }

pub type Schedule {
  pub readonly kitchen: Kitchen,
  pub readonly groups: List<Group>,
  pub readonly roster: Roster,
}

// A new booking for some of a group's pieces.
pub data Placement { group: Size, count: Quantity, need: NeedId, fit: Fit }

pub fn Schedule.new(take kitchen: Kitchen) -> Schedule {
  var groups = List<Group>()
  for index, lot in kitchen.lots {
    groups.push(Group { lot: index, pieces: Pieces { first: 1, last: lot.quantity } })
  }

  Schedule { kitchen, groups, roster: Roster.new() }
}

// The positions of the groups of one kind, by lot and then by piece number.
pub fn Schedule.groups_of(self, kind: Str) -> List<Size> {
  var found = List<Size>()
  for index, group in @groups {
    if @kitchen.lots[group.lot].kind == kind { found.push(index) }
  }

  found.sorted_by(index => (@groups[index].lot, @groups[index].pieces.first))
}

// Any of the group's pieces that aren't booked keep its position, so a list of groups that was
// made earlier still reaches them.
pub fn Schedule.book(edit self, placement: Placement) {
  Placement { group, count, need, fit } = placement
  index = @set_apart(group, count)
  @roster.release(@groups[index].route_to(fit.position), count)
  @roster.add(fit.route_in + fit.route_out, count)
  @groups[index].insert(need, @kitchen.events[need.event].span, fit)
}

// Returns the position of a group that has just the first `count` pieces of this one.
fn Schedule.set_apart(edit self, index: Size, count: Quantity) -> Size {
  Pieces { first, last } = @groups[index].pieces
  if first + count > last { return index }
  @groups.push(Group { ..@groups[index], pieces: Pieces { first, last: first + count - 1 } })
  @groups[index].pieces = Pieces { first: first + count, last }
  @groups.size - 1
}
