// Finds ways to fit an event in among a group's bookings.
import ./kitchen { NeedId }
import ./rules { Quantity }
import ./schedule { Placement, Schedule }
import ./timeline { Booking, can_follow }

// Places up to `wanted` pieces in the status that they will already have.
pub fn as_is(schedule: Schedule, index: Size, id: NeedId, wanted: Quantity) -> Placement? {
  kitchen = schedule.kitchen
  group = schedule.groups[index]
  need = kitchen.need(id)
  span = kitchen.events[id.event].span
  position = group.position(span.start)
  idle = group.idle_before(kitchen, position)
  booking = Booking { need: id, status: idle.status, span }
  if not can_follow(idle, booking) { return none }
  if not kitchen.rules.permits(need.kind, booking.status, need.food) { return none }
  if group.bookings.get(position) is some(next) and next.span.start < span.end { return none }
  Placement { group: index, count: min(wanted, group.pieces.count()), position, booking }
}
