// Finds ways to fit an event in among a group's bookings.
import ./kitchen { NeedId }
import ./rules { Quantity, Status }
import ./schedule { Placement, Schedule }
import ./span { Span }
import ./timeline { Booking }

// The status that a group will have during a span, or none if it isn't free for all of it.
pub fn ready_status(schedule: Schedule, index: Size, span: Span) -> Status? {
  group = schedule.groups[index]
  if not schedule.kitchen.lots[group.lot].is_on_hand(span) { return none }
  position = group.position(span.start)
  idle = group.idle_before(schedule.kitchen, position)
  if idle.since > span.start { return none }
  if group.bookings.get(position) is some(next) and next.span.start < span.end { return none }
  idle.status
}

// Places up to `wanted` pieces in the status that they will already have.
pub fn as_is(schedule: Schedule, index: Size, id: NeedId, wanted: Quantity) -> Placement? {
  kitchen = schedule.kitchen
  group = schedule.groups[index]
  need = kitchen.need(id)
  span = kitchen.events[id.event].span
  status = try ready_status(schedule, index, span)
  if not kitchen.rules.permits(need.kind, status, need.food) { return none }
  Placement {
    group: index,
    count: min(wanted, group.pieces.count()),
    position: group.position(span.start),
    booking: Booking { need: id, status, span },
  }
}
