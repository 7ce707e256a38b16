// Frees pieces by moving bookings from one piece to another.
//
// Events aren't booked in order of time, so one oven may be taken on Monday and another on Tuesday,
// which leaves neither for an event that lasts both days. If the two trade all their bookings from
// Tuesday on, the second is free, and every event still has an oven in the same status.
import ./kitchen { NeedId }
import ./schedule { Cut, Schedule }
import ./span { Span }

// Pieces that are idle as the span starts hand their bookings to pieces that come back during it.
pub fn make_room(edit schedule: Schedule, kind: Text, span: Span) {
  // No event gains or loses by it.
  claim identical(schedule.kitchen, old schedule.kitchen)
  claim every id: NeedId, is_rented: Bool {
    schedule.given(id, is_rented) == (old schedule).given(id, is_rented)
  }

  for moment in departures(schedule, kind, span) {
    groups = schedule.groups_of(kind)
    cuts = groups.map(group => Cut { group, position: schedule.groups[group].position(moment) })
    returned = cuts.filter(cut => span.start < schedule.idle_at(cut).free_from() <= moment)
    for giver in cuts.filter(cut => schedule.idle_at(cut).free_from() <= span.start) {
      for taker in returned {
        if not leaves_at(schedule, giver, moment) { break }
        if not leaves_at(schedule, taker, moment) and schedule.can_trade(giver, taker) {
          schedule.trade(giver, taker)
        }
      }
    }
  }
}

// The moments during a span at which pieces of a kind go out, in order.
fn departures(schedule: Schedule, kind: Text, span: Span) -> List<Moment> {
  var moments = Set<Moment>()
  for index in schedule.groups_of(kind) {
    group = schedule.groups[index]
    for position in group.position(span.start)..group.position(span.end) {
      moments.add(group.bookings[position].span.start)
    }
  }

  moments.keys().sorted()
}

fn leaves_at(schedule: Schedule, cut: Cut, moment: Moment) -> Bool {
  schedule.groups[cut.group].bookings.get(cut.position) is some(next) and next.span.start == moment
}
