// The points around an event at which pieces could trade what comes next. Each is summed up in a
// few times, so that millions of pairs can be compared.
import ./rules { Status }
import ./schedule { Cut, Schedule }
import ./span { Span }

pub data Opening {
  cut: Cut,
  status: Status,  // The one that the pieces have at the cut.
  last_used: Moment,
  free_from: Moment,
  next: Deadlines?,  // It's none if nothing comes after the cut.
  // The status that they could have at the event, if nothing came after the cut.
  at_event: Status?,
}

// By when pieces have to be back from their last use, and free, for the sessions and the booking
// that come next.
pub data Deadlines { back_by: Moment, free_by: Moment }

// Those of our own pieces of a kind, from their last use before a span to their first after it.
pub fn around(schedule: Schedule, kind: Text, span: Span) -> List<Opening> {
  var found = List<Opening>()
  for index in schedule.groups_of(kind) {
    group = schedule.groups[index]
    if not schedule.kitchen.lots[group.lot].is_owned() { continue }
    for position in group.position(span.start)..=group.position(span.end) {
      for done in 0..=group.route_to(position).size {
        found.push(Opening.at(schedule, Cut { group: index, position, done }, span))
      }
    }
  }

  found
}

fn Opening.at(schedule: Schedule, cut: Cut, span: Span) -> Opening {
  idle = schedule.idle_at(cut)
  var status = idle.status, free_from = idle.free_from()
  var at_event: Status? = if free_from <= span.start { status } else { none }
  for session in schedule.sessions_before(cut) {
    procedure = schedule.kitchen.rules.procedures[session.procedure]
    status = procedure.to
    free_from = session.span.end + procedure.wait_after
    if free_from <= span.start {
      at_event = status
    } else if session.span.start - span.end < procedure.wait_before {
      at_event = none
    }
  }

  Opening {
    cut,
    status,
    last_used: idle.since,
    free_from,
    next: deadlines(schedule, cut),
    at_event,
  }
}

fn deadlines(schedule: Schedule, cut: Cut) -> Deadlines? {
  leaves = (try schedule.groups[cut.group].bookings.get(cut.position)).span.start
  var due = Deadlines { back_by: leaves, free_by: leaves }
  for session in schedule.sessions_after(cut) {
    wait = schedule.kitchen.rules.procedures[session.procedure].wait_before
    due.back_by = min(due.back_by, session.span.start - wait)
    due.free_by = min(due.free_by, session.span.start)
  }

  due
}

// Whether all that comes next could follow a span.
pub fn Opening.is_clear_of(self, span: Span) -> Bool {
  due = @next else return true
  due.back_by >= span.end
}

// Whether these pieces could do all that comes next for the others. Sessions before the cut need a
// booking to lead to.
//
// This is the quick form of `Schedule.can_take_over`, which builds and replays the route, and is
// too slow for the search. The two must agree on every pair with the same status, so change them
// together. If this one allows more, the planner panics before it trades. If it allows less, a
// trade is missed, which trading_brute_force.tests looks for.
pub fn Opening.can_take_over(self, other: Opening) -> Bool {
  if @status != other.status { return false }
  due = other.next else return @cut.done == 0
  @last_used <= due.back_by and @free_from <= due.free_by
}

// Whether some pieces that couldn't take over from the other might from this one.
pub fn Opening.may_be_easier(self, other: Opening) -> Bool {
  theirs = other.next else return false
  ours = @next else return true
  ours.back_by > theirs.back_by or ours.free_by > theirs.free_by
}
