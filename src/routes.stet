// Finds the sessions that would take idle pieces to another status by a deadline.
//
// Work goes as late as it can. That keeps pieces useful in their old status for longest, and leaves
// the supervisors' early hours for early events.
import ./kitchen { Kitchen }
import ./laws
import ./roster { Roster, Session }
import ./rules { Status }
import ./span { Span }
import ./timeline { Idle }

// There are three statuses, so two procedures reach any that can be reached. One is preferred.
pub fn find(
  kitchen: Kitchen,
  roster: Roster,
  kind: Text,
  idle: Idle,
  to: Status,
  deadline: Moment,
) -> List<Session>? {
  claim if result is some(route) {
    laws.is_route(kitchen, idle, route, to, deadline)
      and every session in route { laws.is_for_kind(kitchen, session, kind) }
  }

  claim if roster.is_sound(kitchen) and result is some(route) {
    every session in route { roster.has_time_for(kitchen, session) }
  }

  if idle.since > deadline { return none }
  if idle.status == to { return [] }
  if choices(kitchen, roster, kind, idle, to, deadline).first() is some(only) { return [only] }

  for via in Status.all {
    if via == idle.status or via == to { continue }
    for second in choices(kitchen, roster, kind, Idle { ..idle, status: via }, to, deadline) {
      if choices(kitchen, roster, kind, idle, via, second.span.start).first() is some(first) {
        return [first, second]
      }
    }
  }

  none
}

// Sessions that would each make the change alone. Those that are planned already come first, since
// they cost no more of a supervisor's time.
fn choices(
  kitchen: Kitchen,
  roster: Roster,
  kind: Text,
  idle: Idle,
  to: Status,
  deadline: Moment,
) -> List<Session> {
  claim every session in result {
    laws.is_route(kitchen, idle, [session], to, deadline)
      and laws.is_for_kind(kitchen, session, kind)
  }

  claim if roster.is_sound(kitchen) {
    every session in result { roster.has_time_for(kitchen, session) }
  }

  var to_join = List<Session>(), to_open = List<Session>()
  for index, procedure in kitchen.rules.procedures {
    if procedure.from != idle.status or procedure.to != to { continue }
    if not procedure.kinds.has(kind) { continue }
    earliest = max(idle.since + procedure.wait_before, kitchen.start)
    window = Span.between(earliest, deadline - procedure.wait_after) else continue
    if roster.latest_to_join(kitchen, index, window) is some(session) { to_join.push(session) }
    if roster.latest_to_open(kitchen, index, window) is some(session) { to_open.push(session) }
  }

  to_join + to_open
}
