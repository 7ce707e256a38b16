// Finds the sessions that would take idle pieces to another status by a deadline.
//
// Work goes as late as it can. That keeps pieces useful in their old status for longest, and leaves
// the supervisors' early hours for early events.
import ./kitchen { Kitchen }
import ./laws
import ./roster { Roster, Session }
import ./rules { Status }
import ./span { Span }
import ./timeline { Idle }

// Idle pieces could go through a session, which would give them a status by a deadline.
spec fn is_step(
  kitchen: Kitchen,
  roster: Roster,
  kind: Text,
  idle: Idle,
  session: Session,
  to: Status,
  deadline: Moment,
) -> Bool {
  procedure = kitchen.rules.procedures.get(session.procedure) else return false
  procedure.from == idle.status
    and procedure.to == to
    and procedure.kinds.has(kind)
    and laws.is_free(idle, session.span.start)
    and session.span.start - idle.since >= procedure.wait_before
    and deadline - session.span.end >= procedure.wait_after
    and roster.can_take(kitchen, session)
}

spec fn is_detour(
  kitchen: Kitchen,
  roster: Roster,
  kind: Text,
  idle: Idle,
  first: Session,
  via: Status,
  second: Session,
  to: Status,
  deadline: Moment,
) -> Bool {
  via != idle.status
    and via != to
    and is_step(kitchen, roster, kind, idle, first, via, second.span.start)
    and is_step(kitchen, roster, kind, Idle { ..idle, status: via }, second, to, deadline)
}

// The pieces could have a status by a deadline, after at most two sessions.
pub spec fn is_reachable(
  kitchen: Kitchen,
  roster: Roster,
  kind: Text,
  idle: Idle,
  to: Status,
  deadline: Moment,
) -> Bool {
  if idle.status == to { return laws.is_free(idle, deadline) }
  any only: Session { is_step(kitchen, roster, kind, idle, only, to, deadline) }
    or any via: Status, first: Session, second: Session {
      is_detour(kitchen, roster, kind, idle, first, via, second, to, deadline)
    }
}

// A longer route passes through some status twice, so it can be cut short.
pub proof fn two_sessions_are_enough(
  kitchen: Kitchen,
  roster: Roster,
  kind: Text,
  idle: Idle,
  route: [Session],
  to: Status,
  deadline: Moment,
) {
  require laws.is_route(kitchen, idle, route, to, deadline)
  require every session in route {
    laws.is_for_kind(kitchen, session, kind) and roster.can_take(kitchen, session)
  }

  claim is_reachable(kitchen, roster, kind, idle, to, deadline)

  if route.last() is some(last) {
    spec from = kitchen.rules.procedures[last.procedure].from
    two_sessions_are_enough(
      kitchen,
      roster,
      kind,
      idle,
      route[..route.size - 1],
      from,
      last.span.start,
    )
  }
}

// There are three statuses, so two procedures reach any that can be reached. One is preferred.
pub fn find(
  kitchen: Kitchen,
  roster: Roster,
  kind: Text,
  idle: Idle,
  to: Status,
  deadline: Moment,
) -> List<Session>? {
  claim if result is some(route) {
    laws.is_route(kitchen, idle, route, to, deadline)
      and every session in route { laws.is_for_kind(kitchen, session, kind) }
  }

  claim if roster.is_sound(kitchen) and result is some(route) {
    every session in route { roster.has_time_for(kitchen, session) }
  }

  claim if roster.is_sound(kitchen) and is_reachable(kitchen, roster, kind, idle, to, deadline) {
    result is not none
  }

  if idle.free_from() > deadline { return none }
  if idle.status == to { return [] }
  if choices(kitchen, roster, kind, idle, to, deadline).first() is some(only) { return [only] }

  for tried, via in Status.all {
    invariant every one: Session, passed: Status, two: Session {
      if roster.is_sound(kitchen) and Int(passed) < tried {
        not is_detour(kitchen, roster, kind, idle, one, passed, two, to, deadline)
      }
    }

    if via == idle.status or via == to { continue }
    seconds = choices(kitchen, roster, kind, Idle { ..idle, status: via }, to, deadline)
    for position, second in seconds {
      invariant every passed in 0..position {
        every one: Session {
          not (roster.is_sound(kitchen)
            and is_step(kitchen, roster, kind, idle, one, via, seconds[passed].span.start))
        }
      }

      if choices(kitchen, roster, kind, idle, via, second.span.start).first() is some(first) {
        return [first, second]
      }
    }
  }

  none
}

// No route between two statuses has fewer sessions than this.
pub fn least_size(kitchen: Kitchen, kind: Text, from: Status, to: Status) -> Size {
  if from == to { return 0 }
  is_direct = kitchen.rules.procedures.any(
    procedure => procedure.from == from and procedure.to == to and procedure.kinds.has(kind)
  )
  if is_direct { 1 } else { 2 }
}

// Sessions that would each make the change alone. Those that are planned already come first, since
// they cost no more of a supervisor's time.
pub fn choices(
  kitchen: Kitchen,
  roster: Roster,
  kind: Text,
  idle: Idle,
  to: Status,
  deadline: Moment,
) -> List<Session> {
  claim every session in result {
    laws.is_route(kitchen, idle, [session], to, deadline)
      and laws.is_for_kind(kitchen, session, kind)
  }

  claim if roster.is_sound(kitchen) {
    every session in result { roster.has_time_for(kitchen, session) }
  }

  claim every other: Session {
    if roster.is_sound(kitchen) and is_step(kitchen, roster, kind, idle, other, to, deadline) {
      any session in result { session.span.start >= other.span.start }
    }
  }

  var to_join = List<Session>(), to_open = List<Session>()
  for index, procedure in kitchen.rules.procedures {
    invariant every other: Session {
      if roster.is_sound(kitchen)
          and other.procedure < index
          and is_step(kitchen, roster, kind, idle, other, to, deadline) {
        any session in to_join { session.span.start >= other.span.start }
          or any session in to_open { session.span.start >= other.span.start }
      }
    }

    if procedure.from != idle.status or procedure.to != to { continue }
    if not procedure.kinds.has(kind) { continue }
    earliest = max(idle.since + procedure.wait_before, max(idle.free_from(), kitchen.start))
    window = Span.between(earliest, deadline - procedure.wait_after) else continue
    if roster.latest_to_join(kitchen, index, window) is some(session) { to_join.push(session) }
    if roster.latest_to_open(kitchen, index, window) is some(session) { to_open.push(session) }
  }

  to_join + to_open
}
