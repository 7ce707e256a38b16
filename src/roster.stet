// The supervisors' time: what it's promised to, and where more work would fit.
import ./kitchen { Kitchen }
import ./laws
import ./rules { Quantity }
import ./span { Span }

// One supervisor carrying out one procedure, on a batch of pieces. Both are named by position.
pub data Session { procedure: Size, supervisor: Size, span: Span }

// How many pieces are in each session.
pub type Roster { loads: Map<Session, Quantity> }

pub fn Roster.new() -> Roster { Roster { loads: Map() } }

pub fn Roster.load(self, session: Session) -> Int { @loads.get(session) else 0 }

// How many more pieces a session could take.
pub fn Roster.room(self, kitchen: Kitchen, session: Session) -> Int {
  kitchen.rules.procedures[session.procedure].batch - @load(session)
}

// How many of the wanted pieces could go through all of these sessions.
pub fn Roster.room_in_all(self, kitchen: Kitchen, sessions: [Session], wanted: Int) -> Int {
  claim every session in sessions { result <= @room(kitchen, session) }

  var room = wanted
  for session in sessions { room = min(room, @room(kitchen, session)) }
  room
}

// The supervisor is available for as long as the work takes, and none of it is before the plan's
// start or in a time of no work.
pub spec fn Session.is_staffed(self, kitchen: Kitchen) -> Bool {
  procedure = kitchen.rules.procedures.get(@procedure) else return false
  supervisor = kitchen.supervisors.get(@supervisor) else return false
  @span.end - @span.start == procedure.work
    and kitchen.start <= @span.start
    and supervisor.available.any(shift => laws.is_within(@span, shift))
    and every closed in kitchen.rules.no_work { laws.are_apart(closed, @span) }
}

pub spec fn Roster.has_time_for(self, kitchen: Kitchen, session: Session) -> Bool {
  session.is_staffed(kitchen) and every other: Session {
    if @load(other) > 0 and other != session { not laws.compete(other, session) }
  }
}

// One more piece could go through a session, whether or not it's planned yet.
pub spec fn Roster.can_take(self, kitchen: Kitchen, session: Session) -> Bool {
  @has_time_for(kitchen, session)
    and @load(session) < kitchen.rules.procedures[session.procedure].batch
}

spec fn Roster.could_open(
  self,
  kitchen: Kitchen,
  procedure: Int,
  window: Span,
  session: Session,
) -> Bool {
  session.procedure == procedure
    and laws.is_within(session.span, window)
    and session.is_staffed(kitchen)
    and @is_clear(kitchen, session)
}

// A search found this session, or one that ends no earlier.
spec fn is_as_late(found: Session?, session: Session) -> Bool {
  found is some(latest) and latest.span.end >= session.span.end
}

// A session is in no time of no work, and its supervisor has nothing planned for then.
spec fn Roster.is_clear(self, kitchen: Kitchen, session: Session) -> Bool {
  every closed in kitchen.rules.no_work { laws.are_apart(closed, session.span) }
    and every other: Session {
      if @load(other) > 0 { not laws.compete(other, session) }
    }
}

// A session has time and room for `count` pieces, once they have left the sessions in `from`.
pub spec fn Roster.can_move_to(
  self,
  kitchen: Kitchen,
  session: Session,
  from: [Session],
  count: Int,
) -> Bool {
  session.is_staffed(kitchen)
    and @load(session) - count * from.count_of(session) + count
      <= kitchen.rules.procedures[session.procedure].batch
    and every other: Session {
      if @load(other) > count * from.count_of(other) and other != session {
        not laws.compete(other, session)
      }
    }
}

pub spec fn Roster.is_sound(self, kitchen: Kitchen) -> Bool {
  every session: Session {
    if @load(session) > 0 {
      @has_time_for(kitchen, session)
        and @load(session) <= kitchen.rules.procedures[session.procedure].batch
    }
  }
}

pub fn Roster.add(edit self, sessions: [Session], count: Quantity) {
  claim every session: Session {
    @load(session) == (old self).load(session) + count * sessions.count_of(session)
  }

  for session in sessions { @loads[session] = @load(session) + count }
}

pub proof fn adding_keeps_it_sound(
  kitchen: Kitchen,
  before: Roster,
  after: Roster,
  sessions: [Session],
  count: Quantity,
) {
  require before.is_sound(kitchen), laws.are_in_order(sessions)
  require every session in sessions {
    before.has_time_for(kitchen, session) and count <= before.room(kitchen, session)
  }

  require every session: Session {
    after.load(session) == before.load(session) + count * sessions.count_of(session)
  }

  claim after.is_sound(kitchen)

  prove every one in sessions {
    sessions.count_of(one) == 1
      and every other in sessions { one == other or not laws.compete(other, one) }
  }
}

// Takes pieces out of sessions. One that's left with none is canceled, which frees its supervisor.
pub fn Roster.without(self, sessions: [Session], count: Quantity) -> Roster {
  claim every session: Session {
    result.load(session) == @load(session) - count * sessions.count_of(session)
  }

  var rest = copy self
  for session in sessions {
    left = rest.load(session) - count
    if left == 0 { _ = rest.loads.swap_remove(session) } else { rest.loads[session] = left }
  }

  rest
}

// The latest session of a procedure that's already planned within a window, and isn't full.
pub fn Roster.latest_to_join(self, kitchen: Kitchen, procedure: Size, window: Span) -> Session? {
  claim if result is some(found) { found.procedure == procedure and window.covers(found.span) }
  claim if @is_sound(kitchen) and result is some(found) { @has_time_for(kitchen, found) }
  claim every other: Session {
    if other.procedure == procedure and window.covers(other.span) and @can_take(kitchen, other) {
      @load(other) == 0 or is_as_late(result, other)
    }
  }

  var latest: Session? = none
  for session, _ in @loads {
    if session.procedure != procedure or not window.covers(session.span) { continue }
    if is_later(session.span, latest) and @room(kitchen, session) > 0 { latest = session }
  }

  latest
}

// The latest new session that would fit within a window. The first supervisor wins a tie.
pub fn Roster.latest_to_open(self, kitchen: Kitchen, procedure: Size, window: Span) -> Session? {
  proved require kitchen.start <= window.start
  claim if result is some(found) { found.procedure == procedure and window.covers(found.span) }
  claim if @is_sound(kitchen) and result is some(found) { @has_time_for(kitchen, found) }
  claim every other: Session {
    if @could_open(kitchen, procedure, window, other) { is_as_late(result, other) }
  }

  var latest: Session? = none
  for supervisor, person in kitchen.supervisors {
    for shift in reverse person.available {
      usable = shift.intersection(window) else continue
      if not is_later(usable, latest) { continue }
      session = @latest_in_shift(kitchen, procedure, supervisor, usable) else continue
      if is_later(session.span, latest) { latest = session }
    }
  }

  latest
}

fn Roster.latest_in_shift(
  self,
  kitchen: Kitchen,
  procedure: Size,
  supervisor: Size,
  shift: Span,
) -> Session? {
  claim if result is some(found) {
    found.procedure == procedure
      and found.supervisor == supervisor
      and shift.covers(found.span)
      and found.span.end - found.span.start == kitchen.rules.procedures[procedure].work
      and @is_clear(kitchen, found)
  }

  claim every other: Session {
    if other.supervisor == supervisor
        and shift.covers(other.span)
        and other.span.end - other.span.start == kitchen.rules.procedures[procedure].work
        and @is_clear(kitchen, other) {
      is_as_late(result, other)
    }
  }

  work = kitchen.rules.procedures[procedure].work
  if shift.end - shift.start < work { return none }
  obstacles = @obstacles(kitchen, supervisor, shift).sorted_by(span => span.end)
  var end = shift.end
  for at, obstacle in reverse obstacles {
    invariant end <= shift.end and every passed in obstacles[at..] { end <= passed.start }
    invariant every other: Session {
      if other.supervisor == supervisor
          and shift.covers(other.span)
          and other.span.end - other.span.start == work
          and @is_clear(kitchen, other) {
        other.span.end <= end
      }
    }

    if end - obstacle.end >= work { break }
    end = min(end, obstacle.start)
  }

  if end - shift.start < work { return none }
  Session { procedure, supervisor, span: Span { start: end - work, end } }
}

// The times of no work, and a supervisor's other work, that overlap a shift.
fn Roster.obstacles(self, kitchen: Kitchen, supervisor: Size, shift: Span) -> List<Span> {
  claim every closed in kitchen.rules.no_work {
    laws.are_apart(closed, shift) or result.has(closed)
  }

  claim every other: Session {
    if @load(other) > 0 and other.supervisor == supervisor {
      laws.are_apart(other.span, shift) or result.has(other.span)
    }
  }

  claim every span in result {
    kitchen.rules.no_work.has(span) or any other: Session {
      @load(other) > 0 and other.supervisor == supervisor and other.span == span
    }
  }

  var found = kitchen.rules.no_work.filter(closed => closed.overlaps(shift))
  for planned, _ in @loads {
    if planned.span.overlaps(shift) and planned.supervisor == supervisor {
      found.push(planned.span)
    }
  }

  found
}

fn is_later(span: Span, rival: Session?) -> Bool {
  best = rival else return true
  span.end > best.span.end
}
