// The supervisors' time: what it's promised to, and where more work would fit.
import ./kitchen { Kitchen }
import ./rules { Quantity }
import ./span { Span }

// One supervisor carrying out one procedure, on a batch of pieces. Both are named by position.
pub data Session { procedure: Size, supervisor: Size, span: Span }

// How many pieces are in each session.
pub type Roster { loads: Map<Session, Int> }

pub fn Roster.new() -> Roster { Roster { loads: Map() } }

pub fn Roster.load(self, session: Session) -> Int { @loads.get(session) else 0 }

// How many more pieces a session could take.
pub fn Roster.room(self, kitchen: Kitchen, session: Session) -> Int {
  kitchen.rules.procedures[session.procedure].batch - @load(session)
}

pub fn Roster.add(edit self, sessions: [Session], count: Quantity) {
  for session in sessions { @loads[session] = @load(session) + count }
}

// A session that's left with no pieces is canceled, which frees its supervisor.
pub fn Roster.release(edit self, sessions: [Session], count: Quantity) {
  for session in sessions {
    left = @load(session) - count
    if left == 0 { _ = @loads.swap_remove(session) } else { @loads[session] = left }
  }
}

// The latest session of a procedure that's already planned within a window, and isn't full.
pub fn Roster.latest_to_join(self, kitchen: Kitchen, procedure: Size, window: Span) -> Session? {
  claim if result is some(found) { found.procedure == procedure and window.covers(found.span) }

  var latest: Session? = none
  for session, _ in @loads {
    if session.procedure != procedure or not window.covers(session.span) { continue }
    if is_later(session.span, latest) and @room(kitchen, session) > 0 { latest = session }
  }

  latest
}

// The latest new session that would fit within a window. The first supervisor wins a tie.
pub fn Roster.latest_to_open(self, kitchen: Kitchen, procedure: Size, window: Span) -> Session? {
  claim if result is some(found) { found.procedure == procedure and window.covers(found.span) }

  var latest: Session? = none
  for supervisor, person in kitchen.supervisors {
    for shift in reverse person.available {
      usable = shift.intersection(window) else continue
      if not is_later(usable, latest) { continue }
      session = @latest_in_shift(kitchen, procedure, supervisor, usable) else continue
      if is_later(session.span, latest) { latest = session }
    }
  }

  latest
}

fn Roster.latest_in_shift(
  self,
  kitchen: Kitchen,
  procedure: Size,
  supervisor: Size,
  shift: Span,
) -> Session? {
  work = kitchen.rules.procedures[procedure].work
  var end = shift.end
  while end - shift.start >= work {
    session = Session { procedure, supervisor, span: Span { start: end - work, end } }
    obstacle = @obstacle(kitchen, session) else return session
    end = obstacle.start
  }

  none
}

// A time of no work, or other work of the same supervisor, that's in the way of a new session.
fn Roster.obstacle(self, kitchen: Kitchen, session: Session) -> Span? {
  for closed in kitchen.rules.no_work {
    if closed.overlaps(session.span) { return closed }
  }

  for planned, _ in @loads {
    if planned.clashes(session) { return planned.span }
  }

  none
}

pub fn Session.clashes(self, other: Session) -> Bool {
  @supervisor == other.supervisor and @span.overlaps(other.span)
}

fn is_later(span: Span, rival: Session?) -> Bool { span.end > (rival else return true).span.end }
