// What happens to a piece of equipment over time.
import ./carrying
import ./kitchen { Kitchen, Lot, NeedId }
import ./laws
import ./pieces { Pieces }
import ./roster { Session }
import ./rules { Status }
import ./span { Span }

// Pieces of one lot that begin in the same state and have the same bookings, which are in order of
// time. Planning by groups makes a thousand plates no more work than one oven.
pub data Group { lot: Size, pieces: Pieces, initial: Idle, bookings: List<Booking> = [] }

// A trip to an event, and the status that the pieces have there. Its route is the sessions, if any,
// that give them that status after their last use.
pub data Booking { need: NeedId, status: Status, span: Span, route: List<Session> }

// A way to put a new booking among the others. `route_out` replaces the route of the next one.
pub data Fit { position: Size, status: Status, route_in: List<Session>, route_out: List<Session> }

// The state that pieces are in after their last use. A `ready_at` holds them back, but doesn't
// restart the wait before a procedure.
pub data Idle { status: Status, since: Moment, ready_at: Moment? = none }

// When the pieces can first go out or be worked on.
pub fn Idle.free_from(self) -> Moment { max(@since, @ready_at else @since) }

// Where a booking that starts at this moment would go among the others.
pub fn Group.position(self, start: Moment) -> Size {
  claim result <= @bookings.size

  @bookings.partition_point(booking => booking.span.start < start)
}

pub fn Group.idle_before(self, position: Size) -> Idle {
  if position == 0 { return @initial }
  previous = @bookings[position - 1]
  Idle { status: previous.status, since: previous.span.end }
}

// The sessions that lead up to a position. There are none after the last booking.
pub fn Group.route_to(self, position: Size) -> [Session] {
  if position < @bookings.size { @bookings[position].route } else { [] }
}

// The state that the pieces are left in by the events and sessions that begin before a moment.
pub fn Group.idle_as_of(self, kitchen: Kitchen, moment: Moment) -> Idle {
  proved require laws.is_lawful(kitchen, self)
  claim carrying.has_its_waits(result, kitchen, self, moment)
  claim carrying.has_its_status(result, kitchen, self, moment)
  claim carrying.has_its_last_use(result, self, moment)

  position = @position(moment)
  idle = @idle_before(position)
  route = @route_to(position)
  proof bookings_are_in_order(kitchen, kitchen.lots[@lot], @initial, @bookings)
  prove every at, booking in @bookings { (booking.span.start < moment) == (at < position) }
  proof carrying.position_divides(kitchen, self, position)
  prove every session in route { carrying.begins(self, session.span.start) }
  last = route.last_where(session => session.span.start < moment) else return idle
  proof carrying.waits_are_kept(
    kitchen,
    idle,
    route,
    @bookings[position].status,
    @bookings[position].span.start,
  )
  procedure = kitchen.rules.procedures[last.procedure]
  Idle { status: procedure.to, since: idle.since, ready_at: last.span.end + procedure.wait_after }
}

pub fn Group.has_time_for(self, kitchen: Kitchen, fit: Fit, span: Span) -> Bool {
  if not kitchen.lots[@lot].is_on_hand(span) { return false }
  idle = @idle_before(fit.position)
  if not leads_to(kitchen, idle, fit.route_in, fit.status, span.start) { return false }
  next = @bookings.get(fit.position) else return fit.route_out.is_empty()
  back = Idle { status: fit.status, since: span.end }
  leads_to(kitchen, back, fit.route_out, next.status, next.span.start)
}

pub fn Group.bookings_with(self, kitchen: Kitchen, need: NeedId, fit: Fit) -> List<Booking> {
  proved require laws.is_lawful(kitchen, self), laws.may_insert(kitchen, self, need, fit)
  claim laws.are_lawful(kitchen, kitchen.lots[@lot], @initial, result)
  claim every session: Session {
    laws.visits(result, session) + @route_to(fit.position).count_of(session)
      == laws.visits(@bookings, session) + (fit.route_in + fit.route_out).count_of(session)
  }

  claim every id: NeedId {
    laws.trips(result, id) == laws.trips(@bookings, id) + Int(id == need)
  }

  span = kitchen.events[need.event].span
  var bookings = copy @bookings
  if fit.position < bookings.size { bookings[fit.position].route = fit.route_out }
  bookings.insert(fit.position, Booking { need, status: fit.status, span, route: fit.route_in })
  bookings
}

// Whether a route leaves idle pieces in a status by a deadline, with every wait kept.
pub fn leads_to(
  kitchen: Kitchen,
  idle: Idle,
  route: [Session],
  status: Status,
  deadline: Moment,
) -> Bool {
  claim result == laws.is_route(kitchen, idle, route, status, deadline)

  var wanted = status, due = deadline
  for session in reverse route {
    procedure = kitchen.rules.procedures.get(session.procedure) else return false
    has_rested = session.span.start - idle.since >= procedure.wait_before
    is_in_time = due - session.span.end >= procedure.wait_after
    if not (procedure.to == wanted and has_rested and is_in_time) { return false }
    wanted = procedure.from
    due = session.span.start
  }

  idle.status == wanted and idle.free_from() <= due
}

// There's only one place among a group's bookings where another could go.
pub proof fn position_is_forced(kitchen: Kitchen, group: Group, fit: Fit, span: Span) {
  require laws.is_lawful(kitchen, group), laws.fits(kitchen, group, fit, span)
  claim every position, booking in group.bookings {
    (booking.span.start < span.start) == (position < fit.position)
  }

  bookings_are_in_order(kitchen, kitchen.lots[group.lot], group.initial, group.bookings)
}

pub proof fn bookings_are_in_order(kitchen: Kitchen, lot: Lot, initial: Idle, bookings: [Booking]) {
  require laws.are_lawful(kitchen, lot, initial, bookings)
  claim every later in 0..bookings.size {
    every earlier in 0..later { bookings[earlier].span.end <= bookings[later].span.start }
  }

  if not bookings.is_empty() {
    bookings_are_in_order(kitchen, lot, initial, bookings[..bookings.size - 1])
  }
}
