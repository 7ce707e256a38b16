// The terms that the claims are written in. None of this is built into the program.
//
// Some terms look like the planner's own helpers, such as `Rules.permits`. They're kept apart on
// purpose, so that a slip in a helper can't change the rule that it's judged by.
//
// `has_blanks` and `has_repeats` are an exception. They use `naming.key`, as the check on names
// does, so a slip there would change both. Which names match is only tested, in naming.tests.
import ./kitchen { Difference, Kitchen, Lot, NeedId, Supervisor }
import ./naming
import ./pieces { Pieces }
import ./roster { Session }
import ./rules { Food, Status }
import ./span { Span }
import ./timeline { Booking, Fit, Group, Idle }

// One entry in the supervisor's list names the kind, the status and the food together.
pub spec fn is_permitted(kitchen: Kitchen, kind: Text, status: Status, food: Food) -> Bool {
  any use in kitchen.rules.uses {
    use.kinds.has(kind) and use.status == status and use.foods.has(food)
  }
}

pub spec fn are_apart(one: Span, other: Span) -> Bool {
  one.end <= other.start or other.end <= one.start
}

pub spec fn is_within(inner: Span, outer: Span) -> Bool {
  outer.start <= inner.start and inner.end <= outer.end
}

// Two sessions would need one supervisor at the same time.
pub spec fn compete(one: Session, other: Session) -> Bool {
  one.supervisor == other.supervisor and not are_apart(one.span, other.span)
}

// The pieces are back from their last use, and any `ready_at` has come.
pub spec fn is_free(idle: Idle, moment: Moment) -> Bool {
  idle.since <= moment and (idle.ready_at else moment) <= moment
}

// Listed procedures take the pieces from one status to the next, and end in `status` by the
// deadline. Each has its wait since the last use, and its wait before whatever follows it.
pub spec fn is_route(
  kitchen: Kitchen,
  idle: Idle,
  route: [Session],
  status: Status,
  deadline: Moment,
) -> Bool {
  claim if result { is_free(idle, deadline) and are_in_order(route) }
  claim if result {
    every session in route {
      is_free(idle, session.span.start) and session.span.end <= deadline
    }
  }

  last = route.last() else return idle.status == status and is_free(idle, deadline)
  procedure = kitchen.rules.procedures.get(last.procedure) else return false
  procedure.to == status
    and last.span.start - idle.since >= procedure.wait_before
    and deadline - last.span.end >= procedure.wait_after
    and is_route(kitchen, idle, route[..route.size - 1], procedure.from, last.span.start)
}

pub spec fn is_for_kind(kitchen: Kitchen, session: Session, kind: Text) -> Bool {
  kitchen.rules.procedures.get(session.procedure) is some(procedure) and procedure.kinds.has(kind)
}

pub spec fn may_convert(kitchen: Kitchen, lot: Lot, route: [Session]) -> Bool {
  every session in route {
    lot.source is :owned(_) and is_for_kind(kitchen, session, lot.kind)
  }
}

// The span is the whole of the event, which needs this kind for a food that the status permits.
pub spec fn may_serve(kitchen: Kitchen, lot: Lot, id: NeedId, status: Status, span: Span) -> Bool {
  event = kitchen.events.get(id.event) else return false
  need = event.needs.get(id.need) else return false
  span == event.span
    and need.kind == lot.kind
    and is_permitted(kitchen, need.kind, status, need.food)
    and if lot.source is :rented(offered) { is_within(span, offered) } else { true }
}

// The state in which one piece comes into the plan: as its entry says, and otherwise as its lot
// does.
pub spec fn initial_state(lot: Lot, number: Int) -> Idle {
  since = match lot.source {
    :owned(last_used) => last_used
    :rented(offered) => offered.start
  }

  entry = lot.pieces.first_where(entry => entry.numbers.first <= number <= entry.numbers.last)
    else return Idle { status: lot.status, since }
  Idle {
    status: entry.status else lot.status,
    since: entry.idle_since else since,
    ready_at: entry.ready_at,
  }
}

pub spec fn begins_as_given(lot: Lot, group: Group) -> Bool {
  every number in group.pieces.first..=group.pieces.last {
    initial_state(lot, number) == group.initial
  }
}

pub spec fn idle_before(initial: Idle, bookings: [Booking], position: Int) -> Idle {
  previous = bookings.get(position - 1) else return initial
  Idle { status: previous.status, since: previous.span.end }
}

pub spec fn may_follow(kitchen: Kitchen, lot: Lot, idle: Idle, booking: Booking) -> Bool {
  may_serve(kitchen, lot, booking.need, booking.status, booking.span)
    and may_convert(kitchen, lot, booking.route)
    and is_route(kitchen, idle, booking.route, booking.status, booking.span.start)
}

pub spec fn are_lawful(kitchen: Kitchen, lot: Lot, initial: Idle, bookings: [Booking]) -> Bool {
  every position, booking in bookings {
    may_follow(kitchen, lot, idle_before(initial, bookings, position), booking)
  }
}

// The new booking follows from the one before it, and the one after it follows from the new one.
pub spec fn fits(kitchen: Kitchen, group: Group, fit: Fit, span: Span) -> Bool {
  idle = idle_before(group.initial, group.bookings, fit.position)
  back = Idle { status: fit.status, since: span.end }
  fit.position <= group.bookings.size
    and is_route(kitchen, idle, fit.route_in, fit.status, span.start)
    and if group.bookings.get(fit.position) is some(next) {
      is_route(kitchen, back, fit.route_out, next.status, next.span.start)
    } else {
      fit.route_out.is_empty()
    }
}

pub spec fn may_insert(kitchen: Kitchen, group: Group, id: NeedId, fit: Fit) -> Bool {
  event = kitchen.events.get(id.event) else return false
  lot = kitchen.lots.get(group.lot) else return false
  may_serve(kitchen, lot, id, fit.status, event.span)
    and may_convert(kitchen, lot, fit.route_in)
    and may_convert(kitchen, lot, fit.route_out)
    and fits(kitchen, group, fit, event.span)
}

pub spec fn is_lawful(kitchen: Kitchen, group: Group) -> Bool {
  kitchen.lots.get(group.lot) is some(lot)
    and are_lawful(kitchen, lot, group.initial, group.bookings)
}

pub spec fn size_of(range: Pieces) -> Int { range.last + 1 - range.first }

pub spec fn total_of(ranges: [Pieces]) -> Int { ranges.sum(range => size_of(range)) }

pub spec fn has_number(ranges: [Pieces], number: Int) -> Bool {
  any range in ranges { range.first <= number <= range.last }
}

pub spec fn is_in(group: Group, lot: Int, number: Int) -> Bool {
  group.lot == lot and group.pieces.first <= number <= group.pieces.last
}

pub spec fn pieces_of(groups: [Group], lot: Int) -> Int {
  groups.sum(group => if group.lot == lot { size_of(group.pieces) } else { 0 })
}

// The first event has a lower number for its priority, or the same one and is listed earlier.
pub spec fn is_ahead(kitchen: Kitchen, first: Int, second: Int) -> Bool {
  one = kitchen.events.get(first) else return false
  other = kitchen.events.get(second) else return false
  one.priority < other.priority or (one.priority == other.priority and first < second)
}

// How many pieces a need asks for. One that doesn't exist asks for none.
pub spec fn asked(kitchen: Kitchen, id: NeedId) -> Int {
  event = kitchen.events.get(id.event) else return 0
  need = event.needs.get(id.need) else return 0
  need.quantity
}

pub spec fn is_rental(kitchen: Kitchen, index: Int) -> Bool {
  kitchen.lots.get(index) is some(lot) and lot.source is :rented(_)
}

pub spec fn pieces_for(kitchen: Kitchen, groups: [Group], id: NeedId, is_rented: Bool) -> Int {
  groups.sum(group => if is_rental(kitchen, group.lot) == is_rented {
    size_of(group.pieces) * trips(group.bookings, id)
  } else {
    0
  })
}

pub spec fn trips(bookings: [Booking], id: NeedId) -> Int {
  bookings.count(booking => booking.need == id)
}

pub spec fn pieces_in(groups: [Group], session: Session) -> Int {
  groups.sum(group => size_of(group.pieces) * visits(group.bookings, session))
}

pub spec fn visits(bookings: [Booking], session: Session) -> Int {
  bookings.sum(booking => booking.route.count_of(session))
}

pub spec fn are_in_order(sessions: [Session]) -> Bool {
  every later in 0..sessions.size {
    every earlier in 0..later { sessions[earlier].span.end <= sessions[later].span.start }
  }
}

pub spec fn are_distinct(names: [Text]) -> Bool {
  every later in 0..names.size {
    every earlier in 0..later { names[earlier] != names[later] }
  }
}

pub spec fn has_blanks(names: [Text]) -> Bool {
  any name in names { naming.key(name).is_empty() }
}

pub spec fn has_repeats(names: [Text]) -> Bool {
  any later in 0..names.size {
    any earlier in 0..later { naming.key(names[earlier]) == naming.key(names[later]) }
  }
}

// The entries name pieces of the lot, none of them twice, and give a rental no more than
// `ready_at`.
pub spec fn has_valid_pieces(lot: Lot) -> Bool {
  every entry in lot.pieces {
    entry.numbers.last <= lot.quantity
      and (lot.source is :owned(_) or (entry.status is none and entry.idle_since is none))
  } and name_no_piece_twice(lot.pieces)
}

pub spec fn name_no_piece_twice(entries: [Difference]) -> Bool {
  every number: Int { mentions(entries, number) <= 1 }
}

pub spec fn mentions(entries: [Difference], number: Int) -> Int {
  entries.count(entry => entry.numbers.first <= number <= entry.numbers.last)
}

pub spec fn follow_each_other(entries: [Difference]) -> Bool {
  every later in 0..entries.size {
    every earlier in 0..later { entries[earlier].numbers.last < entries[later].numbers.first }
  }
}

pub proof fn sorting_shows_repeats(sorted: [Difference]) {
  require every later in 0..sorted.size {
    every earlier in 0..later { sorted[earlier].numbers.first <= sorted[later].numbers.first }
  }

  claim name_no_piece_twice(sorted) == follow_each_other(sorted)

  if sorted.last() is some(last) {
    spec rest = sorted[..sorted.size - 1]
    sorting_shows_repeats(rest)

    prove every entry in rest {
      entry.numbers.last < last.numbers.first or mentions(sorted, last.numbers.first) > 1
    }
  }
}

pub spec fn is_valid(kitchen: Kitchen) -> Bool {
  not has_blanks(kitchen.supervisors.map(supervisor => supervisor.name))
    and not has_blanks(kitchen.lots.map(lot => lot.name))
    and not has_blanks(kitchen.events.map(event => event.name))
    and not has_blanks(kitchen.rules.procedures.map(procedure => procedure.name))
    and not has_repeats(kitchen.supervisors.map(supervisor => supervisor.name))
    and not has_repeats(kitchen.lots.map(lot => lot.name))
    and not has_repeats(kitchen.events.map(event => event.name))
    and every event in kitchen.events { kitchen.start <= event.span.start }
    and every lot in kitchen.lots { has_valid_pieces(lot) }
}

pub spec fn is_available(supervisor: Supervisor, moment: Moment) -> Bool {
  (is_during(supervisor.available, moment) or is_during(supervisor.weekly, moment))
    and not is_during(supervisor.away, moment)
}

spec fn is_during(spans: [Span], moment: Moment) -> Bool {
  any span in spans { span.start <= moment < span.end }
}

// They differ at most in how each supervisor's time is cut into spans. In the first, `available`
// alone says when they can work.
pub spec fn is_same_kitchen(one: Kitchen, other: Kitchen) -> Bool {
  identical(one, Kitchen { ..other, supervisors: one.supervisors })
    and one.supervisors.size == other.supervisors.size
    and every index, supervisor in one.supervisors {
      supervisor.name == other.supervisors[index].name
        and supervisor.weekly.is_empty()
        and supervisor.away.is_empty()
        and every moment: Moment {
          is_available(supervisor, moment) == is_available(other.supervisors[index], moment)
        }
    }
}
