// What it means to carry a kitchen forward to a moment. A booking or a session counts, in full, if
// it begins before that moment. None of this is built into the program.
import ./kitchen { Difference, Kitchen, Lot, Supervisor }
import ./laws
import ./plan { Task }
import ./roster { Session }
import ./rules { Status }
import ./schedule { Schedule }
import ./stock { Stock, StockLine, StockState }
import ./timeline { Group, Idle }

// Every lot but a rental that's over is in the next kitchen, with each piece as the schedule left
// it. The next kitchen has no other lots.
pub spec fn has_the_stock(next: [Lot], schedule: Schedule, as_of: Moment) -> Bool {
  are_still_had(next, schedule.kitchen.lots, as_of)
    and every lot in next { has_its_pieces(lot, schedule, as_of) }
}

pub spec fn are_still_had(next: [Lot], given: [Lot], as_of: Moment) -> Bool {
  next.map(lot => Lot { ..lot, pieces: [] })
    == given
      .filter(lot => not (lot.source is :rented(offered) and offered.end <= as_of))
      .map(lot => Lot { ..lot, pieces: [] })
}

pub spec fn has_its_pieces(lot: Lot, schedule: Schedule, as_of: Moment) -> Bool {
  every group in schedule.groups {
    if is_named(schedule.kitchen, group, lot.name) { carries(lot, schedule.kitchen, group, as_of) }
  }
}

pub spec fn is_named(kitchen: Kitchen, group: Group, name: Text) -> Bool {
  kitchen.lots.get(group.lot) is some(lot) and lot.name == name
}

pub spec fn carries(lot: Lot, kitchen: Kitchen, group: Group, as_of: Moment) -> Bool {
  opaque
  every number in group.pieces.first..=group.pieces.last {
    has_its_waits(laws.initial_state(lot, number), kitchen, group, as_of)
      and if lot.source is :owned(_) {
        has_its_status(laws.initial_state(lot, number), kitchen, group, as_of)
          and has_its_last_use(laws.initial_state(lot, number), group, as_of)
      } else {
        laws.initial_state(lot, number).status == lot.status
      }
  }
}

// Each entry says something, and nothing that its lot says already.
pub spec fn gives_only_differences(lot: Lot) -> Bool {
  every entry in lot.pieces {
    entry != Difference { numbers: entry.numbers }
      and entry.status != lot.status
      and not (lot.source is :owned(since) and entry.idle_since == since)
  }
}

// Every line that names a piece gives its true state, and only a rental that's ready has no line.
pub spec fn is_stock_of(stock: Stock, schedule: Schedule) -> Bool {
  every group in schedule.groups {
    every number in group.pieces.first..=group.pieces.last {
      name = schedule.kitchen.lots[group.lot].name
      (has_line(stock.lines, name, number) or is_state(none, schedule.kitchen, group, stock.as_of))
        and every line in stock.lines {
          if names(line, name, number) {
            is_state(line.state, schedule.kitchen, group, stock.as_of)
          }
        }
    }
  }
}

pub spec fn names(line: StockLine, lot: Text, number: Int) -> Bool {
  line.lot == lot and line.numbers.first <= number <= line.numbers.last
}

pub spec fn has_line(lines: [StockLine], lot: Text, number: Int) -> Bool {
  any line in lines { names(line, lot, number) }
}

pub spec fn is_state(state: StockState?, kitchen: Kitchen, group: Group, as_of: Moment) -> Bool {
  opaque
  lot = kitchen.lots.get(group.lot) else return false
  match (lot.source, state) {
    (:owned(_), some(:owned(shown))) => {
      idle = Idle { status: shown.status, since: shown.idle_from, ready_at: shown.ready_at }
      has_its_waits(idle, kitchen, group, as_of)
        and has_its_status(idle, kitchen, group, as_of)
        and has_its_last_use(idle, group, as_of)
    }
    (:rented(offered), some(:rented(ready_at))) => has_its_waits(
      Idle { status: lot.status, since: offered.start, ready_at },
      kitchen,
      group,
      as_of,
    )
    (:rented(offered), none) =>
      has_its_waits(Idle { status: lot.status, since: offered.start }, kitchen, group, as_of)
    else => false
  }
}

// The pieces are free at just those moments when all that they've begun is over, with its wait. So
// no wait is cut short, and none is lengthened.
pub spec fn has_its_waits(state: Idle, kitchen: Kitchen, group: Group, as_of: Moment) -> Bool {
  opaque
  every moment: Moment {
    if moment >= as_of {
      laws.is_free(state, moment) == is_done(kitchen, group, as_of, moment)
    }
  }
}

pub spec fn is_done(kitchen: Kitchen, group: Group, as_of: Moment, moment: Moment) -> Bool {
  laws.is_free(group.initial, moment) and every booking in group.bookings {
    (booking.span.start >= as_of or booking.span.end <= moment) and every session in booking.route {
      session.span.start >= as_of or is_over(kitchen, session, moment)
    }
  }
}

pub spec fn is_over(kitchen: Kitchen, session: Session, moment: Moment) -> Bool {
  procedure = kitchen.rules.procedures.get(session.procedure) else return false
  moment - session.span.end >= procedure.wait_after
}

// The status is that of the last booking or session to begin, or else the one that they came with.
pub spec fn has_its_status(state: Idle, kitchen: Kitchen, group: Group, as_of: Moment) -> Bool {
  opaque
  (state.status == group.initial.status
      or any start: Moment { begins(group, start) and start < as_of })
    and every booking in group.bookings {
      (not is_last(group, booking.span.start, as_of) or state.status == booking.status)
        and every session in booking.route {
          not is_last(group, session.span.start, as_of)
            or kitchen.rules.procedures.get(session.procedure)?.to == state.status
        }
    }
}

pub spec fn begins(group: Group, start: Moment) -> Bool {
  any booking in group.bookings {
    booking.span.start == start or any session in booking.route { session.span.start == start }
  }
}

pub spec fn is_last(group: Group, start: Moment, as_of: Moment) -> Bool {
  start < as_of and every later: Moment { not (start < later < as_of and begins(group, later)) }
}

// The wait before a procedure counts from the end of the last event, or else as it did before.
pub spec fn has_its_last_use(state: Idle, group: Group, as_of: Moment) -> Bool {
  opaque
  group.initial.since <= state.since
    and every booking in group.bookings {
      booking.span.start >= as_of or booking.span.end <= state.since
    }
    and (state.since == group.initial.since or any booking in group.bookings {
      booking.span.start < as_of and booking.span.end == state.since
    })
}

// From the next start on, each supervisor has just the hours that they had, less any task under
// way. That holds with their weekly hours unchanged, so those can be worked out afresh.
pub spec fn has_the_hours(next: Kitchen, kitchen: Kitchen, tasks: [Task]) -> Bool {
  next.supervisors.size == kitchen.supervisors.size
    and every index, supervisor in kitchen.supervisors {
      are_hours_left(next.supervisors[index], supervisor, tasks, next.start)
    }
}

// A supervisor is away for the rest of a task that's under way, which no added hours can override.
pub spec fn shows_who_is_busy(next: Kitchen, tasks: [Task]) -> Bool {
  every supervisor in next.supervisors { is_away_while_busy(supervisor, tasks, next.start) }
}

pub spec fn is_away_while_busy(left: Supervisor, tasks: [Task], as_of: Moment) -> Bool {
  every task in tasks {
    if task.supervisor == left.name and task.span.start < as_of < task.span.end {
      any absence in left.away { absence.start == as_of and absence.end == task.span.end }
    }
  }
}

pub spec fn are_hours_left(
  left: Supervisor,
  given: Supervisor,
  tasks: [Task],
  as_of: Moment,
) -> Bool {
  left.name == given.name
    and left.weekly == given.weekly
    and left.available == given.available.filter(shift => shift.end > as_of)
    and every absence in left.away { absence.end > as_of }
    and every absence in given.away { absence.end <= as_of or left.away.has(absence) }
    and every moment: Moment {
      if moment >= as_of {
        laws.is_available(left, moment)
          == (laws.is_available(given, moment) and every task in tasks {
            not (task.supervisor == given.name
              and task.span.start < as_of
              and moment < task.span.end)
          })
      }
    }
}

// Each session's wait is over before the next begins, and the last one's by the deadline.
pub proof fn waits_are_kept(
  kitchen: Kitchen,
  idle: Idle,
  route: [Session],
  status: Status,
  deadline: Moment,
) {
  require laws.is_route(kitchen, idle, route, status, deadline)
  claim every session in route { is_over(kitchen, session, deadline) }
  claim every later in 0..route.size {
    every earlier in 0..later { is_over(kitchen, route[earlier], route[later].span.start) }
  }

  if route.last() is some(last) {
    spec from = kitchen.rules.procedures[last.procedure].from
    waits_are_kept(kitchen, idle, route[..route.size - 1], from, last.span.start)
  }
}

// The bookings before a position, and their sessions, are over by the time that the next route
// starts from. Those after it begin no sooner than the booking at that position.
pub proof fn position_divides(kitchen: Kitchen, group: Group, position: Size) {
  require laws.is_lawful(kitchen, group), position <= group.bookings.size

  spec idle = laws.idle_before(group.initial, group.bookings, position)

  claim position == 0 or laws.is_free(group.initial, group.bookings[position - 1].span.start)
  claim every at in 0..position {
    group.bookings[at].span.end <= idle.since and every session in group.bookings[at].route {
      is_over(kitchen, session, group.bookings[position - 1].span.start)
    }
  }

  claim every at in position + 1..group.bookings.size {
    every session in group.bookings[at].route {
      group.bookings[position].span.start < session.span.start
    }
  }

  timeline.bookings_are_in_order(kitchen, kitchen.lots[group.lot], group.initial, group.bookings)
  prove every at, booking in group.bookings {
    every session in booking.route { is_over(kitchen, session, booking.span.start) }
  } by {
    waits_are_kept(
      kitchen,
      laws.idle_before(group.initial, group.bookings, at),
      booking.route,
      booking.status,
      booking.span.start,
    )
  }
}
