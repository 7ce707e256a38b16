// Promises that follow from other claims: about any schedule, about weekly hours, and about a saved
// kitchen that's edited. Nothing calls them, and they aren't built into the program.
import ./carrying
import ./kitchen { Kitchen, Lot }
import ./laws
import ./plan { Task }
import ./planner
import ./rules { Status }
import ./schedule { Schedule }
import ./timeline { Booking, Group, Idle }

// At no moment do events hold more of a lot's pieces than it has.
pub proof fn never_overbooked(schedule: Schedule, lot: Size, moment: Moment) {
  require lot < schedule.kitchen.lots.size
  claim schedule.groups.sum(group => pieces_out(group, lot, moment))
    <= schedule.kitchen.lots[lot].quantity

  prove every group in schedule.groups { events_at(group.bookings, moment) <= 1 } by {
    one_event_at_a_time(
      schedule.kitchen,
      schedule.kitchen.lots[group.lot],
      group.initial,
      group.bookings,
      moment,
    )
  }
}

// A piece never goes from one event to the next in another status, as from meat to dairy, unless a
// supervisor who was available converted it in between.
pub proof fn no_change_without_a_supervisor(schedule: Schedule, index: Size, position: Size) {
  require index < schedule.groups.size, position < schedule.groups[index].bookings.size

  spec group = schedule.groups[index]
  spec booking = group.bookings[position]
  spec before = laws.idle_before(group.initial, group.bookings, position)

  claim booking.status == before.status or not booking.route.is_empty()
  claim every session in booking.route {
    before.since <= session.span.start
      and session.span.end <= booking.span.start
      and schedule.roster.has_time_for(schedule.kitchen, session)
  }

  prove every session in booking.route { laws.visits(group.bookings, session) > 0 }
  prove every session in booking.route { schedule.roster.load(session) > 0 }
}

// It makes no difference to the plan whether a shift is among the weekly hours or is listed by
// date.
pub proof fn weekly_hours_are_as_if_typed(kitchen: Kitchen, typed: Kitchen) {
  require identical(typed, Kitchen { ..kitchen, supervisors: typed.supervisors })
  require typed.supervisors.size == kitchen.supervisors.size
  require every index, given in kitchen.supervisors {
    dated = typed.supervisors[index]
    dated.name == given.name
      and dated.available == given.available + given.weekly
      and dated.weekly.is_empty()
      and dated.away == given.away
  }

  claim if planner.make_plan(kitchen) returns plan {
    if planner.make_plan(typed) returns other { plan == other }
  }
}

// Correcting a lot of the next kitchen corrects every piece that didn't differ from it.
pub proof fn corrections_reach_the_pieces(lot: Lot, status: Status, since: Moment, number: Int) {
  require carrying.gives_only_differences(lot)

  spec saved = laws.initial_state(lot, number)
  spec corrected = laws.initial_state(Lot { ..lot, status, source: :owned(since) }, number)

  claim if saved.status == lot.status { corrected.status == status }
  claim if lot.source == :owned(saved.since) { corrected.since == since }
}

// Whatever hours and bookings the next kitchen is given, its plan has no task for a supervisor
// during one that they had begun.
pub proof fn added_hours_book_nobody_twice(next: Kitchen, tasks: [Task], edited: Kitchen) {
  require carrying.shows_who_is_busy(next, tasks), edited.start == next.start
  require every task in tasks {
    any supervisor in next.supervisors { supervisor.name == task.supervisor }
  }

  require every saved in next.supervisors {
    any kept in edited.supervisors { kept.name == saved.name and kept.away == saved.away }
  }

  claim if planner.make_plan(edited) returns plan {
    every begun in tasks {
      every task in plan.tasks {
        if begun.span.start < next.start and task.supervisor == begun.supervisor {
          laws.are_apart(begun.span, task.span)
        }
      }
    }
  }
}

spec fn pieces_out(group: Group, lot: Int, moment: Moment) -> Int {
  if group.lot == lot {
    laws.size_of(group.pieces) * events_at(group.bookings, moment)
  } else {
    0
  }
}

spec fn events_at(bookings: [Booking], moment: Moment) -> Int {
  bookings.count(booking => booking.span.start <= moment < booking.span.end)
}

proof fn one_event_at_a_time(
  kitchen: Kitchen,
  lot: Lot,
  initial: Idle,
  bookings: [Booking],
  moment: Moment,
) {
  require laws.are_lawful(kitchen, lot, initial, bookings)
  claim events_at(bookings, moment) <= 1
  claim if laws.idle_before(initial, bookings, bookings.size).since <= moment {
    events_at(bookings, moment) == 0
  }

  if not bookings.is_empty() {
    one_event_at_a_time(kitchen, lot, initial, bookings[..bookings.size - 1], moment)
  }
}
