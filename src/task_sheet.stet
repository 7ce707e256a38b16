// Reads the supervisors' tasks off a finished schedule.
import ./laws
import ./pieces { Pieces }
import ./plan { Selection, Task }
import ./roster { Session }
import ./schedule { Schedule }
import ./showing { goes_through }
import ./timeline { Group }

pub fn tasks_of(schedule: Schedule) -> List<Task> {
  claim showing.are_tasks(schedule, result)

  batches = batches_of(schedule)
  sessions = batches.keys().sorted_by(session => session.span.start)
  var tasks = List<Task>()
  for at, session in sessions {
    invariant tasks.size == at

    procedure = schedule.kitchen.rules.procedures[session.procedure]
    tasks.push(Task {
      procedure: procedure.name,
      from: procedure.from,
      to: procedure.to,
      supervisor: schedule.kitchen.supervisors[session.supervisor].name,
      span: session.span,
      selections: selections_of(schedule, session, batches[session]),
    })
  }

  prove every session: Session { sessions.has(session) == batches.has(session) }
  prove showing.are_tasks_for(schedule, sessions, tasks)
  tasks
}

// A group's part in a session.
data Part { lot: Size, pieces: Pieces }

spec fn size_of(parts: [Part]) -> Int { parts.sum(part => laws.size_of(part.pieces)) }

spec fn are_parts(groups: [Group], session: Session, parts: [Part]) -> Bool {
  size_of(parts) == laws.pieces_in(groups, session) and every part: Part {
    parts.has(part) == any group in groups {
      group.lot == part.lot and group.pieces == part.pieces and goes_through(group, session)
    }
  }
}

fn batches_of(schedule: Schedule) -> Map<Session, List<Part>> {
  claim every session: Session {
    are_parts(schedule.groups, session, result.get(session) else [])
  }

  claim every session: Session {
    result.has(session) == (laws.pieces_in(schedule.groups, session) > 0)
  }

  var batches = Map<Session, List<Part>>()
  groups = schedule.groups.sorted_by(group => group.lot)
  for at, group in groups {
    invariant every session: Session {
      are_parts(groups[..at], session, batches.get(session) else [])
    }

    invariant every session: Session {
      batches.has(session) == (size_of(batches.get(session) else []) > 0)
    }

    sessions = sessions_of(group)
    add_part(edit batches, sessions, Part { lot: group.lot, pieces: group.pieces })
  }

  batches
}

fn sessions_of(group: Group) -> List<Session> {
  claim every session: Session {
    result.count_of(session) == laws.visits(group.bookings, session)
  }

  claim every session: Session { result.has(session) == goes_through(group, session) }

  group.bookings.flat_map(booking => booking.route)
}

fn add_part(edit batches: Map<Session, List<Part>>, sessions: [Session], part: Part) {
  claim every session: Session {
    size_of(batches.get(session) else [])
      == size_of((old batches).get(session) else [])
        + laws.size_of(part.pieces) * sessions.count_of(session)
  }

  claim every session: Session {
    batches.has(session) == ((old batches).has(session) or sessions.has(session))
  }

  claim every session: Session, other: Part {
    (batches.get(session) else []).has(other)
      == (((old batches).get(session) else []).has(other)
        or (other == part and sessions.has(session)))
  }

  for session in sessions { batches.get_or_insert(session, []).push(part) }
}

fn selections_of(schedule: Schedule, session: Session, parts: [Part]) -> List<Selection> {
  proved require are_parts(schedule.groups, session, parts)
  claim showing.are_batches(schedule, session, result)

  by_lot = parts.group_by(part => part.lot)
  proof sum_by_groups(parts, part => part.lot, by_lot, part => laws.size_of(part.pieces))
  entries = by_lot.entry_list()
  var selections = List<Selection>()
  for at, entry in entries {
    invariant selections.size == at
    invariant selections.sum(selection => laws.total_of(selection.numbers))
      == entries[..at].sum(done => size_of(done.value))
    invariant every done in 0..at {
      showing.is_batch(schedule, session, entries[done].key, selections[done])
    }

    ranges = entry.value.map(part => part.pieces)
    prove identical(entry.value, parts.filter(part => part.lot == entry.key))
    prove every range: Pieces {
      ranges.has(range) == parts.has(Part { lot: entry.key, pieces: range })
    }

    prove laws.total_of(ranges) == size_of(entry.value)
    selections.push(selection_of(schedule, session, entry.key, ranges))
  }

  prove every part in parts {
    any entry in entries { entry.key == part.lot }
  }

  prove every group in schedule.groups {
    if goes_through(group, session) { parts.has(Part { lot: group.lot, pieces: group.pieces }) }
  }

  selections
}

fn selection_of(schedule: Schedule, session: Session, lot: Size, ranges: [Pieces]) -> Selection {
  proved require not ranges.is_empty()
  proved require every range: Pieces {
    ranges.has(range) == any group in schedule.groups {
      group.lot == lot and group.pieces == range and goes_through(group, session)
    }
  }

  claim showing.is_batch(schedule, session, lot, result)
  claim laws.total_of(result.numbers) == laws.total_of(ranges)

  prove every range in ranges {
    any group in schedule.groups {
      group.lot == lot and group.pieces == range and goes_through(group, session)
    }
  }

  Selection.of(schedule.kitchen.lots[lot], ranges)
}
