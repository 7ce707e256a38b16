// Writes the input for the next plan.
part of kitchen_file

// The text to save, and the kitchen that reading it will give.
pub data NextInput { text: Text, kitchen: Kitchen }

// The rules and the weekly hours are copied as they were written, since a kitchen only has the days
// off and the weekly shifts that its events reach.
pub fn KitchenFile.input_for(self, next: Kitchen) -> NextInput {
  original = json.parse(@source)
  weekly = weekly_by_name(original)
  supervisors = next.supervisors.map(
    supervisor => SupervisorEntry.of(supervisor, weekly.get(supervisor.name), @local)
  )

  compact = json.object()
    .put("time_zone", original.at("time_zone").tree())
    .put("start", time_text.write(@local, next.start))
    .put("rules", original.at("rules").tree())
    .put("supervisors", supervisors)
    .put("owned", next.lots.filter_map(lot => OwnedEntry.of(lot, @local)))
    .put("rentals", next.lots.filter_map(lot => RentalEntry.of(lot, @local)))
    .put("events", next.events.map(event => EventEntry.of(event, @local)))
    .finish()

  // A file that would be refused, as for a start at the edge of the calendar, is refused now.
  kitchen = parse(compact).kitchen
  NextInput { text: json.pretty(compact) + "\n", kitchen }
}

// The weekly hours of each supervisor who has any.
fn weekly_by_name(original: json.Doc) -> Map<Text, List<WeeklyEntry>> {
  var found = Map<Text, List<WeeklyEntry>>()
  for supervisor in original.at("supervisors").as_list() else json.no_items {
    shifts = supervisor.get("weekly") else continue
    found[supervisor.at("name").text()] = shifts.list(f: shift => WeeklyEntry {
      day: shift.at("day").text(),
      from: shift.at("from").text(),
      until: shift.at("until").text(),
    })
  }

  found
}

// `idle_since` is never left out, since its default would move with the start.
fn OwnedEntry.of(lot: Lot, local: Zone) -> OwnedEntry? {
  :owned(since) = lot.source else return none
  OwnedEntry {
    name: lot.name,
    kind: lot.kind,
    status: lot.status,
    quantity: lot.quantity,
    idle_since: time_text.write(local, since),
    pieces: lot.pieces.map(entry => PiecesEntry.of(entry, local)),
  }
}

fn RentalEntry.of(lot: Lot, local: Zone) -> RentalEntry? {
  :rented(offered) = lot.source else return none
  RentalEntry {
    name: lot.name,
    kind: lot.kind,
    status: lot.status,
    quantity: lot.quantity,
    from: time_text.write(local, offered.start),
    until: time_text.write(local, offered.end),
    pieces: lot.pieces.map(entry => PiecesEntry.of(entry, local)),
  }
}

fn PiecesEntry.of(entry: Difference, local: Zone) -> PiecesEntry {
  Pieces { first, last } = entry.numbers
  PiecesEntry {
    first,
    last: if last == first { none } else { last },
    status: entry.status,
    idle_since: if entry.idle_since is some(since) { time_text.write(local, since) } else { none },
    ready_at: if entry.ready_at is some(ready) {
      time_text.write_ready_at(local, ready)
    } else {
      none
    },
  }
}

fn SupervisorEntry.of(
  supervisor: Supervisor,
  weekly: List<WeeklyEntry>?,
  local: Zone,
) -> SupervisorEntry {
  available = supervisor.available.map(shift => ShiftEntry {
    from: time_text.write(local, shift.start),
    until: time_text.write(local, shift.end),
  })

  away = supervisor.away.map(absence => ShiftEntry {
    from: time_text.write(local, absence.start),
    until: time_text.write_up_to_the_minute(local, absence.end),
  })

  SupervisorEntry {
    name: supervisor.name,
    available,
    weekly,
    away: if away.is_empty() { none } else { away },
  }
}

fn EventEntry.of(event: Event, local: Zone) -> EventEntry {
  EventEntry {
    name: event.name,
    priority: event.priority,
    from: time_text.write(local, event.span.start),
    until: time_text.write(local, event.span.end),
    needs: event.needs,
  }
}
