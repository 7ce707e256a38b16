// Writes the input for the next plan.
part of kitchen_file

// The text to save, and the kitchen that reading it will give.
pub data NextInput { text: Text, kitchen: Kitchen }

// The rules and the weekly hours are copied as they were written, since a kitchen only has the days
// off and the weekly shifts that its events reach.
pub fn KitchenFile.input_for(self, next: Kitchen) -> NextInput {
  original = json.parse(@source)
  supervisors = next.supervisors.map(
    supervisor => SupervisorEntry.of(supervisor, @weekly.get(supervisor.name), @local)
  )

  compact = json.object()
    .put("time_zone", original.at("time_zone").tree())
    .put("start", write_moment(@local, next.start))
    .put("rules", original.at("rules").tree())
    .put("supervisors", supervisors)
    .put("owned", next.lots.filter_map(lot => OwnedEntry.of(lot, @local)))
    .put("rentals", next.lots.filter_map(lot => RentalEntry.of(lot, @local)))
    .put("events", next.events.map(event => EventEntry.of(event, @local)))
    .finish()

  // A file that would be refused, as for a start at the edge of the calendar, is refused now.
  kitchen = parse(compact).kitchen
  NextInput { text: json.pretty(compact) + "\n", kitchen }
}

// `idle_since` is never left out, since its default would move with the start.
fn OwnedEntry.of(lot: Lot, local: Zone) -> OwnedEntry? {
  :owned(since) = lot.source else return none
  OwnedEntry {
    name: lot.name,
    kind: lot.kind,
    status: lot.status,
    quantity: lot.quantity,
    idle_since: write_moment(local, since),
    pieces: lot.pieces.map(entry => PiecesEntry.of(entry, local)),
  }
}

fn RentalEntry.of(lot: Lot, local: Zone) -> RentalEntry? {
  :rented(offered) = lot.source else return none
  RentalEntry {
    name: lot.name,
    kind: lot.kind,
    status: lot.status,
    quantity: lot.quantity,
    from: write_moment(local, offered.start),
    until: write_moment(local, offered.end),
    pieces: lot.pieces.map(entry => PiecesEntry.of(entry, local)),
  }
}

fn PiecesEntry.of(entry: Difference, local: Zone) -> PiecesEntry {
  Pieces { first, last } = entry.numbers
  PiecesEntry {
    first,
    last: if last == first { none } else { last },
    status: entry.status,
    idle_since: if entry.idle_since is some(since) { write_moment(local, since) } else { none },
    ready_at: if entry.ready_at is some(ready) {
      write_moment(local, ready, :any_time)
    } else {
      none
    },
  }
}

fn SupervisorEntry.of(
  supervisor: Supervisor,
  weekly: List<WeeklyEntry>?,
  local: Zone,
) -> SupervisorEntry {
  available = supervisor.available.map(shift => ShiftEntry.of(shift.start, shift.end, local))
  away = supervisor.away.map(
    absence => ShiftEntry.of(absence.start, up_to_the_minute(local, absence.end), local)
  )
  SupervisorEntry {
    name: supervisor.name,
    available,
    weekly,
    away: if away.is_empty() { none } else { away },
  }
}

// A task that was under way can end at odd seconds, which time away can't have.
fn up_to_the_minute(local: Zone, moment: Moment) -> Moment {
  if spelling(local, moment, :whole_minutes) is none { moment.round_up(1m) } else { moment }
}

fn ShiftEntry.of(start: Moment, end: Moment, local: Zone) -> ShiftEntry {
  ShiftEntry { from: write_moment(local, start), until: write_moment(local, end) }
}

fn EventEntry.of(event: Event, local: Zone) -> EventEntry {
  EventEntry {
    name: event.name,
    priority: event.priority,
    from: write_moment(local, event.span.start),
    until: write_moment(local, event.span.end),
    needs: event.needs,
  }
}

fn write_moment(local: Zone, moment: Moment, precision: Precision = :whole_minutes) -> Text {
  spelling(local, moment, precision) else fail Mistake.outside_calendar
}

// Text that's read back as this very moment. It's in UTC only if no local time would be, as when
// the local date is past 9999, or the zone's offset had seconds.
fn spelling(local: Zone, moment: Moment, precision: Precision) -> Text? {
  if calendar.local_text(local, "%F", moment) is some(text)
      and means(local, text, moment, precision) {
    return text
  }

  in_utc = (try calendar.local_text(Zone.new_utc(), "%F", moment)) + " +0000"
  if means(local, in_utc, moment, precision) { in_utc } else { none }
}

fn means(local: Zone, text: Str, moment: Moment, precision: Precision) -> Bool {
  read_back = parse_moment(local, text, precision) catch _ { return false }
  read_back == moment
}
