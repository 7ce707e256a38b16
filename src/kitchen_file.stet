// Reads a kitchen from JSON, with times as the local clocks show them. README.md has the format.
part kitchen_writer

import json { Json }
import tzdata
import zone { Zone }
import ./calendar { Day, DayOff, WeeklyShift }
import ./kitchen { Difference, Event, Kitchen, Lot, Need, Problem, Supervisor }
import ./pieces { Pieces }
import ./rules { PermittedUse, Procedure, Quantity, Rules, Status }
import ./span { Span }
import ./time_text

pub type KitchenFile {
  pub readonly kitchen: Kitchen,
  pub readonly local: Zone,
  source: List<u8>,  // A saved file copies some parts of this as they were written.
}

// A time that can't be read is a time_text.Mistake.
pub type Mistake =
  | unknown_zone(Text)
  | cannot_be_shown(Text)
  | before_start(Text)
  | ends_too_soon(name: Text)
  | not_a_weekday(Text)
  | equal_times(supervisor: Text)
  | last_below_first(lot: Text)

pub Mistake is Shown {
  fn text(self) -> Text {
    match self {
      :unknown_zone(text) => "\"{text}\" isn't a time zone, such as America/New_York"
      :cannot_be_shown(text) => "\"{text}\" is outside the years 0 to 9999, locally or in UTC"
      :before_start(text) => "--as-of \"{text}\" is before the plan starts"
      :ends_too_soon(name) => "\"{name}\" has an `until` that isn't later than its `from`"
      :not_a_weekday(text) => "\"{text}\" isn't a weekday, such as tuesday"
      :equal_times(name) => "\"{name}\" has a weekly shift whose `until` is the same as its `from`"
      :last_below_first(lot) => "\"{lot}\" lists pieces whose `last` is below their `first`"
    }
  }
}

data File {
  time_zone: Text,
  start: Text,
  rules: RulesEntry,
  supervisors: List<SupervisorEntry> = [],
  owned: List<OwnedEntry> = [],
  rentals: List<RentalEntry> = [],
  events: List<EventEntry>,
}

File is Json { is_saved = true }
SupervisorEntry is Json { null_is_none = false }
OwnedEntry is Json
RentalEntry is Json
EventEntry is Json

// `no_work` has no default, so that days off can't be forgotten.
data RulesEntry {
  uses: List<PermittedUse>,
  procedures: List<ProcedureEntry> = [],
  no_work: List<DayOff>,
}

data ProcedureEntry {
  name: Text,
  kinds: List<Text>,
  from: Status,
  to: Status,
  wait_before: Text = "0m",
  work: Text,
  wait_after: Text = "0m",
  batch: Quantity = 1,
}

// `weekly` and `away` are optional so that they're only saved for those who have them.
data SupervisorEntry {
  name: Text,
  available: List<ShiftEntry> = [],
  weekly: List<WeeklyEntry>?,
  away: List<ShiftEntry>?,
}

data ShiftEntry { from: Text, until: Text }
data WeeklyEntry { day: Text, from: Text, until: Text }

data OwnedEntry {
  name: Text,
  kind: Text,
  status: Status,
  quantity: Quantity,
  idle_since: Text?,
  pieces: List<PiecesEntry> = [],
}

data RentalEntry {
  name: Text,
  kind: Text,
  status: Status,
  quantity: Quantity,
  from: Text,
  until: Text,
  pieces: List<PiecesEntry> = [],
}

// The numbers are checked after they're read, so that a refusal can name the lot.
data PiecesEntry { first: Int, last: Int?, status: Status?, idle_since: Text?, ready_at: Text? }

data EventEntry { name: Text, priority: Int, from: Text, until: Text, needs: List<Need> }

// An unknown field is refused, since a misspelled "wait_before" would otherwise drop the wait.
pub fn parse(source: [u8]) -> KitchenFile {
  file = json.decode_strict<File>(source)
  local = tzdata.load(file.time_zone) else fail Mistake.unknown_zone(file.time_zone)
  start = time_text.parse(local, file.start)
  events = file.events.map(entry => entry.event(local))
  last_departure = events.map(event => event.span.start).max() else start
  rules = Rules {
    uses: file.rules.uses,
    procedures: file.rules.procedures.map(entry => entry.procedure()),
    no_work: calendar.no_work(local, file.rules.no_work, start, last_departure)
      else fail time_text.Mistake.outside_calendar,
  }

  supervisors = file.supervisors.map(entry => entry.supervisor(local, start, last_departure))
  owned = file.owned.map(entry => entry.lot(local, start))
  rentals = file.rentals.map(entry => entry.lot(local))
  kitchen = Kitchen { start, rules, supervisors, lots: owned + rentals, events }
  KitchenFile { kitchen, local, source }
}

// Reads the time that the kitchen is to be carried forward to.
pub fn KitchenFile.parse_as_of(self, text: Str) -> Moment {
  as_of = time_text.parse(@local, text)
  if as_of < @kitchen.start { fail Mistake.before_start(text) }
  as_of
}

fn ProcedureEntry.procedure(self) -> Procedure {
  Procedure {
    name: @name,
    kinds: @kinds,
    from: @from,
    to: @to,
    wait_before: time_text.parse_wait(@wait_before),
    work: time_text.parse_work_time(@work),
    wait_after: time_text.parse_wait(@wait_after),
    batch: @batch,
  }
}

// All work is done before some event leaves, so weekly hours aren't needed after the last one has.
fn SupervisorEntry.supervisor(
  self,
  local: Zone,
  start: Moment,
  last_departure: Moment,
) -> Supervisor {
  available = @available.map(shift => parse_span(local, @name, shift.from, shift.until))
  shifts = (@weekly else []).map(entry => entry.shift(@name))
  weekly = calendar.weekly_hours(local, shifts, start, last_departure)
    else fail time_text.Mistake.outside_calendar
  away = (@away else []).map(absence => parse_span(local, @name, absence.from, absence.until))
  Supervisor { name: @name, available, weekly, away }
}

fn WeeklyEntry.shift(self, supervisor: Str) -> WeeklyShift {
  some(:weekly(day)) = Day.read(@day) else fail Mistake.not_a_weekday(@day)
  from = time_text.parse_clock_time(@from)
  until = time_text.parse_clock_time(@until)
  if from == until { fail Mistake.equal_times(supervisor) }
  WeeklyShift { day, from, until }
}

// Unless the file says otherwise, the pieces may have been in use right up to the plan's start.
fn OwnedEntry.lot(self, local: Zone, start: Moment) -> Lot {
  idle_since = if @idle_since is some(text) { time_text.parse(local, text) } else { start }
  pieces = @pieces.map(entry => entry.difference(local, @name))
  Lot {
    name: @name,
    kind: @kind,
    status: @status,
    quantity: @quantity,
    source: :owned(idle_since),
    pieces,
  }
}

fn RentalEntry.lot(self, local: Zone) -> Lot {
  offered = parse_span(local, @name, @from, @until)
  pieces = @pieces.map(entry => entry.difference(local, @name))
  Lot {
    name: @name,
    kind: @kind,
    status: @status,
    quantity: @quantity,
    source: :rented(offered),
    pieces,
  }
}

fn PiecesEntry.difference(self, local: Zone, lot: Str) -> Difference {
  first = Quantity.of(@first) else fail Problem.no_such_piece(lot)
  last = Quantity.of(@last else @first) else fail Problem.no_such_piece(lot)
  if last < first { fail Mistake.last_below_first(lot) }
  Difference {
    numbers: Pieces { first, last },
    status: @status,
    idle_since: if @idle_since is some(text) { time_text.parse(local, text) } else { none },
    ready_at: if @ready_at is some(text) { time_text.parse_ready_at(local, text) } else { none },
  }
}

// An event's times are printed in the plan, where one that's off the calendar would be changed.
fn EventEntry.event(self, local: Zone) -> Event {
  span = parse_span(local, @name, @from, @until)
  if not time_text.can_show(local, span.start) { fail Mistake.cannot_be_shown(@from) }
  if not time_text.can_show(local, span.end) { fail Mistake.cannot_be_shown(@until) }
  Event { name: @name, priority: @priority, span, needs: @needs }
}

fn parse_span(local: Zone, name: Str, from: Str, until: Str) -> Span {
  Span.between(time_text.parse(local, from), time_text.parse(local, until))
    else fail Mistake.ends_too_soon(name)
}
