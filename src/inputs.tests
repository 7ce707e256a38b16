// The one way for a test to describe an input file. Every value is as a user would type it, so a
// test can give a weekly shift, or a time that's misspelled. To test the planner alone, build a
// Kitchen with samples.tests.
//
// These types follow README.md, and share nothing with the reader's, so that a slip in the reader
// can't change what it's given. A field that's none is left out of the file.
import json { Json }
import zone
import ./kitchen { Difference, Event, Kitchen, Lot, Supervisor }
import ./pieces { Pieces }
import ./rules { Food, Procedure, Status }
import ./span { Span }

pub data Input {
  time_zone: Text = "America/New_York",
  start: Text = "2027-01-10 08:00",
  uses: List<UseInput> = [serves_its_own(:meat), serves_its_own(:dairy)],
  procedures: List<ProcedureInput> = [],
  no_work: List<DayOffInput> = [],
  supervisors: List<SupervisorInput>? = none,
  owned: List<LotInput>? = none,
  rentals: List<LotInput>? = none,
  events: List<EventInput> = [],
}

pub data UseInput { kinds: List<Text>, status: Status, foods: List<Text> }

pub data ProcedureInput {
  name: Text,
  kinds: List<Text> = ["oven"],
  from: Status = :meat,
  to: Status = :dairy,
  wait_before: Text? = none,
  work: Text,
  wait_after: Text? = none,
  batch: Int? = none,
}

pub data DayOffInput { day: Text, from_eve: Text, until: Text }

pub data SupervisorInput {
  name: Text = "Levi",
  available: List<Period>? = none,
  weekly: List<WeeklyInput>? = none,
  away: List<Period>? = none,
}

pub data Period { from: Text, until: Text }
pub data WeeklyInput { day: Text, from: Text, until: Text }

// Our own lots can have an `idle_since`, and rentals have a `from` and an `until`.
pub data LotInput {
  name: Text = "Oven",
  kind: Text = "oven",
  status: Status = :meat,
  quantity: Int = 1,
  idle_since: Text? = none,
  from: Text? = none,
  until: Text? = none,
  pieces: List<PiecesInput>? = none,
}

pub data PiecesInput {
  first: Int,
  last: Int? = none,
  status: Status? = none,
  idle_since: Text? = none,
  ready_at: Text? = none,
}

pub data EventInput { name: Text, priority: Int, from: Text, until: Text, needs: List<NeedInput> }
pub data NeedInput { kind: Text, food: Food, quantity: Int }

UseInput is Json
ProcedureInput is Json
DayOffInput is Json
SupervisorInput is Json
pub WeeklyInput is Json
LotInput is Json
pub EventInput is Json

pub fn Input.json(self) -> Text {
  rules = json.object().put("uses", @uses).put("procedures", @procedures).put("no_work", @no_work)
  var file = json.object().put("time_zone", @time_zone).put("start", @start).object("rules", rules)
  if @supervisors is some(supervisors) { file = file.put("supervisors", supervisors) }
  if @owned is some(owned) { file = file.put("owned", owned) }
  if @rentals is some(rentals) { file = file.put("rentals", rentals) }
  file.put("events", @events).finish()
}

fn serves_its_own(status: Status) -> UseInput {
  UseInput { kinds: ["oven", "warmer", "dish set"], status, foods: [status.name] }
}

// A test of one field, or of JSON that no Input could give, edits the demo's text.
pub const week: Str = embed "../demo/week.json"

pub const tuesdays = WeeklyInput { day: "tuesday", from: "09:00", until: "13:00" }
pub const sabbath = DayOffInput { day: "saturday", from_eve: "14:00", until: "18:00" }

// The times are a day of January 2027 and a time of day, as in "20 12:00".
pub fn january(from: Str, until: Str) -> Period {
  Period { from: "2027-01-{from}", until: "2027-01-{until}" }
}

pub fn need(quantity: Int, food: Food, kind: Str = "oven") -> NeedInput {
  NeedInput { kind, food, quantity }
}

pub fn booking(name: Str, priority: Int, period: Period, needs: [NeedInput]) -> EventInput {
  EventInput { name, priority, from: period.from, until: period.until, needs }
}

// Random kitchens are written for Darwin, whose clocks are always nine and a half hours ahead.
pub const darwin_offset = 570m

// The file for a kitchen, without its days off and weekly hours, which a Kitchen only has as spans.
// What has its default is left out, so that the defaults are tried too.
pub fn Input.of(kitchen: Kitchen) -> Input {
  owned = kitchen.lots.filter(lot => lot.source is :owned(_))
  rentals = kitchen.lots.filter(lot => lot.source is :rented(_))
  Input {
    time_zone: "Australia/Darwin",
    start: in_darwin(kitchen.start),
    uses: kitchen.rules.uses.map(use => {
      UseInput { kinds: use.kinds, status: use.status, foods: use.foods.map(food => food.name) }
    }),
    procedures: kitchen.rules.procedures.map(procedure => ProcedureInput.of(procedure)),
    supervisors: kitchen.supervisors.map(supervisor => SupervisorInput.of(supervisor)),
    owned: owned.map(lot => LotInput.of(lot, kitchen.start)),
    rentals: rentals.map(lot => LotInput.of(lot, kitchen.start)),
    events: kitchen.events.map(event => EventInput.of(event)),
  }
}

fn in_darwin(moment: Moment) -> Text { zone.format("%F %H:%M", moment + darwin_offset) }

fn Period.of(span: Span) -> Period {
  Period { from: in_darwin(span.start), until: in_darwin(span.end) }
}

fn periods_if_any(spans: [Span]) -> List<Period>? {
  if spans.is_empty() { none } else { spans.map(span => Period.of(span)) }
}

fn hours_if_any(wait: Duration) -> Text? {
  if wait > 0s { "{wait / 1h}h" } else { none }
}

fn ProcedureInput.of(procedure: Procedure) -> ProcedureInput {
  ProcedureInput {
    name: procedure.name,
    kinds: procedure.kinds,
    from: procedure.from,
    to: procedure.to,
    wait_before: hours_if_any(procedure.wait_before),
    work: "{procedure.work / 1m}m",
    wait_after: hours_if_any(procedure.wait_after),
    batch: if procedure.batch > 1 { procedure.batch } else { none },
  }
}

pub fn SupervisorInput.of(supervisor: Supervisor) -> SupervisorInput {
  SupervisorInput {
    name: supervisor.name,
    available: periods_if_any(supervisor.available),
    away: periods_if_any(supervisor.away),
  }
}

fn LotInput.of(lot: Lot, start: Moment) -> LotInput {
  var input = LotInput {
    name: lot.name,
    kind: lot.kind,
    status: lot.status,
    quantity: lot.quantity,
  }

  match lot.source {
    :owned(since) => if since != start { input.idle_since = in_darwin(since) }
    :rented(offered) => {
      input.from = in_darwin(offered.start)
      input.until = in_darwin(offered.end)
    }
  }

  if not lot.pieces.is_empty() {
    input.pieces = lot.pieces.map(entry => PiecesInput.of(entry))
  }

  input
}

fn PiecesInput.of(entry: Difference) -> PiecesInput {
  Pieces { first, last } = entry.numbers
  PiecesInput {
    first,
    last: if last > first { last } else { none },
    status: entry.status,
    idle_since: entry.idle_since.map(in_darwin),
    ready_at: entry.ready_at.map(in_darwin),
  }
}

pub fn EventInput.of(event: Event) -> EventInput {
  needs = event.needs.map(asked => need(asked.quantity, asked.food, asked.kind))
  booking(event.name, event.priority, Period.of(event.span), needs)
}
