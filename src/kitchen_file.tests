import random
import ./handover { carry_forward }
import ./inputs { EventInput, Input, SupervisorInput, WeeklyInput, darwin_offset }
import ./planner { make_plan }
import ./random_kitchens { Sample }
import ./samples { hour }

const week: [u8] = embed "../demo/week.json"

fn week_with(original: Str, replacement: Str) -> Kitchen {
  expect week.contains(original)
  parse(week.replace(original, replacement)).kitchen
}

fn at(text: Str) -> Moment { time.parse(text) else panic("that's a timestamp") }

test "the demo is read in its own time zone" {
  kitchen = parse(week).kitchen
  expect kitchen.start == at("2027-01-10T13:00:00Z")
  expect kitchen.lots[0].source == :owned(kitchen.start)
  expect kitchen.rules.no_work
    == [Span { start: at("2027-01-15T19:00:00Z"), end: at("2027-01-16T23:00:00Z") }]

  burn_out = kitchen.rules.procedures[0]
  expect (burn_out.wait_before, burn_out.work, burn_out.wait_after) == (24h, 2h, 1h)
}

test "a lot can say when it was last used" {
  kitchen = week_with(`"quantity": 400`, `"quantity": 400, "idle_since": "2027-01-07 23:00"`)
  expect kitchen.lots[2].source == :owned(at("2027-01-08T04:00:00Z"))
}

test "a time that the clocks skip or repeat needs an offset" {
  start = "2027-01-10 08:00"
  expect week_with(start, each("2026-11-01 01:30", "2026-03-08 02:30")) fails :clocks_change(_)
  expect week_with(start, "2026-11-01 01:30 -0500").start == at("2026-11-01T06:30:00Z")
}

test "a time may lose any leading zero but that of its minutes, and means the same" {
  // The start, and the times of a shift, a lot, a rental and an event.
  (original, prefix) = each(
    (`"2027-01-10 08:00"`, ""),
    (`"2027-01-15 08:00"`, ""),
    (`"quantity": 400`, `"quantity": 400, "idle_since": `),
    (`"2027-01-11 08:00"`, ""),
    (`"2027-01-12 12:00"`, ""),
  )

  minutes = each("03", "3")
  offset = each("", " -0500", "-05:00", " -05")
  written = "2027-{each("01", "1")}-{each("02", "2")} {each("04", "4")}:{minutes}{offset}"
  if minutes.size == 2 {
    expect week_with(original, prefix + json.quote(written))
      == week_with(original, prefix + `"2027-01-02 04:03"`)
  } else {
    expect week_with(original, prefix + json.quote(written)) fails :not_a_time(written)
  }
}

test "a piece's times are held to the same spelling as any other" {
  field = each("idle_since", "ready_at")
  fields = `"quantity": 400, "pieces": [{"first": 1, "FIELD": "TIME"}]`.replace("FIELD", field)
  expect week_with(`"quantity": 400`, fields.replace("TIME", "2027-01-11 16:3")) fails :not_a_time(
    _
  )
  expect week_with(
    `"quantity": 400`,
    fields.replace("TIME", "2027-11-07 01:30"),
  ) fails :clocks_change(_)
}

test "a shift or a rental can last to the end of 9999, even where that's 10000 in UTC" {
  forever = at("9999-12-31T23:59:00Z") + 5h
  expect week_with("2027-01-15 16:00", "9999-12-31 23:59").supervisors[0].available[0].end
    == forever
  expect week_with("2027-01-14 18:00", "9999-12-31 23:59").lots[4].source
    == :rented(Span { start: at("2027-01-11T13:00:00Z"), end: forever })
}

test "a mistake in a time is refused" {
  expect week_with("America/New_York", "Chelm") fails :unknown_zone("Chelm")
  expect week_with("2027-01-13 10:00", "2027-01-13") fails :not_a_time("2027-01-13")
  expect week_with("2027-01-13 10:00", "2027-01-12 12:00") fails :ends_too_soon("Katz wedding")
  expect week_with("24h", each("-1h", "24", "90s")) fails :not_a_wait(_)
  expect week_with("15m", "0m") fails :not_a_work_time("0m")
  expect week_with("2027-01-10 08:00", "0000-01-01 08:00") fails :outside_calendar
}

test "a misspelled field, an unknown status or a quantity out of range is refused" {
  expect week_with("wait_before", "wait_befor") fails json.Error { .. }
  expect week_with(`"to": "dairy"`, `"to": "fish"`) fails json.Error { .. }
  expect week_with("400", each("0", "-1", "4294967296")) fails json.Error {
    path: "owned[2].quantity",
    ..,
  }
}

test "a refusal names the text that's at fault" {
  (original, replacement, message) = each(
    ("America/New_York", "Chelm", `"Chelm" isn't a time zone`),
    ("2027-01-13 10:00", "noon", `"noon" isn't a time`),
    ("2027-01-10 08:00", "2026-11-01 01:30", `the clocks skip or repeat "2026-11-01 01:30"`),
    ("2027-01-14 18:00", "2027-01-11 08:00", `"Acme china" has an`),
    ("2027-01-15 16:00", "2027-01-15 07:00", `"Rabbi Levi" has an`),
    (`"1h"`, `"30s"`, `"30s" isn't a wait`),
    ("15m", "0m", `"0m" isn't a time for work`),
  )

  _ = week_with(original, replacement) catch e {
    expect "{e}".starts_with(message)
    return
  }

  panic("the mistake was accepted")
}

test "a kitchen is read just as it was written" {
  sample = each(Sample.all)
  for seed in 0..300 {
    var kitchen = sample.kitchen(u64(seed))
    kitchen.rules.no_work = []
    for edit supervisor in kitchen.supervisors { supervisor.weekly = [] }
    kitchen.lots.sort_by(lot => lot.source is :rented(_))
    expect parse(Input.of(kitchen).json()).kitchen == kitchen
  }
}

test "a saved input reads back as the next kitchen, on either side of a change of the clocks" {
  // The kitchens last three days. Lord Howe's clocks change by half an hour.
  (name, begins) = each(
    ("America/New_York", "2027-11-06T00:00:00Z"),
    ("America/New_York", "2027-03-13T00:00:00Z"),
    ("Australia/Lord_Howe", "2027-04-02T15:00:00Z"),
    ("Africa/Monrovia", "1972-01-06T00:00:00Z"),
  )

  sample = each(Sample.mixed, Sample.rostered)
  shift = at(begins) - hour(0)
  file = parse(week.replace("America/New_York", name))
  for seed in 0..200 {
    var next = carry_forward(sample.kitchen(u64(seed)), hour(seed % 60)).next
    next.lots.sort_by(lot => lot.source is :rented(_))

    // The file has none to copy.
    for edit supervisor in next.supervisors { supervisor.weekly = [] }
    delay(edit next, shift)
    found = parse(file.input_for(next).text).kitchen
    expect found == Kitchen { ..next, rules: found.rules }
  }
}

fn delayed(span: Span, length: Duration) -> Span {
  Span { start: span.start + length, end: span.end + length }
}

fn delay(edit kitchen: Kitchen, length: Duration) {
  kitchen.start += length
  for edit event in kitchen.events { event.span = delayed(event.span, length) }
  for edit supervisor in kitchen.supervisors {
    supervisor.available = supervisor.available.map(shift => delayed(shift, length))
    supervisor.away = supervisor.away.map(absence => delayed(absence, length))
  }

  for edit lot in kitchen.lots {
    lot.source = match lot.source {
      :owned(since) => :owned(since + length)
      :rented(offered) => :rented(delayed(offered, length))
    }

    for edit entry in lot.pieces {
      entry.idle_since = entry.idle_since.map(since => since + length)
      entry.ready_at = entry.ready_at.map(ready => ready + length)
    }
  }
}

fn saved(source: [u8], as_of: Str) -> Text {
  file = parse(source)
  file.input_for(carry_forward(file.kitchen, file.parse_as_of(as_of)).next).text
}

test "a saved input is indented, has local times, and keeps the rules as they were written" {
  text = saved(week.replace("2027-01-17 07:00", "2027-01-17 12:00 +0000"), "2027-01-15 12:00")
  expect text.contains("\n  \"start\": \"2027-01-15 12:00\",\n")
  expect text.contains(`"from": "2027-01-17 07:00"`)
  expect json.parse(text).at("rules").tree() == json.parse(week).at("rules").tree()
}

test "a saved lot keeps its own values, and its entries give only what differs" {
  lots = json.parse(saved(week, "2027-01-15 12:00"))
  hot_box = `{"name": "Hot box", "kind": "warmer", "status": "meat", "quantity": 4,`
    + `"idle_since": "2027-01-10 08:00", "pieces": [`
    + `{"first": 1, "status": "neutral", "idle_since": "2027-01-13 10:00",`
    + `"ready_at": "2027-01-15 13:45"},`
    + `{"first": 2, "last": 3, "idle_since": "2027-01-13 10:00"}]}`
  expect lots.at("owned").item(1).tree() == json.parse(hot_box).root().tree()
}

test "entries that repeat their lot, as in older saved files, give the same plan" {
  entries = `[{"first": 1, "last": 150, "status": "dairy", "idle_since": "2027-01-10 08:00"}]`
  older = week_with(`"quantity": 150`, "\"quantity\": 150, \"pieces\": {entries}")
  expect make_plan(older) == make_plan(parse(week).kitchen)
}

test "a shift that lasts to the end of 9999 is saved as it was written" {
  (name, until) = each(
    ("America/New_York", "9999-12-31 23:59"),
    ("Asia/Jerusalem", "9999-12-31 23:59"),
    ("Asia/Jerusalem", "9999-12-31 23:59 +0000"),
  )

  source = week.replace("America/New_York", name).replace("2027-01-15 16:00", until)
  expect saved(source, "2027-01-15 12:00").contains("\"until\": \"{until}\"")
}

test "nothing is saved that couldn't be read" {
  expect saved(week, "9999-12-31 12:00") fails :outside_calendar
}

test "a wait that ends at odd seconds is saved exactly, and the supervisor is free from the next minute" {
  next = parse(saved(week.replace("14:00", "14:00:30.250"), "2027-01-15 12:00")).kitchen
  expect next.lots[0].pieces[0].ready_at == at("2027-01-15T18:45:30.250Z")
  expect next.supervisors[0].away[0].end == at("2027-01-15T17:46:00Z")
}

test "only a ready_at can have seconds, and they need two digits" {
  fields = `"quantity": 400, "pieces": [{"first": 1, "FIELD": "2027-01-11 16:30:SECONDS"}]`
  (field, seconds) = each(("idle_since", "30"), ("ready_at", "3"), ("ready_at", "3 -0500"))
  written = fields.replace("FIELD", field).replace("SECONDS", seconds)
  expect week_with(`"quantity": 400`, written) fails :not_a_time(_)
  expect week_with("2027-01-15 08:00", "2027-01-15 08:00:30") fails :not_a_time(_)
}

// The demo, with more fields for its supervisor.
fn levi_with(fields: Str) -> Text {
  end_of_shifts = `"2027-01-15 16:00"}]`
  week.replace(end_of_shifts, "{end_of_shifts}, {fields}").utf8_lossy()
}

fn saved_supervisor(source: [u8], as_of: Str) -> json.Tree {
  json.parse(saved(source, as_of)).at("supervisors").item(0).tree()
}

test "time away is held to the same rules as a shift" {
  away = `"away": [{"from": "2027-01-15 08:00", "until": "UNTIL"}]`
  expect parse(levi_with(away.replace("UNTIL", "2027-01-15 08:00"))) fails :ends_too_soon(
    "Rabbi Levi"
  )
  expect parse(levi_with(away.replace("UNTIL", "2027-01-15 16:3"))) fails :not_a_time(_)
  expect parse(levi_with(away.replace("UNTIL", "2027-11-07 01:30"))) fails :clocks_change(_)
  expect parse(levi_with(`"away": null`)) fails json.Error { .. }
}

test "a supervisor with no time away left is saved with just a name and shifts" {
  over = levi_with(`"away": [{"from": "2027-01-16 08:00", "until": "2027-01-16 12:00"}]`)
  expect saved_supervisor(each(week.utf8_lossy(), over), "2027-01-16 12:00")
    == json.parse(`{"name": "Rabbi Levi", "available": []}`).root().tree()
}

fn weekly_field(day: Str, from: Str, until: Str) -> Text {
  `"weekly": ` + json.encode([WeeklyInput { day, from, until }])
}

test "a weekly shift's times have two digits each for the hour and the minutes, and no more" {
  written =
    each("9:00", "09:0", "0900", "24:00", "09:60", "09:00:00", " 9:00", "+9:00", "09.00", "")
  (from, until) = each((written, "13:00"), ("13:00", written))
  expect parse(levi_with(weekly_field("tuesday", from, until))) fails :not_a_clock_time(written)
}

test "a weekly shift needs a weekday, and two times that differ" {
  day = each("2027-01-12", "tue", "")
  expect parse(levi_with(weekly_field(day, "09:00", "13:00"))) fails :not_a_weekday(day)
  expect parse(levi_with(weekly_field("tuesday", "00:00", "00:00"))) fails :equal_times(
    "Rabbi Levi"
  )
  expect parse(levi_with(`"weekly": null`)) fails json.Error { .. }
}

test "weekly hours are saved as they were written, apart from the shifts and the time away" {
  fields = weekly_field("MONDAY", "23:59", "00:00")
    + `, "away": [{"from": "2027-01-15 09:00", "until": "2027-01-15 10:00"}]`
  expect saved_supervisor(levi_with(fields), "2027-01-11 08:00")
    == json.parse(levi_with(fields)).at("supervisors").item(0).tree()
}

test "a task that's under way is saved as time away, and its shift is left whole" {
  levi = `{"name": "Rabbi Levi",`
    + `"available": [{"from": "2027-01-15 08:00", "until": "2027-01-15 16:00"}],`
    + `"away": [{"from": "2027-01-15 12:00", "until": "2027-01-15 12:45"}]}`
  expect saved_supervisor(week, "2027-01-15 12:00") == json.parse(levi).root().tree()
}

test "a task that's under way in weekly hours is saved as time away, up to a whole minute" {
  (stops, free_from) = each(("14:00", "2027-01-15T17:45:00Z"), ("14:00:30", "2027-01-15T17:46:00Z"))
  source = levi_with(weekly_field("friday", "08:00", "16:00")).replace("14:00", stops)
  expect parse(saved(source, "2027-01-15 12:00")).kitchen.supervisors[0].away
    == [Span { start: at("2027-01-15T17:00:00Z"), end: at(free_from) }]
}

// A weekly shift, in days from Thursday 1 January 1970 and in hours of the local clock.
data Duty { day: Int, from: Int, length: Int }

fn Duty.input(self) -> WeeklyInput {
  WeeklyInput {
    day: zone.format("%A", hour(24 * @day)),
    from: "{@from.zero_pad(2)}:00",
    until: "{((@from + @length) % 24).zero_pad(2)}:00",
  }
}

fn Duty.in_week(self, number: Int) -> Span {
  start = hour(24 * (@day + 7 * number) + @from) - darwin_offset
  Span { start, end: start + 1h * @length }
}

// The same kitchen, with random weekly hours and with those shifts typed for two months.
fn weekly_and_typed(kitchen: Kitchen, edit rng: random.Rng) -> (Text, Text) {
  var regulars = List<SupervisorInput>(), typed = copy kitchen
  for edit supervisor in typed.supervisors {
    duties = List.filled_by(rng.below(6), _ => Duty {
      day: rng.below(7),
      from: rng.below(24),
      length: 1 + rng.below(23),
    })

    weekly = duties.map(duty => duty.input())
    regulars.push(SupervisorInput { ..SupervisorInput.of(supervisor), weekly })
    for number in -1..9 {
      supervisor.available.append(duties.map(duty => duty.in_week(number)))
    }
  }

  (Input { ..Input.of(kitchen), supervisors: regulars }.json(), Input.of(typed).json())
}

// The input that's saved at a moment, with a new booking.
fn saved_with(source: Str, as_of: Moment, booking: Event) -> Text {
  file = parse(source)
  text = file.input_for(carry_forward(file.kitchen, as_of).next).text
  comma = if text.contains(`"events": []`) { "" } else { "," }
  text.replace(`"events": [`, `"events": [` + json.encode(EventInput.of(booking)) + comma)
}

test "weekly hours give the plan that typed shifts do, and so does each input that's saved" {
  set_time_limit(120s)
  sample = each(Sample.understaffed, Sample.rostered)
  var cut_count = 0
  for seed in 0..500 {
    var rng = random.new(u64(seed) + 1_000_000)
    kitchen = sample.kitchen(u64(seed))
    var (weekly, typed) = weekly_and_typed(kitchen, edit rng)
    for round, event in kitchen.events.first_items(4) {
      (regular, dated) = (parse(weekly).kitchen, parse(typed).kitchen)
      plan = make_plan(regular)
      expect plan == make_plan(dated)

      // The booking is either urgent, or after every event that the weekly hours have reached.
      as_of = (plan.tasks.first()?.span.start else regular.start) + 30m
      cut_count += plan.tasks.count(task => task.span.start < as_of)
      leaves = as_of + 1h * rng.below(if rng.below(2) == 0 { 8 } else { 300 })
      span = Span { start: leaves, end: leaves + 2h }
      booking = Event { ..event, name: "new {round}", priority: -round, span }
      (weekly, typed) = (saved_with(weekly, as_of, booking), saved_with(typed, as_of, booking))
    }
  }

  expect cut_count > 200
}
