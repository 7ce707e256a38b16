const week: [u8] = embed "../demo/week.json"

fn week_with(original: Str, replacement: Str) -> Kitchen {
  expect week.contains(original)
  parse(week.replace(original, replacement)).kitchen
}

fn at(text: Str) -> Moment { time.parse(text) else panic("that's a timestamp") }

test "the demo is read in its own time zone" {
  kitchen = parse(week).kitchen
  expect kitchen.start == at("2027-01-10T13:00:00Z")
  expect kitchen.lots[0].source == :owned(kitchen.start)
  expect kitchen.rules.no_work
    == [Span { start: at("2027-01-15T19:00:00Z"), end: at("2027-01-16T23:00:00Z") }]

  burn_out = kitchen.rules.procedures[0]
  expect (burn_out.wait_before, burn_out.work, burn_out.wait_after) == (24h, 2h, 1h)
}

test "a lot can say when it was last used" {
  kitchen = week_with(`"quantity": 400`, `"quantity": 400, "idle_since": "2027-01-07 23:00"`)
  expect kitchen.lots[2].source == :owned(at("2027-01-08T04:00:00Z"))
}

test "a time that the clocks skip or repeat needs an offset" {
  start = "2027-01-10 08:00"
  expect week_with(start, each("2026-11-01 01:30", "2026-03-08 02:30")) fails :clocks_change(_)
  expect week_with(start, "2026-11-01 01:30 -0500").start == at("2026-11-01T06:30:00Z")
}

test "a mistake in a time is refused" {
  expect week_with("America/New_York", "Chelm") fails :unknown_zone("Chelm")
  expect week_with("2027-01-13 10:00", "2027-01-13") fails :not_a_time("2027-01-13")
  expect week_with("2027-01-13 10:00", "2027-01-12 12:00") fails :ends_too_soon("Katz wedding")
  expect week_with("24h", each("-1h", "24", "90s")) fails :not_a_wait(_)
  expect week_with("15m", "0m") fails :not_a_work_time("0m")
  expect week_with("2027-01-10 08:00", "0000-01-01 08:00") fails :outside_calendar
}

test "a misspelled field, an unknown status or a quantity out of range is refused" {
  expect week_with("wait_before", "wait_befor") fails json.Error { .. }
  expect week_with(`"to": "dairy"`, `"to": "fish"`) fails json.Error { .. }
  expect week_with("400", each("0", "-1", "4294967296")) fails json.Error {
    path: "owned[2].quantity",
    ..,
  }
}
