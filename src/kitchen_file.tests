import ./inputs { Input, week }
import ./random_kitchens { Sample }
import ./samples { at }
import ./saving { saved }

pub fn week_with(original: Str, replacement: Str) -> Kitchen {
  expect week.contains(original)
  parse(week.replace(original, replacement)).kitchen
}

test "the demo is read in its own time zone" {
  kitchen = parse(week).kitchen
  expect kitchen.start == at("2027-01-10T13:00:00Z")
  expect kitchen.lots[0].source == :owned(kitchen.start)
  expect kitchen.rules.no_work
    == [Span { start: at("2027-01-15T19:00:00Z"), end: at("2027-01-16T23:00:00Z") }]

  burn_out = kitchen.rules.procedures[0]
  expect (burn_out.wait_before, burn_out.work, burn_out.wait_after) == (24h, 2h, 1h)
}

test "a lot can say when it was last used" {
  kitchen = week_with(`"quantity": 400`, `"quantity": 400, "idle_since": "2027-01-07 23:00"`)
  expect kitchen.lots[2].source == :owned(at("2027-01-08T04:00:00Z"))
}

test "a time that the clocks skip or repeat needs an offset" {
  start = "2027-01-10 08:00"
  expect week_with(start, each("2026-11-01 01:30", "2026-03-08 02:30")) fails :clocks_change(_)
  expect week_with(start, "2026-11-01 01:30 -0500").start == at("2026-11-01T06:30:00Z")
}

test "a time may lose any leading zero but that of its minutes, and means the same" {
  // The start, and the times of a shift, a lot, a rental and an event.
  (original, prefix) = each(
    (`"2027-01-10 08:00"`, ""),
    (`"2027-01-15 08:00"`, ""),
    (`"quantity": 400`, `"quantity": 400, "idle_since": `),
    (`"2027-01-11 08:00"`, ""),
    (`"2027-01-12 12:00"`, ""),
  )

  minutes = each("03", "3")
  offset = each("", " -0500", "-05:00", " -05")
  written = "2027-{each("01", "1")}-{each("02", "2")} {each("04", "4")}:{minutes}{offset}"
  if minutes.size == 2 {
    expect week_with(original, prefix + json.quote(written))
      == week_with(original, prefix + `"2027-01-02 04:03"`)
  } else {
    expect week_with(original, prefix + json.quote(written)) fails :not_a_time(written)
  }
}

test "a piece's times are held to the same spelling as any other" {
  field = each("idle_since", "ready_at")
  fields = `"quantity": 400, "pieces": [{"first": 1, "FIELD": "TIME"}]`.replace("FIELD", field)
  expect week_with(`"quantity": 400`, fields.replace("TIME", "2027-01-11 16:3")) fails :not_a_time(
    _
  )
  expect week_with(
    `"quantity": 400`,
    fields.replace("TIME", "2027-11-07 01:30"),
  ) fails :clocks_change(_)
}

test "a shift or a rental can last to the end of 9999, even where that's 10000 in UTC" {
  forever = at("9999-12-31T23:59:00Z") + 5h
  expect week_with("2027-01-15 16:00", "9999-12-31 23:59").supervisors[0].available[0].end
    == forever
  expect week_with("2027-01-14 18:00", "9999-12-31 23:59").lots[4].source
    == :rented(Span { start: at("2027-01-11T13:00:00Z"), end: forever })
}

test "a mistake in a time is refused" {
  expect week_with("America/New_York", "Chelm") fails :unknown_zone("Chelm")
  expect week_with("2027-01-13 10:00", "2027-01-13") fails :not_a_time("2027-01-13")
  expect week_with("2027-01-13 10:00", "2027-01-12 12:00") fails :ends_too_soon("Katz wedding")
  expect week_with("24h", each("-1h", "24", "90s")) fails :not_a_wait(_)
  expect week_with("15m", "0m") fails :not_a_work_time("0m")
  expect week_with("2027-01-10 08:00", "0000-01-01 08:00") fails :outside_calendar
}

test "a misspelled field, an unknown status or a quantity out of range is refused" {
  expect week_with("wait_before", "wait_befor") fails json.Error { .. }
  expect week_with(`"to": "dairy"`, `"to": "fish"`) fails json.Error { .. }
  expect week_with("400", each("0", "-1", "4294967296")) fails json.Error {
    path: "owned[2].quantity",
    ..,
  }
}

test "a refusal names the text that's at fault" {
  (original, replacement, message) = each(
    ("America/New_York", "Chelm", `"Chelm" isn't a time zone`),
    ("2027-01-13 10:00", "noon", `"noon" isn't a time`),
    ("2027-01-10 08:00", "2026-11-01 01:30", `the clocks skip or repeat "2026-11-01 01:30"`),
    ("2027-01-14 18:00", "2027-01-11 08:00", `"Acme china" has an`),
    ("2027-01-15 16:00", "2027-01-15 07:00", `"Rabbi Levi" has an`),
    (`"1h"`, `"30s"`, `"30s" isn't a wait`),
    ("15m", "0m", `"0m" isn't a time for work`),
  )

  _ = week_with(original, replacement) catch e {
    expect "{e}".starts_with(message)
    return
  }

  panic("the mistake was accepted")
}

test "a kitchen is read just as it was written" {
  sample = each(Sample.all)
  for seed in 0..300 {
    var kitchen = sample.kitchen(u64(seed))
    kitchen.rules.no_work = []
    for edit supervisor in kitchen.supervisors { supervisor.weekly = [] }
    kitchen.lots.sort_by(lot => lot.source is :rented(_))
    expect parse(Input.of(kitchen).json()).kitchen == kitchen
  }
}

test "a shift that lasts to the end of 9999 is saved as it was written" {
  (name, until) = each(
    ("America/New_York", "9999-12-31 23:59"),
    ("Asia/Jerusalem", "9999-12-31 23:59"),
    ("Asia/Jerusalem", "9999-12-31 23:59 +0000"),
  )

  source = week.replace("America/New_York", name).replace("2027-01-15 16:00", until)
  expect saved(source, "2027-01-15 12:00").contains("\"until\": \"{until}\"")
}

test "a wait that ends at odd seconds is saved exactly, and the supervisor is free from the next minute" {
  next = parse(saved(week.replace("14:00", "14:00:30.250"), "2027-01-15 12:00")).kitchen
  expect next.lots[0].pieces[0].ready_at == at("2027-01-15T18:45:30.250Z")
  expect next.supervisors[0].away[0].end == at("2027-01-15T17:46:00Z")
}

test "only a ready_at can have seconds, and they need two digits" {
  fields = `"quantity": 400, "pieces": [{"first": 1, "FIELD": "2027-01-11 16:30:SECONDS"}]`
  (field, seconds) = each(("idle_since", "30"), ("ready_at", "3"), ("ready_at", "3 -0500"))
  written = fields.replace("FIELD", field).replace("SECONDS", seconds)
  expect week_with(`"quantity": 400`, written) fails :not_a_time(_)
  expect week_with("2027-01-15 08:00", "2027-01-15 08:00:30") fails :not_a_time(_)
}
