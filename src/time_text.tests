// How a time is read, printed and saved.
import json
import server/scenarios { CommandResult, run_command }
import ./inputs {
  DayOffInput, Input, LotInput, Period, PiecesInput, ProcedureInput, SupervisorInput, booking,
  january, need, sabbath, week,
}
import ./kitchen_file { week_with }
import ./main { printed, with_tool }
import ./samples { at }
import ./saving { saved }

test "a time that the clocks skip or repeat needs an offset" {
  start = "2027-01-10 08:00"
  expect week_with(start, each("2026-11-01 01:30", "2026-03-08 02:30")) fails :clocks_change(_)
  expect week_with(start, "2026-11-01 01:30 -0500").start == at("2026-11-01T06:30:00Z")
}

test "a time that the clocks show twice is printed with its offset" {
  source = week.replace("2027-01-17 16:00", "2027-11-07 01:30 -0400")
  expect printed(source).contains("to Sun 2027-11-07 01:30 -0400\n")
}

test "a time may lose any leading zero but that of its minutes, and means the same" {
  // The start, and the times of a shift, a lot, a rental and an event.
  (original, prefix) = each(
    (`"2027-01-10 08:00"`, ""),
    (`"2027-01-15 08:00"`, ""),
    (`"quantity": 400`, `"quantity": 400, "idle_since": `),
    (`"2027-01-11 08:00"`, ""),
    (`"2027-01-12 12:00"`, ""),
  )

  minutes = each("03", "3")
  offset = each("", " -0500", "-05:00", " -05")
  written = "2027-{each("01", "1")}-{each("02", "2")} {each("04", "4")}:{minutes}{offset}"
  if minutes.size == 2 {
    expect week_with(original, prefix + json.quote(written))
      == week_with(original, prefix + `"2027-01-02 04:03"`)
  } else {
    expect week_with(original, prefix + json.quote(written)) fails :not_a_time(written)
  }
}

test "a piece's times are held to the same spelling as any other" {
  field = each("idle_since", "ready_at")
  fields = `"quantity": 400, "pieces": [{"first": 1, "FIELD": "TIME"}]`.replace("FIELD", field)
  expect week_with(`"quantity": 400`, fields.replace("TIME", "2027-01-11 16:3")) fails :not_a_time(
    _
  )
  expect week_with(
    `"quantity": 400`,
    fields.replace("TIME", "2027-11-07 01:30"),
  ) fails :clocks_change(_)
}

test "a mistake in a time is refused" {
  expect week_with("America/New_York", "Chelm") fails :unknown_zone("Chelm")
  expect week_with("2027-01-13 10:00", "2027-01-13") fails :not_a_time("2027-01-13")
  expect week_with("2027-01-13 10:00", "2027-01-12 12:00") fails :ends_too_soon("Katz wedding")
  expect week_with("24h", each("-1h", "24", "90s")) fails :not_a_wait(_)
  expect week_with("15m", "0m") fails :not_a_work_time("0m")
  expect week_with("2027-01-10 08:00", "0000-01-01 08:00") fails :outside_calendar
}

// An oven is converted for a brunch in the calendar's last week.
fn last_brunch(time_zone: Str, until: Str) -> Input {
  monday = Period { from: "9999-12-27 08:00", until: "9999-12-27 16:00" }
  Input {
    time_zone,
    start: monday.from,
    procedures: [ProcedureInput { name: "Burn out", work: "2h" }],
    no_work: [sabbath],
    supervisors: [SupervisorInput { available: [monday] }],
    owned: [LotInput {}],
    events: [booking("Brunch", 1, Period { from: "9999-12-29 09:00", until }, [need(1, :dairy)])],
  }
}

test "a time that would be changed is refused, and quoted" with scenarios {
  shift = Period { from: "2027-06-17 08:00", until: "2027-06-17 16:3" }
  one_digit = Input { supervisors: [SupervisorInput { available: [shift] }] }
  too_late = last_brunch("America/New_York", until: "9999-12-31 23:00")
  (input, written) = each((one_digit, "2027-06-17 16:3"), (too_late, "9999-12-31 23:00"))
  with_tool(() => {
    outcome = run_command("", input: input.json())
    expect outcome.exit_code == 2 and outcome.stdout.is_empty()
    expect outcome.stderr.contains("\"{written}\"")
  })
}

test "an event's end is printed as it was written, or else it's past 9999 and is refused" {
  (time_zone, hours_ahead) = each(("America/New_York", -5), ("UTC", 0), ("Asia/Tokyo", 9))
  (offset, offset_hours) = each(("", hours_ahead), (" +0000", 0), (" -0800", -8), (" +1200", 12))
  hour = each(0..24)
  written = "9999-12-31 {hour}:30{offset}"
  utc_hour = hour - offset_hours
  local_hour = utc_hour + hours_ahead
  is_past_9999 = max(utc_hour, local_hour) >= 24
  page = printed(last_brunch(time_zone, until: written).json()) catch e {
    expect is_past_9999 and "{e}".contains("\"{written}\"")
    return
  }

  day = if local_hour < 0 { "Thu 9999-12-30" } else { "Fri 9999-12-31" }
  expect page.contains(" to {day} {local_hour.floor_mod(24).zero_pad(2)}:30\n")
}

test "a shift or a rental can last to the end of 9999, even where that's 10000 in UTC" {
  forever = at("9999-12-31T23:59:00Z") + 5h
  expect week_with("2027-01-15 16:00", "9999-12-31 23:59").supervisors[0].available[0].end
    == forever
  expect week_with("2027-01-14 18:00", "9999-12-31 23:59").lots[4].source
    == :rented(Span { start: at("2027-01-11T13:00:00Z"), end: forever })
}

test "a shift that lasts to the end of 9999 is saved as it was written" {
  (name, until) = each(
    ("America/New_York", "9999-12-31 23:59"),
    ("Asia/Jerusalem", "9999-12-31 23:59"),
    ("Asia/Jerusalem", "9999-12-31 23:59 +0000"),
  )

  source = week.replace("America/New_York", name).replace("2027-01-15 16:00", until)
  expect saved(source, "2027-01-15 12:00").contains("\"until\": \"{until}\"")
}

test "only a ready_at can have seconds, and they need two digits" {
  fields = `"quantity": 400, "pieces": [{"first": 1, "FIELD": "2027-01-11 16:30:SECONDS"}]`
  (field, seconds) = each(("idle_since", "30"), ("ready_at", "3"), ("ready_at", "3 -0500"))
  written = fields.replace("FIELD", field).replace("SECONDS", seconds)
  expect week_with(`"quantity": 400`, written) fails :not_a_time(_)
  expect week_with("2027-01-15 08:00", "2027-01-15 08:00:30") fails :not_a_time(_)
}

test "a wait that ends at odd seconds is saved exactly, and the supervisor is free from the next minute" {
  next =
    kitchen_file.parse(saved(week.replace("14:00", "14:00:30.250"), "2027-01-15 12:00")).kitchen
  expect next.lots[0].pieces[0].ready_at == at("2027-01-15T18:45:30.250Z")
  expect next.supervisors[0].away[0].end == at("2027-01-15T17:46:00Z")
}

test "the stock shows a wait's odd seconds, before and after a save, and the plan doesn't"
    with scenarios {
  kasher = ProcedureInput { name: "Kasher", wait_before: "24h", work: "2h", wait_after: "1h" }
  input = Input {
    procedures: [kasher],
    no_work: [DayOffInput { ..sabbath, from_eve: "14:00:30" }],
    supervisors: [SupervisorInput { available: [january("15 08:00", "15 16:00")] }],
    owned: [LotInput {}],
    events: [booking("Brunch", 1, january("17 08:00", "17 14:00"), [need(1, :dairy)])],
  }

  first_page = """
    EQUIPMENT
    Brunch: Sun 2027-01-17 08:00 to 14:00
      1 x  dairy oven  Oven #1

    CONVERSIONS
    Kasher (meat to dairy), Levi: Fri 2027-01-15 12:00 to 14:00
      1 x  oven  Oven #1

    SHORTAGES
    none

    STOCK at Fri 2027-01-15 13:00
    Oven #1: dairy (was meat), idle from Sun 2027-01-10 08:00, ready at Fri 2027-01-15 15:00:30

    """
  second_page = """
    EQUIPMENT
    Brunch: Sun 2027-01-17 08:00 to 14:00
      1 x  dairy oven  Oven #1

    CONVERSIONS
    none

    SHORTAGES
    none

    STOCK at Fri 2027-01-15 15:00
    Oven #1: dairy, idle from Sun 2027-01-10 08:00, ready at Fri 2027-01-15 15:00:30

    """
  with_tool(() => {
    expect run_command("--as-of '2027-01-15 13:00' --save next.json", input: input.json())
      == CommandResult { exit_code: 0, stdout: first_page }
    expect run_command("next.json --as-of '2027-01-15 15:00'")
      == CommandResult { exit_code: 0, stdout: second_page }
  })
}

test "a save in the hour that the clocks repeat keeps every offset" with scenarios {
  night = Period { from: "2027-11-06 19:00", until: "2027-11-07 01:45 -0400" }
  morning = Period { from: "2027-11-07 01:30 -0500", until: "2027-11-07 10:00" }
  out_for_good = PiecesInput { first: 2, ready_at: "9999-12-31 23:59" }
  input = Input {
    start: "2027-11-05 08:00",
    owned: [LotInput { quantity: 2, pieces: [out_for_good] }],
    events: [
      booking("Wedding", 1, night, [need(1, :meat)]),
      booking("Breakfast", 2, morning, [need(2, :meat)]),
    ],
  }

  first_page = """
    EQUIPMENT
    Wedding: Sat 2027-11-06 19:00 to Sun 2027-11-07 01:45 -0400
      1 x  meat oven  Oven #1
    Breakfast: Sun 2027-11-07 01:30 -0500 to 10:00
      1 x  meat oven  Oven #1

    CONVERSIONS
    none

    SHORTAGES
    Breakfast: 1 x oven for meat food

    STOCK at Sun 2027-11-07 01:15 -0500
    Oven #1: meat, idle from Sun 2027-11-07 01:45 -0400
    Oven #2: meat, idle from Fri 2027-11-05 08:00, ready at Fri 9999-12-31 23:59

    """
  second_page = """
    EQUIPMENT
    Breakfast: Sun 2027-11-07 01:30 -0500 to 10:00
      1 x  meat oven  Oven #1

    CONVERSIONS
    none

    SHORTAGES
    Breakfast: 1 x oven for meat food

    STOCK at Sun 2027-11-07 01:30 -0500
    Oven #1: meat, idle from Sun 2027-11-07 01:45 -0400
    Oven #2: meat, idle from Fri 2027-11-05 08:00, ready at Fri 9999-12-31 23:59

    """
  with_tool(() => {
    expect run_command("--as-of '2027-11-07 01:15 -0500' --save next.json", input: input.json())
      == CommandResult { exit_code: 1, stdout: first_page }
    expect run_command("next.json --as-of '2027-11-07 01:30 -0500'")
      == CommandResult { exit_code: 1, stdout: second_page }
  })
}
