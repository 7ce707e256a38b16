// These tests run the real main on a simulated machine.
import server/scenarios { CommandResult, run_command, start_command }
import ./inputs { week }

pub const week_plan: Str = embed "../demo/week.txt"

pub fn with_tool(scene: fn()) {
  scenarios.run(main, autostart: false, files: [("week.json", week)], scene)
}

test "the demo week is planned, from a file or from standard input" with scenarios {
  expected = CommandResult { exit_code: 1, stdout: week_plan }
  with_tool(() => {
    expect run_command("week.json") == expected
    expect run_command("", input: week) == expected
  })
}

test "a plan with no shortage exits with 0" with scenarios {
  with_tool(() => {
    outcome = run_command("", input: week.replace("220", "200"))
    expect outcome.exit_code == 0 and outcome.stdout.ends_with("SHORTAGES\nnone\n")
  })
}

test "bad input gets a message and no plan" with scenarios {
  with_tool(() => {
    expect run_command("x")
      == CommandResult { exit_code: 2, stderr: "kosher-plan: \"x\": no such file or folder\n" }
    expect run_command("", input: week.replace("Roth", "Katz"))
      == CommandResult { exit_code: 2, stderr: "kosher-plan: \"Katz wedding\" is listed twice\n" }
  })
}

test "lost output exits with 3" with scenarios {
  with_tool(() => {
    process = start_command("week.json")
    process.close_output()
    expect process.wait_for_exit(1m) == 3
  })
}

pub fn printed(source: [u8]) -> Text {
  file = kitchen_file.parse(source)
  report.text(planner.make_plan(file.kitchen), file.local)
}

pub fn printed_as_of(source: [u8], as_of: Str) -> Text {
  prepare(kitchen_file.parse(source), Options { file: none, as_of, save: none }).page
}

test "a time that the clocks show twice is printed with its offset" {
  source = week.replace("2027-01-17 16:00", "2027-11-07 01:30 -0400")
  expect printed(source).contains("to Sun 2027-11-07 01:30 -0400\n")
}

test "damaged input is planned or refused, and never panics" (position: u16, new_byte: u8?) {
  var input = copy week.bytes
  index = Int(position) % input.size
  if new_byte is some(byte) { input[index] = byte } else { input.truncate(index) }
  _ = printed(input) catch _ { return }
}

test "a plan with no events is empty, and an event before the start is refused" with scenarios {
  (settings, _) = week.cut_text(`"events"`)
  with_tool(() => {
    expect run_command("", input: settings + `"events": []}`) == CommandResult {
      exit_code: 0,
      stdout: "EQUIPMENT\nnone\n\nCONVERSIONS\nnone\n\nSHORTAGES\nnone\n",
    }

    expect run_command("", input: week.replace("2027-01-10 08:00", "2027-01-12 12:01"))
      == CommandResult {
        exit_code: 2,
        stderr: "kosher-plan: \"Katz wedding\" begins before the plan starts\n",
      }
  })
}

test "an unknown option exits with 2 and prints no plan" with scenarios {
  with_tool(() => {
    outcome = run_command("--fast week.json")
    expect outcome.exit_code == 2
      and outcome.stdout.is_empty()
      and outcome.stderr.contains("--fast")
  })
}

// A supervisor has one shift in which to make meat ovens dairy, for a brunch that needs them all.
data Weekend {
  zone: Text = "Europe/Helsinki",
  start: Text = "2027-06-17 08:00",
  day_off: Text = "saturday",
  resumes: Text = "00:30",
  shift: (Text, Text),
  work: Text = "2h",
  ovens: Int = 1,
  brunch: (Text, Text) = ("2027-06-20 09:00", "2027-06-20 16:00"),
}

fn Weekend.json(self) -> Text {
  """
    \{"time_zone": "{@zone}", "start": "{@start}",
     "rules": \{
       "uses": [\{"kinds": ["oven"], "status": "meat", "foods": ["meat"]},
                \{"kinds": ["oven"], "status": "dairy", "foods": ["dairy"]}],
       "procedures": [\{"name": "Burn out", "kinds": ["oven"], "from": "meat", "to": "dairy",
                       "work": "{@work}"}],
       "no_work": [\{"day": "{@day_off}", "from_eve": "14:00", "until": "{@resumes}"}]},
     "supervisors": [\{"name": "Levi",
                      "available": [\{"from": "{@shift.0}", "until": "{@shift.1}"}]}],
     "owned": [\{"name": "Oven", "kind": "oven", "status": "meat", "quantity": {@ovens}}],
     "events": [\{"name": "Brunch", "priority": 1, "from": "{@brunch.0}", "until": "{@brunch.1}",
                 "needs": [\{"kind": "oven", "food": "dairy", "quantity": {@ovens}}]}]}
    """
}

test "a time that would be changed is refused, and quoted" with scenarios {
  one_digit = Weekend { resumes: "23:00", shift: ("2027-06-17 08:00", "2027-06-17 16:3") }
  too_late = Weekend {
    zone: "America/New_York",
    start: "9999-12-27 08:00",
    resumes: "18:00",
    shift: ("9999-12-27 08:00", "9999-12-27 16:00"),
    brunch: ("9999-12-29 09:00", "9999-12-31 23:00"),
  }

  (weekend, written) = each((one_digit, "2027-06-17 16:3"), (too_late, "9999-12-31 23:00"))
  with_tool(() => {
    outcome = run_command("", input: weekend.json())
    expect outcome.exit_code == 2 and outcome.stdout.is_empty()
    expect outcome.stderr.contains("\"{written}\"")
  })
}

test "an event's end is printed as it was written, or else it's past 9999 and is refused" {
  (zone, hours_ahead) = each(("America/New_York", -5), ("UTC", 0), ("Asia/Tokyo", 9))
  (offset, offset_hours) = each(("", hours_ahead), (" +0000", 0), (" -0800", -8), (" +1200", 12))
  hour = each(0..24)
  written = "9999-12-31 {hour}:30{offset}"
  weekend = Weekend {
    zone,
    start: "9999-12-27 08:00",
    shift: ("9999-12-27 08:00", "9999-12-27 16:00"),
    brunch: ("9999-12-29 09:00", written),
  }

  utc_hour = hour - offset_hours
  local_hour = utc_hour + hours_ahead
  is_past_9999 = max(utc_hour, local_hour) >= 24
  page = printed(weekend.json()) catch e {
    expect is_past_9999 and "{e}".contains("\"{written}\"")
    return
  }

  day = if local_hour < 0 { "Thu 9999-12-30" } else { "Fri 9999-12-31" }
  expect page.contains(" to {day} {local_hour.floor_mod(24).zero_pad(2)}:30\n")
}

test "a mistake in a lot's pieces is refused, by a message that names the lot" with scenarios {
  (quantity, lot, entries) = each(
    (
      3,
      "Convection oven",
      `{"first": 1, "last": 3, "status": "dairy"}, {"first": 3, "ready_at": "2027-01-11 08:00"}`,
    ),
    (3, "Convection oven", `{"first": 0}`),
    (3, "Convection oven", `{"first": -1, "last": 2}`),
    (3, "Convection oven", `{"first": 4}`),
    (3, "Convection oven", `{"first": 1, "last": 4294967296}`),
    (3, "Convection oven", `{"first": 2, "last": 1}`),
    (100, "Acme china", `{"first": 101}`),
    (100, "Acme china", `{"first": 1, "status": "meat"}`),
    (100, "Acme china", `{"first": 1, "idle_since": "2027-01-11 08:00"}`),
  )

  field = "\"meat\", \"quantity\": {quantity}"
  (stock, events) = week.cut_text(`"events"`)
  input = stock.replace(field, "{field}, \"pieces\": [{entries}]") + `"events"` + (events else "")
  with_tool(() => {
    outcome = run_command("", input)
    expect outcome.exit_code == 2 and outcome.stdout.is_empty()
    expect outcome.stderr.starts_with("kosher-plan: \"{lot}\" ")
  })
}
