// What --save writes, and what the next plan makes of it. supervisor_hours.tests has how hours are
// saved, and losses.tests has the warning that a save can give.
import json
import server/scenarios { CommandResult, read_file, run_command, write_file }
import ./handover { carry_forward }
import ./inputs {
  Input, LotInput, ProcedureInput, SupervisorInput, booking, january, need, sabbath, week,
}
import ./kitchen { Kitchen }
import ./kitchen_file { parse, week_with }
import ./main { week_plan, with_tool }
import ./planner { make_plan }
import ./random_kitchens { Sample }
import ./samples { at, hour }
import ./span { Span }
import ./stock { fall_wedding, friday_stock }

const save_friday = "week.json --as-of '2027-01-15 12:00' --save next.json"

test "the next plan finishes a conversion that was half done" with scenarios {
  next_plan = """
    EQUIPMENT
    Stern brunch: Sun 2027-01-17 07:00 to 16:00
        1 x  dairy oven      Convection oven #1
        1 x  dairy warmer    Hot box #1
      120 x  dairy dish set  Blue china #1-120

    CONVERSIONS
    Seal for dairy (neutral to dairy), Rabbi Levi: Fri 2027-01-15 13:45 to 14:00
      1 x  oven    Convection oven #1
      1 x  warmer  Hot box #1

    SHORTAGES
    none

    """
  with_tool(() => {
    expect run_command(save_friday)
      == CommandResult { exit_code: 1, stdout: "{week_plan}\n{friday_stock}" }
    expect run_command("next.json") == CommandResult { exit_code: 0, stdout: next_plan }
  })
}

test "china whose lot is corrected to meat in a saved file doesn't go out for dairy"
    with scenarios {
  with_tool(() => {
    _ = run_command(save_friday)
    text = read_file("next.json") else panic("it was saved")
    blue = "\"status\": \"dairy\",\n      \"quantity\": 150"
    expect text.contains(blue)

    outcome = run_command("", input: text.replace(blue, blue.replace("dairy", "meat")))
    expect outcome.stdout.ends_with("SHORTAGES\nStern brunch: 120 x dish set for dairy food\n")
  })
}

test "the next plan has neither the pieces that are out nor the supervisor who is busy"
    with scenarios {
  dairy_needs = [need(1, :dairy), need(1, :dairy, "warmer")]
  acme = LotInput { name: "Acme china", kind: "dish set", quantity: 80 }
  input = Input {
    procedures: [
      ProcedureInput { name: "Burn out", wait_before: "24h", work: "2h", wait_after: "1h" },
      ProcedureInput { name: "Steam", kinds: ["warmer"], wait_before: "24h", work: "1h" },
    ],
    no_work: [sabbath],
    supervisors: [SupervisorInput { available: [january("13 08:30", "13 10:30")] }],
    owned: [
      LotInput { idle_since: "2027-01-07 20:00" },
      LotInput { name: "Hot box", kind: "warmer" },
      LotInput { name: "Gold china", kind: "dish set", quantity: 100 },
    ],
    rentals: [LotInput { ..acme, from: "2027-01-10 08:00", until: "2027-01-24 08:00" }],
    events: [
      booking("Katz wedding", 1, january("12 12:00", "13 10:00"), [need(150, :meat, "dish set")]),
      booking("Roth lunch", 2, january("13 09:00", "13 16:00"), [need(60, :meat, "dish set")]),
      booking("Stern brunch", 3, january("14 07:00", "14 16:00"), dairy_needs),
    ],
  }

  first_page = """
    EQUIPMENT
    Katz wedding: Tue 2027-01-12 12:00 to Wed 2027-01-13 10:00
      100 x  meat dish set         Gold china #1-100
       50 x  rented meat dish set  Acme china #1-50
    Roth lunch: Wed 2027-01-13 09:00 to 16:00
      30 x  rented meat dish set  Acme china #51-80
    Stern brunch: Thu 2027-01-14 07:00 to 16:00
      1 x  dairy oven  Oven #1

    CONVERSIONS
    Burn out (meat to dairy), Levi: Wed 2027-01-13 08:30 to 10:30
      1 x  oven  Oven #1

    SHORTAGES
    Roth lunch: 30 x dish set for meat food
    Stern brunch: 1 x warmer for dairy food

    STOCK at Wed 2027-01-13 09:00
    Oven #1: dairy (was meat), idle from Thu 2027-01-07 20:00, ready at Wed 2027-01-13 11:30
    Hot box #1: meat, idle from Sun 2027-01-10 08:00
    Gold china #1-100: meat, idle from Wed 2027-01-13 10:00
    Acme china #1-50: rented, ready at Wed 2027-01-13 10:00

    """
  second_page = """
    EQUIPMENT
    Roth lunch: Wed 2027-01-13 09:00 to 16:00
      30 x  rented meat dish set  Acme china #51-80
    Stern brunch: Thu 2027-01-14 07:00 to 16:00
      1 x  dairy oven  Oven #1

    CONVERSIONS
    none

    SHORTAGES
    Roth lunch: 30 x dish set for meat food
    Stern brunch: 1 x warmer for dairy food

    STOCK at Wed 2027-01-13 16:00
    Oven #1: dairy, idle from Thu 2027-01-07 20:00
    Hot box #1: meat, idle from Sun 2027-01-10 08:00
    Gold china #1-100: meat, idle from Wed 2027-01-13 10:00

    """
  with_tool(() => {
    expect run_command("--as-of '2027-01-13 09:00' --save next.json", input: input.json())
      == CommandResult { exit_code: 1, stdout: first_page }
    expect run_command("next.json --as-of '2027-01-13 16:00'")
      == CommandResult { exit_code: 1, stdout: second_page }
  })
}

test "a file that exists is never replaced, even if it's the input" with scenarios {
  with_tool(() => {
    write_file("fall.json", fall_wedding.json())
    expect run_command("fall.json --as-of '2027-11-08 08:00' --save fall.json")
      == CommandResult { exit_code: 2, stderr: "kosher-plan: \"fall.json\": it already exists\n" }
    expect read_file("fall.json") == fall_wedding.json()
  })
}

test "bad input saves nothing" with scenarios {
  (options, input) = each(
    ("", week),
    ("--as-of '2027-01-10 07:59'", week),
    ("--as-of '2027-01-15 12:00'", week.replace("Roth", "Katz")),
  )

  with_tool(() => {
    outcome = run_command("{options} --save next.json", input)
    expect outcome.exit_code == 2 and outcome.stdout.is_empty() and read_file("next.json") is none
  })
}

test "a file that can't be written exits with 3, and leaves nothing" with scenarios {
  with_tool(() => {
    scenarios.set_disk_fault(:full)
    outcome = run_command(save_friday)
    expect outcome.exit_code == 3 and outcome.stdout.is_empty()
    expect outcome.stderr.contains("next.json") and read_file("next.json") is none
  })
}

test "a crash or a failing disk leaves the whole file or none of it" with scenarios {
  with_tool(() => {
    write_file("week.json", week.replace("220", "200"))
    scenarios.check_all_or_nothing(save_friday)
  })
}

test "of two runs that save to one file at once, only one does" with scenarios {
  with_tool(() => scenarios.check_concurrent(save_friday, save_friday.replace("12:00", "13:00")))
}

pub fn saved(source: [u8], as_of: Str) -> Text {
  file = parse(source)
  file.input_for(carry_forward(file.kitchen, file.parse_as_of(as_of)).next).text
}

test "a saved input is indented, has local times, and keeps the rules as they were written" {
  text = saved(week.replace("2027-01-17 07:00", "2027-01-17 12:00 +0000"), "2027-01-15 12:00")
  expect text.contains("\n  \"start\": \"2027-01-15 12:00\",\n")
  expect text.contains(`"from": "2027-01-17 07:00"`)
  expect json.parse(text).at("rules").tree() == json.parse(week).at("rules").tree()
}

test "a saved lot keeps its own values, and its entries give only what differs" {
  lots = json.parse(saved(week, "2027-01-15 12:00"))
  hot_box = `{"name": "Hot box", "kind": "warmer", "status": "meat", "quantity": 4,`
    + `"idle_since": "2027-01-10 08:00", "pieces": [`
    + `{"first": 1, "status": "neutral", "idle_since": "2027-01-13 10:00",`
    + `"ready_at": "2027-01-15 13:45"},`
    + `{"first": 2, "last": 3, "idle_since": "2027-01-13 10:00"}]}`
  expect lots.at("owned").item(1).tree() == json.parse(hot_box).root().tree()
}

test "entries that repeat their lot, as in older saved files, give the same plan" {
  entries = `[{"first": 1, "last": 150, "status": "dairy", "idle_since": "2027-01-10 08:00"}]`
  older = week_with(`"quantity": 150`, "\"quantity\": 150, \"pieces\": {entries}")
  expect make_plan(older) == make_plan(parse(week).kitchen)
}

test "nothing is saved that couldn't be read" {
  expect saved(week, "9999-12-31 12:00") fails :outside_calendar
}

test "a saved input reads back as the next kitchen, on either side of a change of the clocks" {
  // The kitchens last three days. Lord Howe's clocks change by half an hour.
  (name, begins) = each(
    ("America/New_York", "2027-11-06T00:00:00Z"),
    ("America/New_York", "2027-03-13T00:00:00Z"),
    ("Australia/Lord_Howe", "2027-04-02T15:00:00Z"),
    ("Africa/Monrovia", "1972-01-06T00:00:00Z"),
  )

  sample = each(Sample.mixed, Sample.rostered)
  shift = at(begins) - hour(0)
  file = parse(week.replace("America/New_York", name))
  for seed in 0..200 {
    var next = carry_forward(sample.kitchen(u64(seed)), hour(seed % 60)).next
    next.lots.sort_by(lot => lot.source is :rented(_))

    // The file has none to copy.
    for edit supervisor in next.supervisors { supervisor.weekly = [] }
    delay(edit next, shift)
    found = parse(file.input_for(next).text).kitchen
    expect found == Kitchen { ..next, rules: found.rules }
  }
}

fn delayed(span: Span, length: Duration) -> Span {
  Span { start: span.start + length, end: span.end + length }
}

fn delay(edit kitchen: Kitchen, length: Duration) {
  kitchen.start += length
  for edit event in kitchen.events { event.span = delayed(event.span, length) }
  for edit supervisor in kitchen.supervisors {
    supervisor.available = supervisor.available.map(shift => delayed(shift, length))
    supervisor.away = supervisor.away.map(absence => delayed(absence, length))
  }

  for edit lot in kitchen.lots {
    lot.source = match lot.source {
      :owned(since) => :owned(since + length)
      :rented(offered) => :rented(delayed(offered, length))
    }

    for edit entry in lot.pieces {
      entry.idle_since = entry.idle_since.map(since => since + length)
      entry.ready_at = entry.ready_at.map(ready => ready + length)
    }
  }
}
