// Weekly hours and time away: how they're planned, read and saved.
import json
import random
import zone
import server/scenarios { CommandResult, read_file, run_command }
import ./handover { carry_forward }
import ./inputs {
  EventInput, Input, LotInput, Period, ProcedureInput, SupervisorInput, WeeklyInput, booking,
  darwin_offset, january, need, sabbath, tuesdays, week,
}
import ./kitchen { Event, Kitchen }
import ./kitchen_file { parse }
import ./main { with_tool }
import ./planner { make_plan }
import ./random_kitchens { Sample }
import ./samples { at, hour }
import ./saving { saved }
import ./span { Span }

fn on_shifts(weekly: [WeeklyInput]) -> SupervisorInput {
  SupervisorInput { name: "Rabbi Levi", weekly }
}

// A brunch needs all of our meat ovens for dairy, and each takes two hours of the supervisor's.
fn dairy_brunch(supervisor: SupervisorInput, date: Str, ovens: Int) -> Input {
  daytime = Period { from: "{date} 07:00", until: "{date} 16:00" }
  Input {
    procedures: [ProcedureInput { name: "Burn out", wait_before: "24h", work: "2h" }],
    no_work: [sabbath],
    supervisors: [supervisor],
    owned: [LotInput { quantity: ovens }],
    events: [booking("Brunch", 1, daytime, [need(ovens, :dairy)])],
  }
}

test "time away overrides both weekly and dated hours" with scenarios {
  levi = SupervisorInput {
    ..on_shifts([tuesdays]),
    available: [january("26 14:00", "26 17:00")],
    away: [january("26 12:00", "26 18:00")],
  }

  input = dairy_brunch(levi, "2027-01-27", ovens: 2)

  page = """
    EQUIPMENT
    Brunch: Wed 2027-01-27 07:00 to 16:00
      2 x  dairy oven  Oven #1-2

    CONVERSIONS
    Burn out (meat to dairy), Rabbi Levi: Tue 2027-01-19 11:00 to 13:00
      1 x  oven  Oven #2
    Burn out (meat to dairy), Rabbi Levi: Tue 2027-01-26 10:00 to 12:00
      1 x  oven  Oven #1

    SHORTAGES
    none

    """
  with_tool(() => {
    expect run_command("", input: input.json()) == CommandResult { exit_code: 0, stdout: page }
  })
}

test "a weekly shift can run past midnight, and gives way to a day off" with scenarios {
  levi = on_shifts([WeeklyInput { day: "saturday", from: "17:00", until: "01:00" }])
  input = dairy_brunch(levi, "2027-01-17", ovens: 4)

  page = """
    EQUIPMENT
    Brunch: Sun 2027-01-17 07:00 to 16:00
      3 x  dairy oven  Oven #1-3

    CONVERSIONS
    Burn out (meat to dairy), Rabbi Levi: Sat 2027-01-16 19:00 to 21:00
      1 x  oven  Oven #3
    Burn out (meat to dairy), Rabbi Levi: Sat 2027-01-16 21:00 to 23:00
      1 x  oven  Oven #2
    Burn out (meat to dairy), Rabbi Levi: Sat 2027-01-16 23:00 to Sun 2027-01-17 01:00
      1 x  oven  Oven #1

    SHORTAGES
    Brunch: 1 x oven for dairy food

    """
  with_tool(() => {
    expect run_command("", input: input.json()) == CommandResult { exit_code: 1, stdout: page }
  })
}

test "a weekly shift counts from the start, and joins a dated one" with scenarios {
  weekly = [
    WeeklyInput { day: "Saturday", from: "20:00", until: "03:00" },
    WeeklyInput { day: "monday", from: "09:00", until: "10:00" },
  ]
  levi = SupervisorInput { ..on_shifts(weekly), available: [january("11 10:00", "11 11:00")] }
  input = Input {
    ..dairy_brunch(levi, "2027-01-12", ovens: 3),
    start: "2027-01-10 00:00",
    owned: [LotInput { quantity: 3, idle_since: "2027-01-07 12:00" }],
  }

  page = """
    EQUIPMENT
    Brunch: Tue 2027-01-12 07:00 to 16:00
      2 x  dairy oven  Oven #1-2

    CONVERSIONS
    Burn out (meat to dairy), Rabbi Levi: Sun 2027-01-10 01:00 to 03:00
      1 x  oven  Oven #2
    Burn out (meat to dairy), Rabbi Levi: Mon 2027-01-11 09:00 to 11:00
      1 x  oven  Oven #1

    SHORTAGES
    Brunch: 1 x oven for dairy food

    """
  with_tool(() => {
    expect run_command("", input: input.json()) == CommandResult { exit_code: 1, stdout: page }
  })
}

test "a weekly shift that ends in the hour that the clocks repeat ends the first time"
    with scenarios {
  levi = on_shifts([WeeklyInput { day: "saturday", from: "23:30", until: "01:30" }])
  input = Input { ..dairy_brunch(levi, "2027-11-14", ovens: 2), start: "2027-11-01 08:00" }

  page = """
    EQUIPMENT
    Brunch: Sun 2027-11-14 07:00 to 16:00
      2 x  dairy oven  Oven #1-2

    CONVERSIONS
    Burn out (meat to dairy), Rabbi Levi: Sat 2027-11-06 23:30 to Sun 2027-11-07 01:30 -0400
      1 x  oven  Oven #2
    Burn out (meat to dairy), Rabbi Levi: Sat 2027-11-13 23:30 to Sun 2027-11-14 01:30
      1 x  oven  Oven #1

    SHORTAGES
    none

    """
  with_tool(() => {
    expect run_command("", input: input.json()) == CommandResult { exit_code: 0, stdout: page }
  })
}

test "a weekly shift with equal times, or on a date, is refused" with scenarios {
  (shift, message) = each(
    (
      WeeklyInput { ..tuesdays, until: "09:00" },
      "\"Rabbi Levi\" has a weekly shift whose `until` is the same as its `from`",
    ),
    (
      WeeklyInput { ..tuesdays, day: "2027-01-12" },
      `"2027-01-12" isn't a weekday, such as tuesday`,
    ),
  )

  input = dairy_brunch(on_shifts([shift]), "2027-01-13", ovens: 1)
  with_tool(() => {
    expect run_command("", input: input.json())
      == CommandResult { exit_code: 2, stderr: "kosher-plan: {message}\n" }
  })
}

// The demo, with more fields for its supervisor.
fn levi_with(fields: Str) -> Text {
  end_of_shifts = `"2027-01-15 16:00"}]`
  week.replace(end_of_shifts, "{end_of_shifts}, {fields}")
}

fn weekly_field(day: Str, from: Str, until: Str) -> Text {
  `"weekly": ` + json.encode([WeeklyInput { day, from, until }])
}

test "time away is held to the same rules as a shift" {
  away = `"away": [{"from": "2027-01-15 08:00", "until": "UNTIL"}]`
  expect parse(levi_with(away.replace("UNTIL", "2027-01-15 08:00"))) fails :ends_too_soon(
    "Rabbi Levi"
  )
  expect parse(levi_with(away.replace("UNTIL", "2027-01-15 16:3"))) fails :not_a_time(_)
  expect parse(levi_with(away.replace("UNTIL", "2027-11-07 01:30"))) fails :clocks_change(_)
  expect parse(levi_with(`"away": null`)) fails json.Error { .. }
}

test "a weekly shift's times have two digits each for the hour and the minutes, and no more" {
  written =
    each("9:00", "09:0", "0900", "24:00", "09:60", "09:00:00", " 9:00", "+9:00", "09.00", "")
  (from, until) = each((written, "13:00"), ("13:00", written))
  expect parse(levi_with(weekly_field("tuesday", from, until))) fails :not_a_clock_time(written)
}

test "a weekly shift needs a weekday, and two times that differ" {
  day = each("2027-01-12", "tue", "")
  expect parse(levi_with(weekly_field(day, "09:00", "13:00"))) fails :not_a_weekday(day)
  expect parse(levi_with(weekly_field("tuesday", "00:00", "00:00"))) fails :equal_times(
    "Rabbi Levi"
  )
  expect parse(levi_with(`"weekly": null`)) fails json.Error { .. }
}

test "the next plan has the same weekly hours, and the time away that's to come" with scenarios {
  away = [january("12 09:00", "12 11:00"), january("25 08:00", "28 08:00")]
  levi = SupervisorInput { ..on_shifts([tuesdays]), away }
  var input = dairy_brunch(levi, "2027-01-13", ovens: 1)
  input.owned = [LotInput { quantity: 2 }]
  input.events.push(booking("Bris", 2, january("28 07:00", "28 16:00"), [need(2, :dairy)]))

  first_page = """
    EQUIPMENT
    Brunch: Wed 2027-01-13 07:00 to 16:00
      1 x  dairy oven  Oven #1
    Bris: Thu 2027-01-28 07:00 to 16:00
      2 x  dairy oven  Oven #1-2

    CONVERSIONS
    Burn out (meat to dairy), Rabbi Levi: Tue 2027-01-12 11:00 to 13:00
      1 x  oven  Oven #1
    Burn out (meat to dairy), Rabbi Levi: Tue 2027-01-19 11:00 to 13:00
      1 x  oven  Oven #2

    SHORTAGES
    none

    STOCK at Sun 2027-01-17 08:00
    Oven #1: dairy (was meat), idle from Wed 2027-01-13 16:00
    Oven #2: meat, idle from Sun 2027-01-10 08:00

    """
  second_page = """
    EQUIPMENT
    Bris: Thu 2027-01-28 07:00 to 16:00
      2 x  dairy oven  Oven #1-2

    CONVERSIONS
    Burn out (meat to dairy), Rabbi Levi: Tue 2027-01-19 11:00 to 13:00
      1 x  oven  Oven #2

    SHORTAGES
    none

    """
  with_tool(() => {
    expect run_command("--as-of '2027-01-17 08:00' --save next.json", input: input.json())
      == CommandResult { exit_code: 0, stdout: first_page }
    expect run_command("next.json") == CommandResult { exit_code: 0, stdout: second_page }
  })
}

fn saved_supervisor(source: [u8], as_of: Str) -> json.Tree {
  json.parse(saved(source, as_of)).at("supervisors").item(0).tree()
}

test "a supervisor with no time away left is saved with just a name and shifts" {
  over = levi_with(`"away": [{"from": "2027-01-16 08:00", "until": "2027-01-16 12:00"}]`)
  expect saved_supervisor(each<Text>(week, over), "2027-01-16 12:00")
    == json.parse(`{"name": "Rabbi Levi", "available": []}`).root().tree()
}

test "weekly hours are saved as they were written, apart from the shifts and the time away" {
  fields = weekly_field("MONDAY", "23:59", "00:00")
    + `, "away": [{"from": "2027-01-15 09:00", "until": "2027-01-15 10:00"}]`
  expect saved_supervisor(levi_with(fields), "2027-01-11 08:00")
    == json.parse(levi_with(fields)).at("supervisors").item(0).tree()
}

test "a task that's under way is saved as time away, and its shift is left whole" {
  levi = `{"name": "Rabbi Levi",`
    + `"available": [{"from": "2027-01-15 08:00", "until": "2027-01-15 16:00"}],`
    + `"away": [{"from": "2027-01-15 12:00", "until": "2027-01-15 12:45"}]}`
  expect saved_supervisor(week, "2027-01-15 12:00") == json.parse(levi).root().tree()
}

test "a task that's under way in weekly hours is saved as time away, up to a whole minute" {
  (stops, free_from) = each(("14:00", "2027-01-15T17:45:00Z"), ("14:00:30", "2027-01-15T17:46:00Z"))
  source = levi_with(weekly_field("friday", "08:00", "16:00")).replace("14:00", stops)
  expect parse(saved(source, "2027-01-15 12:00")).kitchen.supervisors[0].away
    == [Span { start: at("2027-01-15T17:00:00Z"), end: at(free_from) }]
}

test "weekly hours that are added to a saved file can't give a busy supervisor a second task"
    with scenarios {
  input = Input {
    procedures: [ProcedureInput { name: "Kasher", work: "3h" }],
    supervisors: [SupervisorInput { available: [january("12 10:00", "12 13:00")] }],
    owned: [LotInput { quantity: 2 }],
    events: [booking("Brunch", 1, january("13 08:00", "13 14:00"), [need(2, :dairy)])],
  }

  with_tool(() => {
    first = run_command("--as-of '2027-01-12 10:30' --save next.json", input: input.json())
    expect first.stdout.contains("Levi: Tue 2027-01-12 10:00 to 13:00\n")

    text = read_file("next.json") else panic("it was saved")
    edited = text.replace(`"Levi",`, `"Levi", ` + weekly_field("tuesday", "09:00", "14:00") + ",")
    expect edited != text and run_command("", input: edited).stdout.contains("CONVERSIONS\nnone\n")
  })
}

// A weekly shift, in days from Thursday 1 January 1970 and in hours of the local clock.
data Duty { day: Int, from: Int, length: Int }

fn Duty.input(self) -> WeeklyInput {
  WeeklyInput {
    day: zone.format("%A", hour(24 * @day)),
    from: "{@from.zero_pad(2)}:00",
    until: "{((@from + @length) % 24).zero_pad(2)}:00",
  }
}

fn Duty.in_week(self, number: Int) -> Span {
  start = hour(24 * (@day + 7 * number) + @from) - darwin_offset
  Span { start, end: start + 1h * @length }
}

// The same kitchen, with random weekly hours and with those shifts typed for two months.
fn weekly_and_typed(kitchen: Kitchen, edit rng: random.Rng) -> (Text, Text) {
  var regulars = List<SupervisorInput>(), typed = copy kitchen
  for edit supervisor in typed.supervisors {
    duties = List.filled_by(rng.below(6), _ => Duty {
      day: rng.below(7),
      from: rng.below(24),
      length: 1 + rng.below(23),
    })

    weekly = duties.map(duty => duty.input())
    regulars.push(SupervisorInput { ..SupervisorInput.of(supervisor), weekly })
    for number in -1..9 {
      supervisor.available.append(duties.map(duty => duty.in_week(number)))
    }
  }

  (Input { ..Input.of(kitchen), supervisors: regulars }.json(), Input.of(typed).json())
}

// The input that's saved at a moment, with a new booking.
fn saved_with(source: Str, as_of: Moment, added: Event) -> Text {
  file = parse(source)
  text = file.input_for(carry_forward(file.kitchen, as_of).next).text
  comma = if text.contains(`"events": []`) { "" } else { "," }
  text.replace(`"events": [`, `"events": [` + json.encode(EventInput.of(added)) + comma)
}

test "weekly hours give the plan that typed shifts do, and so does each input that's saved" {
  set_time_limit(120s)
  sample = each(Sample.understaffed, Sample.rostered)
  var cut_count = 0
  for seed in 0..500 {
    var rng = random.new(u64(seed) + 1_000_000)
    kitchen = sample.kitchen(u64(seed))
    var (weekly, typed) = weekly_and_typed(kitchen, edit rng)
    for round, event in kitchen.events.first_items(4) {
      (regular, dated) = (parse(weekly).kitchen, parse(typed).kitchen)
      plan = make_plan(regular)
      expect plan == make_plan(dated)

      // The booking is either urgent, or after every event that the weekly hours have reached.
      as_of = (plan.tasks.first()?.span.start else regular.start) + 30m
      cut_count += plan.tasks.count(task => task.span.start < as_of)
      leaves = as_of + 1h * rng.below(if rng.below(2) == 0 { 8 } else { 300 })
      span = Span { start: leaves, end: leaves + 2h }
      added = Event { ..event, name: "new {round}", priority: -round, span }
      (weekly, typed) = (saved_with(weekly, as_of, added), saved_with(typed, as_of, added))
    }
  }

  expect cut_count > 200
}
