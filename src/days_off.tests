// Days off, from how they're typed to the tasks that are planned around them.
import random
import zone
import ./inputs {
  DayOffInput, Input, LotInput, Period, ProcedureInput, SupervisorInput, booking, darwin_offset,
  need, sabbath,
}
import ./kitchen_file { parse }
import ./main { printed }
import ./random_kitchens { random_kitchen }
import ./samples { hour }

// Levi has one shift in which to make meat ovens dairy, for a Sunday brunch that needs them all.
fn june_in_helsinki(sabbath_ends: Str, shift: Period, ovens: Int = 1) -> Input {
  sunday = Period { from: "2027-06-20 09:00", until: "2027-06-20 16:00" }
  Input {
    time_zone: "Europe/Helsinki",
    start: "2027-06-17 08:00",
    procedures: [ProcedureInput { name: "Burn out", work: "2h" }],
    no_work: [DayOffInput { ..sabbath, until: sabbath_ends }],
    supervisors: [SupervisorInput { available: [shift] }],
    owned: [LotInput { quantity: ovens }],
    events: [booking("Brunch", 1, sunday, [need(ovens, :dairy)])],
  }
}

// When each task is, as the page shows it.
fn task_times(input: Input) -> List<Text> {
  page = printed(input.json())
  page.lines().filter_map(line => line.strip_prefix("Burn out (meat to dairy), Levi: "))
}

test "work is done before a Sabbath that ends after midnight, and not on it" {
  shift = Period { from: "2027-06-18 08:00", until: "2027-06-19 18:00" }
  input = june_in_helsinki(sabbath_ends: each("00:00", "00:30", "08:30"), shift)
  expect task_times(input) == ["Fri 2027-06-18 12:00 to 14:00"]
}

test "work resumes just as a Sabbath ends after midnight" {
  shift = Period { from: "2027-06-19 20:00", until: "2027-06-20 02:30" }
  input = june_in_helsinki(sabbath_ends: "00:30", shift, ovens: 2)
  expect task_times(input) == ["Sun 2027-06-20 00:30 to 02:30"]
}

test "a plan that starts after midnight keeps the rest of the Sabbath" {
  shift = Period { from: "2027-06-20 00:00", until: "2027-06-20 02:00" }
  input = Input { ..june_in_helsinki(sabbath_ends: "00:30", shift), start: "2027-06-20 00:00" }
  expect task_times(input).is_empty()
}

test "a day off that ends in the hour that the clocks repeat ends the second time" {
  shift = Period { from: "2027-11-07 00:00", until: "2027-11-07 03:30" }
  sunday = Period { from: "2027-11-07 09:00", until: "2027-11-07 16:00" }
  input = Input {
    start: "2027-11-04 08:00",
    procedures: [ProcedureInput { name: "Burn out", work: "1h" }],
    no_work: [DayOffInput { day: "2027-11-06", from_eve: "14:00", until: "01:30" }],
    supervisors: [SupervisorInput { available: [shift] }],
    owned: [LotInput { quantity: 3 }],
    events: [booking("Brunch", 1, sunday, [need(3, :dairy)])],
  }

  expect task_times(input)
    == ["Sun 2027-11-07 01:30 -0500 to 02:30", "Sun 2027-11-07 02:30 to 03:30"]
}

test "a day off that's until 11:59 ends on the next date, and one until 12:00 on its own" {
  overnight = Period { from: "2027-06-19 10:00", until: "2027-06-20 08:00" }
  expect task_times(june_in_helsinki(sabbath_ends: "11:59", overnight)).is_empty()

  midday = Period { from: "2027-06-19 10:00", until: "2027-06-19 14:00" }
  expect task_times(june_in_helsinki(sabbath_ends: "12:00", midday, ovens: 2))
    == ["Sat 2027-06-19 12:00 to 14:00"]
}

// A day off, in days from Thursday 1 January 1970 and in hours of the local clock.
data Holiday { day: Int, is_weekly: Bool, from_eve: Int, until: Int }

fn Holiday.input(self) -> DayOffInput {
  DayOffInput {
    day: zone.format(if @is_weekly { "%A" } else { "%F" }, hour(24 * @day + 12)),
    from_eve: "{@from_eve.zero_pad(2)}:00",
    until: "{@until.zero_pad(2)}:00",
  }
}

fn Holiday.includes(self, moment: Moment) -> Bool {
  weeks: List<Int> = if @is_weekly { [-2, -1, 0, 1] } else { [0] }
  end_hour = if @until < 12 { 24 + @until } else { @until }
  weeks.any(weeks_later => {
    midnight = hour(24 * (@day + 7 * weeks_later)) - darwin_offset
    midnight - 24h + 1h * @from_eve <= moment < midnight + 1h * end_hour
  })
}

test "work stops on every listed day off, and at no other time, until the last event leaves" {
  for seed in 0..300 {
    var rng = random.new(u64(seed))
    holidays = List.filled_by(rng.below(5), _ => Holiday {
      day: rng.below(12) - 1,
      is_weekly: rng.below(2) == 0,
      from_eve: rng.below(24),
      until: rng.below(24),
    })

    kitchen = random_kitchen(u64(seed))
    input = Input { ..Input.of(kitchen), no_work: holidays.map(holiday => holiday.input()) }
    no_work = parse(input.json()).kitchen.rules.no_work
    var moment = kitchen.start
    while kitchen.events.any(event => moment <= event.span.start) {
      expect no_work.any(closed => closed.start <= moment < closed.end)
        == holidays.any(holiday => holiday.includes(moment))
      moment += 30m
    }
  }
}
