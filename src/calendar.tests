import random
import tzdata
import ./samples { at }

fn between(start: Str, end: Str) -> Span { Span { start: at(start), end: at(end) } }

fn in_new_york(day: Str, from_eve: Str, until: Str, period: Span) -> List<Span>? {
  day_off = DayOff {
    day: Day.read(day) else panic("that's a day"),
    from_eve: TimeOfDay.parse(from_eve) else panic("that's a time"),
    until: TimeOfDay.parse(until) else panic("that's a time"),
  }

  local = tzdata.load("America/New_York") else panic("that's a zone")
  no_work(local, [day_off], period.start, period.end)
}

test "a period that starts late in one Sabbath and ends early in the next has both" {
  period = between("2027-01-09T17:00:00-05:00", "2027-01-15T17:00:00-05:00")
  expect in_new_york("Saturday", "16:00", "18:00", period) == [
    between("2027-01-08T16:00:00-05:00", "2027-01-09T18:00:00-05:00"),
    between("2027-01-15T16:00:00-05:00", "2027-01-16T18:00:00-05:00"),
  ]
}

test "a date comes once, and a clock change never shortens it" {
  year = between("2027-01-01T00:00:00Z", "2028-01-01T00:00:00Z")
  expect in_new_york("2027-11-06", "17:00", "01:30", year)
    == [between("2027-11-05T17:00:00-04:00", "2027-11-07T01:30:00-05:00")]
  expect in_new_york("2027-03-15", "02:30", "20:00", year)
    == [between("2027-03-14T01:30:00-05:00", "2027-03-15T20:00:00-04:00")]
}

test "the last Friday in the calendar is refused, and not left open" {
  period = between("9999-12-30T00:00:00Z", "9999-12-31T23:00:00Z")
  expect in_new_york("saturday", "16:00", "18:00", period) is none
}

test "a day off that crosses an edge of the calendar is refused, unless it's over by the start" {
  thursday = between("9999-12-30T12:00:00Z", "9999-12-30T23:00:00Z")
  expect in_new_york("friday", "16:00", "00:30", thursday) is none

  sunday = between("0000-01-02T12:00:00Z", "0000-01-02T23:00:00Z")
  expect in_new_york("saturday", "16:00", "11:00", sunday) is none
  expect in_new_york("saturday", "16:00", "18:00", sunday) == []
}

// Their clocks change in the small hours, at midnight, just before it, and by half an hour.
const zones: List<Text> = [
  "Europe/Helsinki",
  "Asia/Jerusalem",
  "America/Santiago",
  "America/Havana",
  "America/Nuuk",
  "Australia/Lord_Howe",
]

// Half of them are within two hours of midnight.
fn some_time(edit rng: random.Rng) -> TimeOfDay {
  half_hours = if rng.below(2) == 0 { rng.below(48) } else { rng.below(8) - 4 }
  time.time_of_day(Moment.epoch() + 30m * half_hours)
}

// Whether the clock on the wall shows a time within a day off.
fn shows_day_off(wall: LocalTime, date: Date, day_off: DayOff) -> Bool {
  ends_at_night = day_off.until.hour < 12
  match time.days_between(date, wall.date) {
    -1 => wall.time >= day_off.from_eve
    0 => ends_at_night or wall.time < day_off.until
    1 => ends_at_night and wall.time < day_off.until
    else => false
  }
}

test "a day off lasts as long as the clocks show it, whenever the plan starts" {
  local = tzdata.load(zones[each(0..zones.size)]) else panic("that's a zone")
  for seed in 0..300 {
    var rng = random.new(u64(seed))
    change = local.next_change(at("2027-01-01T00:00:00Z") + 24h * rng.below(365))
      else panic("its clocks change")
    date = local.to_local(change + 24h * (rng.below(4) - 2)).date
    day = if rng.below(2) == 0 { Day.once(date) } else { :weekly(Weekday.all[date.weekday() - 1]) }
    day_off = DayOff { day, from_eve: some_time(edit rng), until: some_time(edit rng) }
    end = change + 96h
    whole = no_work(local, [day_off], change - 200h, end) else panic("it's within the calendar")

    for half_hours in -144..144 {
      moment = change + 30m * half_hours
      is_closed = whole.any(span => span.has(moment))
      if shows_day_off(local.to_local(moment), date, day_off) {
        expect is_closed
      } else if half_hours.abs() > 2 {
        // Only the longer reading of a clock change can add to it.
        expect not is_closed
      }

      rest = no_work(local, [day_off], moment, end) else panic("it's within the calendar")
      expect rest.any(span => span.has(moment)) == is_closed
    }
  }
}

expect Day.read("shabbos") is none and Day.read("2027-02-30") is none

fn hours_in_new_york(day: Weekday, from: Str, until: Str, period: Span) -> List<Span>? {
  shift = WeeklyShift {
    day,
    from: TimeOfDay.parse(from) else panic("that's a time"),
    until: TimeOfDay.parse(until) else panic("that's a time"),
  }

  local = tzdata.load("America/New_York") else panic("that's a zone")
  weekly_hours(local, [shift], period.start, period.end)
}

test "a weekly shift that began the day before counts from the start" {
  period = between("2027-01-10T00:00:00-05:00", "2027-01-16T21:00:00-05:00")
  expect hours_in_new_york(:saturday, "20:00", "03:00", period) == [
    between("2027-01-10T00:00:00-05:00", "2027-01-10T03:00:00-05:00"),
    between("2027-01-16T20:00:00-05:00", "2027-01-17T03:00:00-05:00"),
  ]
}

test "an edge that the clocks skip or repeat makes a weekly shift shorter, or drops it" {
  spring = between("2027-03-13T00:00:00Z", "2027-03-16T00:00:00Z")
  expect hours_in_new_york(:sunday, "02:30", "05:00", spring)
    == [between("2027-03-14T03:30:00-04:00", "2027-03-14T05:00:00-04:00")]
  expect hours_in_new_york(:saturday, "23:00", "02:30", spring)
    == [between("2027-03-13T23:00:00-05:00", "2027-03-14T01:30:00-05:00")]
  expect hours_in_new_york(:sunday, "02:30", each("02:45", "03:30"), spring) == []

  fall = between("2027-11-06T00:00:00Z", "2027-11-09T00:00:00Z")
  expect hours_in_new_york(:sunday, "01:30", "05:00", fall)
    == [between("2027-11-07T01:30:00-05:00", "2027-11-07T05:00:00-05:00")]
  expect hours_in_new_york(:saturday, "23:00", "01:30", fall)
    == [between("2027-11-06T23:00:00-04:00", "2027-11-07T01:30:00-04:00")]
  expect hours_in_new_york(:sunday, "01:15", "01:45", fall) == []
}

test "weekly hours reach the end of the calendar, and are refused if they cross it" {
  period = between("9999-12-29T00:00:00Z", "9999-12-31T12:00:00Z")
  expect hours_in_new_york(:thursday, "22:00", "02:00", period)
    == [between("9999-12-30T22:00:00-05:00", "9999-12-31T02:00:00-05:00")]
  expect hours_in_new_york(:friday, "22:00", "02:00", period) is none
}

// Whether the clock on the wall shows a time within a weekly shift.
fn shows_shift(wall: LocalTime, shift: WeeklyShift) -> Bool {
  is_overnight = shift.until < shift.from
  match (wall.date.weekday() + 6 - Int(shift.day)) % 7 {
    0 => wall.time >= shift.from and (is_overnight or wall.time < shift.until)
    1 => is_overnight and wall.time < shift.until
    else => false
  }
}

test "weekly hours last no longer than the clocks show them, whenever the plan starts or ends" {
  local = tzdata.load(zones[each(0..zones.size)]) else panic("that's a zone")
  for seed in 0..300 {
    var rng = random.new(u64(seed))
    change = local.next_change(at("2027-01-01T00:00:00Z") + 24h * rng.below(365))
      else panic("its clocks change")
    var shifts = List<WeeklyShift>()
    for _ in 0..3 {
      day = Weekday.all[local.to_local(change + 24h * (rng.below(4) - 2)).date.weekday() - 1]
      (from, until) = (some_time(edit rng), some_time(edit rng))
      if from != until { shifts.push(WeeklyShift { day, from, until }) }
    }

    whole = weekly_hours(local, shifts, change - 200h, change + 200h)
      else panic("it's within the calendar")
    for half_hours in -400..400 {
      moment = change + 30m * half_hours
      is_on_duty = whole.any(span => span.has(moment))
      if not shifts.any(shift => shows_shift(local.to_local(moment), shift)) {
        expect not is_on_duty
      } else if half_hours.abs() > 2 {
        // Only the shorter reading of a clock change can take from them.
        expect is_on_duty
      }

      just_then = weekly_hours(local, shifts, moment, moment) else panic("it's within the calendar")
      expect just_then.any(span => span.has(moment)) == is_on_duty
    }
  }
}
