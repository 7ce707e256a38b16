import tzdata

fn at(text: Str) -> Moment { time.parse(text) else panic("that's a timestamp") }

fn between(start: Str, end: Str) -> Span { Span { start: at(start), end: at(end) } }

fn in_new_york(day: Str, from_eve: Str, until: Str, period: Span) -> List<Span>? {
  day_off = DayOff {
    day: Day.read(day) else panic("that's a day"),
    from_eve: TimeOfDay.parse(from_eve) else panic("that's a time"),
    until: TimeOfDay.parse(until) else panic("that's a time"),
  }

  local = tzdata.load("America/New_York") else panic("that's a zone")
  no_work(local, [day_off], period.start, period.end)
}

test "a period that starts late in one Sabbath and ends early in the next has both" {
  period = between("2027-01-09T17:00:00-05:00", "2027-01-15T17:00:00-05:00")
  expect in_new_york("Saturday", "16:00", "18:00", period) == [
    between("2027-01-08T16:00:00-05:00", "2027-01-09T18:00:00-05:00"),
    between("2027-01-15T16:00:00-05:00", "2027-01-16T18:00:00-05:00"),
  ]
}

test "a date comes once, and a clock change never shortens it" {
  year = between("2027-01-01T00:00:00Z", "2028-01-01T00:00:00Z")
  expect in_new_york("2027-11-07", "17:00", "01:30", year)
    == [between("2027-11-06T17:00:00-04:00", "2027-11-07T01:30:00-05:00")]
  expect in_new_york("2027-03-15", "02:30", "20:00", year)
    == [between("2027-03-14T01:30:00-05:00", "2027-03-15T20:00:00-04:00")]
}

test "the last Friday in the calendar is refused, and not left open" {
  period = between("9999-12-30T00:00:00Z", "9999-12-31T23:00:00Z")
  expect in_new_york("saturday", "16:00", "18:00", period) is none
}

expect Day.read("shabbos") is none and Day.read("2027-02-30") is none
