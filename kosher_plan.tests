import time { TimeOfDay }
import tzdata
import ./src/samples { hour, hours }

test "a caller's days off become times of no work" {
  utc = tzdata.load("UTC") else panic("that's a zone")
  evening = TimeOfDay.parse("18:00") else panic("that's a time")
  sabbath = DayOff { day: :weekly(:saturday), from_eve: evening, until: evening }

  // Hour 0 begins a Thursday.
  expect no_work(utc, [sabbath], hour(0), hour(100)) == [hours(42, 66)]
}

test "a caller's weekly shifts become spans of time" {
  utc = tzdata.load("UTC") else panic("that's a zone")
  from = TimeOfDay.parse("09:00") else panic("that's a time")
  fridays = WeeklyShift { day: :friday, from, until: from.plus(4h) }
  expect weekly_hours(utc, [fridays], hour(0), hour(300)) == [hours(33, 37), hours(201, 205)]
}
