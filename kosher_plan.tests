import time { TimeOfDay }
import tzdata
import ./src/samples { hour, hours }

test "a caller's days off become times of no work" {
  utc = tzdata.load("UTC") else panic("that's a zone")
  evening = TimeOfDay.parse("18:00") else panic("that's a time")
  sabbath = DayOff { day: :weekly(:saturday), from_eve: evening, until: evening }

  // Hour 0 begins a Thursday.
  expect no_work(utc, [sabbath], hour(0), hour(100)) == [hours(42, 66)]
}
