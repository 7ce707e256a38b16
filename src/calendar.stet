// Turns the supervisor's days of no work, and weekly hours, into spans of time.
import time { Date, TimeOfDay }
import zone { LocalTime, Zone }
import ./span { Span, joined }

// These are in the order in which Date.weekday numbers them.
pub type Weekday = monday | tuesday | wednesday | thursday | friday | saturday | sunday

pub type Day = weekly(Weekday) | once(Date)

// A day off begins on the day before. The supervisor gives both times, and no sunset is worked out.
// An `until` before 12:00 falls on the next date, so 00:00 is the midnight that ends the day.
pub data DayOff { day: Day, from_eve: TimeOfDay, until: TimeOfDay }

// A shift that begins on this weekday, every week. An `until` before `from` falls on the next date.
pub data WeeklyShift { day: Weekday, from: TimeOfDay, until: TimeOfDay } where from != until

pub Day is Shown {
  fn text(self) -> Text {
    match self {
      :weekly(weekday) => weekday.name
      :once(date) => "{date}"
    }
  }
}

pub Day is FromText {
  misfit = "must be a weekday, such as saturday, or a date"

  fn read(text: Str) -> Day? {
    if Weekday.from_name(text.lower_ascii()) is some(weekday) { return :weekly(weekday) }
    :once(try Date.parse(text))
  }
}

// Every time of no work from start to end, and perhaps some just outside. It's none if they touch
// the first or the last day that a Date can hold.
pub fn no_work(local: Zone, days_off: [DayOff], start: Moment, end: Moment) -> List<Span>? {
  // Yesterday's day off may not be over yet, and tomorrow's may have begun.
  first = try local.to_local(start).date.plus_days(-1)
  last = try local.to_local(end).date.plus_days(1)
  var spans = List<Span>()
  for date in first.through(last) {
    for day_off in days_off.filter(day_off => day_off.day.falls_on(date)) {
      // If a clock change leaves a time in doubt, work resumes at the later and stops at the
      // earlier.
      end_date = if day_off.until.hour < 12 { try date.plus_days(1) } else { date }
      (_, resumes) = readings(local, LocalTime { date: end_date, time: day_off.until })
      if resumes <= start { continue }
      eve = try date.plus_days(-1)
      (stops, _) = readings(local, LocalTime { date: eve, time: day_off.from_eve })
      if Span.between(stops, resumes) is some(span) { spans.push(span) }
    }
  }

  spans
}

// All of the weekly hours from start to end, and perhaps some just after, joined and in order. It's
// none if they touch the first or the last day that a Date can hold.
pub fn weekly_hours(local: Zone, shifts: [WeeklyShift], start: Moment, end: Moment) -> List<Span>? {
  // Yesterday's shift may not be over yet.
  first = try local.to_local(start).date.plus_days(-1)
  last = local.to_local(end).date
  var spans = List<Span>()
  for shift in shifts {
    days_to_go = (Int(shift.day) + 1 - first.weekday()).floor_mod(7)
    for days in days_to_go..=time.days_between(first, last) by 7 {
      date = try first.plus_days(days)
      end_date = if shift.until < shift.from { try date.plus_days(1) } else { date }

      // If a clock change leaves a time in doubt, the shift begins at the later and ends at the
      // earlier.
      (_, begins) = readings(local, LocalTime { date, time: shift.from })
      (ends, _) = readings(local, LocalTime { date: end_date, time: shift.until })
      if Span.between(max(begins, start), ends) is some(span) { spans.push(span) }
    }
  }

  joined(spans)
}

// The earliest and the latest moment that a local time could mean. They differ if the clocks skip
// or repeat it.
pub fn readings(local: Zone, wall: LocalTime) -> (Moment, Moment) {
  match local.to_moment(wall) {
    :unique(moment) => (moment, moment)
    :ambiguous(earlier, later) | :skipped(earlier, later) => (earlier, later)
  }
}

fn Day.falls_on(self, date: Date) -> Bool {
  match self {
    :weekly(weekday) => Int(weekday) + 1 == date.weekday()
    :once(only) => only == date
  }
}
