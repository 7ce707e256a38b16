// How a time is written: in the input, on the page and in a saved file.
//
// A time is given as the local clocks show it, with an offset where they'd leave it in doubt. It's
// in whole minutes, but for the cases under "Seconds" at the end.
import time { TimeOfDay }
import zone { Zone }
import ./calendar
import ./rules { Wait, WorkTime }
import ./span { Span }

pub type Mistake =
  | not_a_time(Text)
  | clocks_change(Text)
  | not_a_clock_time(Text)
  | not_a_wait(Text)
  | not_a_work_time(Text)
  | outside_calendar

pub Mistake is Shown {
  fn text(self) -> Text {
    match self {
      :not_a_time(text) => "\"{text}\" isn't a time, such as 2027-01-12 18:30"
      :clocks_change(text) =>
        "the clocks skip or repeat \"{text}\", so add an offset, such as -0500"
      :not_a_clock_time(text) => "\"{text}\" isn't a time of day from 00:00 to 23:59, such as 09:00"
      :not_a_wait(text) => "\"{text}\" isn't a wait in whole minutes, such as 0m or 24h"
      :not_a_work_time(text) => "\"{text}\" isn't a time for work in whole minutes, such as 1h30m"
      :outside_calendar => "the plan reaches the edge of the years 0 to 9999"
    }
  }
}

// Reading the input

pub fn parse(local: Zone, text: Str) -> Moment { parse_with(local, text, :whole_minutes) }

fn parse_with(local: Zone, text: Str, precision: Precision) -> Moment {
  if not has_two_digit_minutes(text) { fail Mistake.not_a_time(text) }
  pattern = if precision == :any_time and has_seconds(text) { "%F %T%.f" } else { "%F %H:%M" }
  if zone.parse("{pattern} %z", text)?.moment() is some(moment) { return moment }
  parsed = zone.parse(pattern, text) else fail Mistake.not_a_time(text)
  (earlier, later) = calendar.readings(local, parsed.local_time())
  if earlier != later { fail Mistake.clocks_change(text) }
  earlier
}

// %M would read 16:3 as 16:03, though 16:30 is as likely to be meant.
fn has_two_digit_minutes(text: Str) -> Bool {
  (_, after_hour) = text.cut(':')
  after_hour?.get(1) is some(second) and second.is_digit()
}

// TimeOfDay.parse would take seconds too.
pub fn parse_clock_time(text: Str) -> TimeOfDay {
  if text.size != "00:00".size { fail Mistake.not_a_clock_time(text) }
  TimeOfDay.parse(text) else fail Mistake.not_a_clock_time(text)
}

pub fn parse_wait(text: Str) -> Wait {
  length = parse_minutes(text) else fail Mistake.not_a_wait(text)
  Wait.of(length) else fail Mistake.not_a_wait(text)
}

pub fn parse_work_time(text: Str) -> WorkTime {
  length = parse_minutes(text) else fail Mistake.not_a_work_time(text)
  WorkTime.of(length) else fail Mistake.not_a_work_time(text)
}

// A plan is printed to the minute, so it would show a wait with odd seconds as ending too soon.
fn parse_minutes(text: Str) -> Duration? {
  length = try time.parse_duration(text)
  if length == length.round_down(1m) { length } else { none }
}

// Showing a time on the page

// Whether a plan can show a moment. One outside the years 0 to 9999, locally or in UTC, is only
// given the nearest local time that's inside them.
pub fn can_show(local: Zone, moment: Moment) -> Bool {
  (earlier, later) = calendar.readings(local, local.to_local(moment))
  moment == earlier or moment == later
}

// As in "Sun 2027-01-17 07:00 to 16:00", which names a second day only if it ends on another.
pub fn show_span(local: Zone, span: Span) -> Text {
  (start, end) = (WallTime.at(local, span.start), WallTime.at(local, span.end))
  is_one_day = time.date(start.face) == time.date(end.face)
  end_pattern = if is_one_day { "%H:%M" } else { "%a %F %H:%M" }
  "{start.text("%a %F %H:%M")} to {end.text(end_pattern)}"
}

// As in "Sun 2027-01-17 07:00". It's none outside the local years 0 to 9999.
pub fn show(local: Zone, moment: Moment) -> Text? { exact_text(local, "%a %F", moment) }

// A date in the given pattern, and then the time, with seconds if there are any.
fn exact_text(local: Zone, date_pattern: Str, moment: Moment) -> Text? {
  wall = WallTime.at(local, moment)
  if not wall.is_on_the_calendar { return none }
  clock_pattern = if wall.face == wall.face.round_down(1m) { "%H:%M" } else { "%T%.f" }
  wall.text("{date_pattern} {clock_pattern}")
}

// A moment as the local clocks show it. Zone.format would change the end of 9999, a usual way to
// say "never", where that's 10000 in UTC.
data WallTime {
  face: Moment,  // When UTC's clocks show the same date and time.
  suffix: Text,  // The offset, if the clocks show this time twice.
  is_on_the_calendar: Bool,
}

fn WallTime.at(local: Zone, moment: Moment) -> WallTime {
  offset = local.offset_at(moment)
  face = moment + 1s * offset.seconds
  (earlier, later) = calendar.readings(local, Zone.new_utc().to_local(face))
  WallTime {
    face,
    suffix: if earlier == later { "" } else { offset.format(" %z", moment) },
    is_on_the_calendar: moment == earlier or moment == later,
  }
}

fn WallTime.text(self, pattern: Str) -> Text { zone.format(pattern, @face) + @suffix }

// Writing a saved file

// Text that `parse` reads back as this very moment.
pub fn write(local: Zone, moment: Moment) -> Text {
  spelling(local, moment, :whole_minutes) else fail Mistake.outside_calendar
}

// It's in UTC only if no local time would be read back as the moment, as when the local date is
// past 9999, or the zone's offset had seconds.
fn spelling(local: Zone, moment: Moment, precision: Precision) -> Text? {
  if exact_text(local, "%F", moment) is some(text) and means(local, text, moment, precision) {
    return text
  }

  in_utc = (try exact_text(Zone.new_utc(), "%F", moment)) + " +0000"
  if means(local, in_utc, moment, precision) { in_utc } else { none }
}

fn means(local: Zone, text: Str, moment: Moment, precision: Precision) -> Bool {
  read_back = parse_with(local, text, precision) catch _ { return false }
  read_back == moment
}

// Seconds
//
// A day off's times can have seconds, and then so does a task that's planned against it. The plan
// shows that task to the minute, but two times that follow from it can be saved:
// - The end of its wait is a `ready_at`. That's read, shown and saved exactly, since rounding would
//   cut the wait short or lengthen it.
// - If it's under way, its end is that of an `away`, which is rounded up to a whole minute.

type Precision = whole_minutes | any_time

pub fn parse_ready_at(local: Zone, text: Str) -> Moment { parse_with(local, text, :any_time) }

pub fn write_ready_at(local: Zone, moment: Moment) -> Text {
  spelling(local, moment, :any_time) else fail Mistake.outside_calendar
}

pub fn write_up_to_the_minute(local: Zone, moment: Moment) -> Text {
  spelling(local, moment, :whole_minutes) else write(local, moment.round_up(1m))
}

// Whether the minutes are followed by two digits for the seconds.
fn has_seconds(text: Str) -> Bool {
  (_, after_hour) = text.cut(':')
  after_hour?.get(2) == ':' and after_hour?.get(4) is some(second) and second.is_digit()
}
