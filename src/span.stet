// Stretches of time.

// A span includes its start but not its end, so one can begin just as another ends.
pub data Span { start: Moment, end: Moment } where start < end

pub fn Span.between(start: Moment, end: Moment) -> Span? {
  if start < end { Span { start, end } } else { none }
}

pub fn Span.has(self, moment: Moment) -> Bool { @start <= moment < @end }

pub fn Span.overlaps(self, other: Span) -> Bool {
  claim result == (@has(other.start) or other.has(@start))

  @start < other.end and other.start < @end
}

pub fn Span.covers(self, other: Span) -> Bool {
  claim every moment: Moment {
    if result and other.has(moment) { @has(moment) }
  }

  @start <= other.start and other.end <= @end
}
