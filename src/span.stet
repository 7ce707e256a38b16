// Stretches of time.

// A span includes its start but not its end, so one can begin just as another ends.
pub data Span { start: Moment, end: Moment } where start < end

pub fn Span.between(start: Moment, end: Moment) -> Span? {
  if start < end { Span { start, end } } else { none }
}

pub fn Span.has(self, moment: Moment) -> Bool { @start <= moment < @end }

pub fn Span.overlaps(self, other: Span) -> Bool {
  claim result == (@has(other.start) or other.has(@start))

  @start < other.end and other.start < @end
}

pub fn Span.covers(self, other: Span) -> Bool {
  claim every moment: Moment {
    if result and other.has(moment) { @has(moment) }
  }

  @start <= other.start and other.end <= @end
}

pub fn Span.intersection(self, other: Span) -> Span? {
  Span.between(max(@start, other.start), min(@end, other.end))
}

// Each span ends before any later one starts, so none touch.
pub spec fn are_in_order(spans: [Span]) -> Bool {
  every later in 0..spans.size {
    every earlier in 0..later { spans[earlier].end < spans[later].start }
  }
}

// Sorts spans, and joins those that overlap or touch.
pub fn joined(spans: [Span]) -> List<Span> {
  claim every moment: Moment {
    result.any(span => span.has(moment)) == spans.any(span => span.has(moment))
  }

  claim are_in_order(result)

  var merged = List<Span>()
  sorted = spans.sorted_by(span => span.start)
  for at, span in sorted {
    invariant every moment: Moment {
      merged.any(done => done.has(moment)) == sorted[..at].any(done => done.has(moment))
    }

    invariant every later in at..sorted.size {
      merged.is_empty() or merged[merged.size - 1].start <= sorted[later].start
    }

    if merged.last() is some(previous) and span.start <= previous.end {
      merged[merged.size - 1] = Span { ..previous, end: max(previous.end, span.end) }
    } else {
      merged.push(span)
    }
  }

  merged
}

// The time that's in some span and in no gap, joined and in order.
pub fn without(spans: [Span], gaps: [Span]) -> List<Span> {
  claim every moment: Moment {
    result.any(span => span.has(moment))
      == (spans.any(span => span.has(moment)) and not gaps.any(gap => gap.has(moment)))
  }

  claim are_in_order(result)

  breaks = joined(gaps)
  whole = joined(spans)
  var left = List<Span>(), next: Size = 0
  for at, span in whole {
    invariant next <= breaks.size and are_in_order(left)
    invariant every later in whole[at..] {
      every done in left { done.end < later.start }
        and every passed in breaks[..next] { passed.end <= later.start }
    }

    var from = span.start
    while breaks.get(next) is some(gap) and gap.start < span.end {
      invariant next <= breaks.size and are_in_order(left) and span.start <= from <= span.end
      invariant every passed in breaks[..next] { passed.end <= from }
      invariant every moment: Moment {
        left.any(done => done.has(moment))
          == ((whole[..at].any(done => done.has(moment)) or span.start <= moment < from)
            and not breaks.any(other => other.has(moment)))
      }

      if Span.between(from, gap.start) is some(part) { left.push(part) }
      from = max(from, gap.end)
      if gap.end > span.end { break }  // It may reach into the next span too.
      next += 1
    }

    if Span.between(from, span.end) is some(part) { left.push(part) }
  }

  left
}
