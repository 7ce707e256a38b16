import ./samples { hour, hours }

expect hours(0, 5).overlaps(hours(4, 6)) and not hours(0, 5).overlaps(hours(5, 6))
expect hours(0, 5).covers(hours(0, 5)) and not hours(0, 5).covers(hours(4, 6))
expect Span.between(hour(3), hour(3)) is none
expect hours(0, 5).intersection(hours(3, 9)) == hours(3, 5)
expect joined([hours(8, 9), hours(5, 7), hours(1, 2), hours(0, 5)]) == [hours(0, 7), hours(8, 9)]

test "a gap can trim, split or cover a span, and reach across several" {
  spans = [hours(20, 30), hours(0, 10), hours(12, 14)]
  expect without(spans, [hours(24, 26), hours(8, 21), hours(-5, 1)])
    == [hours(1, 8), hours(21, 24), hours(26, 30)]
  expect without(spans, [hours(10, 12), hours(30, 31)]) == joined(spans)
  expect without([hours(0, 2), hours(2, 4)], []) == [hours(0, 4)]
}
