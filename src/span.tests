import ./samples { hour, hours }

expect hours(0, 5).overlaps(hours(4, 6)) and not hours(0, 5).overlaps(hours(5, 6))
expect hours(0, 5).covers(hours(0, 5)) and not hours(0, 5).covers(hours(4, 6))
expect Span.between(hour(3), hour(3)) is none
expect hours(0, 5).intersection(hours(3, 9)) == hours(3, 5)
expect joined([hours(8, 9), hours(5, 7), hours(1, 2), hours(0, 5)]) == [hours(0, 7), hours(8, 9)]
