import ./samples { event, hour, hours, kitchen_with, numbered, owned, rented }

test "an event may begin as the plan starts, but no earlier" {
  kitchen_with([], [event("Katz", 1, hours(0, 5), [])]).validate()
  expect kitchen_with([], [event("Katz", 1, hours(-1, 5), [])])
    .validate() fails :event_before_start("Katz")
}

test "a lot's entries have to be within it, and can touch but not overlap" {
  lot = each(owned("A", :meat, 5), rented("A", :meat, 5))
  with_entries = [numbered(4, 5), numbered(1, 3)]
  kitchen_with([Lot { ..lot, pieces: with_entries }], []).validate()
  expect kitchen_with([Lot { ..lot, pieces: [numbered(5, 6)] }], [])
    .validate() fails :no_such_piece("A")

  again = each(numbered(1, 1), numbered(2, 2), numbered(3, 4), numbered(4, 5), numbered(1, 5))
  expect kitchen_with([Lot { ..lot, pieces: with_entries + [again] }], [])
    .validate() fails :repeated_piece("A")
}

test "a rental's entry can't give a status, even the lot's own, or a last use" {
  entry = each(
    Difference { ..numbered(1, 1), status: :meat },
    Difference { ..numbered(1, 1), idle_since: hour(0) },
  )

  expect kitchen_with([Lot { ..rented("R", :meat), pieces: [entry] }], [])
    .validate() fails :rental_differs("R")
}
