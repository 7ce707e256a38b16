import ./samples { event, hours, kitchen_with, owned, rented }

test "a supervisor can't be listed twice, even in another spelling" {
  var kitchen = kitchen_with([], [])
  kitchen.supervisors.push(Supervisor { name: "levi ", available: [] })
  expect kitchen.validate() fails :repeated_name("levi ")
}

test "a lot or an event can't be listed twice" {
  expect kitchen_with([owned("A", :meat), rented("A", :meat)], []).validate() fails :repeated_name(
    "A"
  )

  katz = event("Katz", 1, hours(0, 5), [])
  expect kitchen_with([], [katz, katz]).validate() fails :repeated_name("Katz")
}

test "an event may begin as the plan starts, but no earlier" {
  kitchen_with([], [event("Katz", 1, hours(0, 5), [])]).validate()
  expect kitchen_with([], [event("Katz", 1, hours(-1, 5), [])])
    .validate() fails :event_before_start("Katz")
}
