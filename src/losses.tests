import ./kitchen { Need }
import ./planner { make_plan }
import ./samples { event, hours, kitchen_with, ovens, owned }

test "losses go by priority, and then as first listed, even if that line of the needs is met" {
  needs: List<Need> = [ovens(:dairy), ovens(:meat), ovens(:dairy)]
  events = [event("Roth", 2, hours(0, 5), [ovens(:meat)]), event("Katz", 1, hours(5, 9), needs)]
  first = make_plan(kitchen_with([owned("M", :meat), owned("D", :dairy, 2)], events))
  next = kitchen_with([owned("D", :dairy)], events)
  expect between(first, make_plan(next), next) == [
    Loss { event: "Katz", kind: "oven", food: :dairy, quantity: 1 },
    Loss { event: "Katz", kind: "oven", food: :meat, quantity: 1 },
    Loss { event: "Roth", kind: "oven", food: :meat, quantity: 1 },
  ]
}

test "one line covers all of an event's needs for a food, and a gain doesn't offset it" {
  most = 4_294_967_295
  events = [event("Katz", 1, hours(0, 5), [ovens(:meat, most), ovens(:dairy), ovens(:meat, most)])]
  first = make_plan(kitchen_with([owned("A", :meat, most), owned("B", :meat, most)], events))
  next = kitchen_with([owned("D", :dairy)], events)
  expect between(first, make_plan(next), next)
    == [Loss { event: "Katz", kind: "oven", food: :meat, quantity: 2 * most }]
}
