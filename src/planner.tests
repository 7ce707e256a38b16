import ./kitchen { Lot }
import ./plan { Selection }
import ./samples { event, hour, hours, kitchen_with, ovens, owned, permit, rented }

fn named(selection: Selection) -> Text {
  ranges = selection.numbers.map(range => {
    if range.count() == 1 { "{range.first}" } else { "{range.first}-{range.last}" }
  })

  "{selection.lot}{ranges.join(",")}"
}

// Each event's pieces and shortages, as in "Katz: A1-2 B1 (3 meat short)".
fn outcome(kitchen: Kitchen) -> List<Text> {
  planned = make_plan(kitchen)
  planned.lists.map(list => {
    var line = "{list.event}:"
    for item in list.items { line.add(" {named(item.selection)}") }
    for shortage in planned.shortages.filter(shortage => shortage.event == list.event) {
      line.add(" ({shortage.quantity} {shortage.food.name} short)")
    }

    line
  })
}

test "overlapping events are served by priority, not by date or by their order in the list" {
  kitchen = kitchen_with(
    [owned("A", :meat, 5)],
    [
      event("Katz", 2, hours(0, 10), [ovens(:meat, 3)]),
      event("Roth", 1, hours(9, 20), [ovens(:meat, 3)]),
    ],
  )

  expect outcome(kitchen) == ["Roth: A1-3", "Katz: A4-5 (1 meat short)"]
}

test "the event that's listed first wins a tie" {
  kitchen = kitchen_with(
    [owned("A", :meat)],
    [
      event("Roth", 1, hours(9, 20), [ovens(:meat)]),
      event("Katz", 1, hours(0, 10), [ovens(:meat)]),
    ],
  )

  expect outcome(kitchen) == ["Roth: A1", "Katz: (1 meat short)"]
}

test "a piece can go out again the moment that it's back" {
  kitchen = kitchen_with(
    [owned("A", :meat)],
    [
      event("Katz", 1, hours(10, 20), [ovens(:meat)]),
      event("Roth", 2, hours(0, 10), [ovens(:meat)]),
      event("Gold", 3, hours(20, 30), [ovens(:meat)]),
    ],
  )

  expect outcome(kitchen) == ["Katz: A1", "Roth: A1", "Gold: A1"]
}

test "a piece of the wrong status or kind, or one that isn't back yet, isn't used" {
  warmer = Lot { ..owned("B", :meat), kind: "warmer" }
  away = Lot { ..owned("C", :meat), source: :owned(hour(1)) }
  katz = event("Katz", 1, hours(0, 10), [ovens(:meat)])
  expect outcome(kitchen_with([owned("A", :dairy), warmer, away], [katz]))
    == ["Katz: (1 meat short)"]
}

expect outcome(kitchen_with([], [])).is_empty()

test "rentals only make up what owned equipment can't" {
  lots = [rented("R", :meat, 3), owned("A", :meat, 2)]
  katz = event("Katz", 1, hours(0, 10), [ovens(:meat, 3)])
  roth = event("Roth", 2, hours(5, 15), [ovens(:meat, 3)])
  expect outcome(kitchen_with(lots, [katz, roth])) == ["Katz: R1 A1-2", "Roth: R2-3 (1 meat short)"]
}

test "a rental has to be on offer for the whole event" {
  lot = Lot { ..rented("R", :meat), source: :rented(each(hours(0, 9), hours(1, 10))) }
  katz = event("Katz", 1, hours(0, 10), [ovens(:meat)])
  expect outcome(kitchen_with([lot], [katz])) == ["Katz: (1 meat short)"]
}

test "a piece that's designated for the food comes before a permitted substitute" {
  lots = [rented("R", :neutral), owned("M", :meat), owned("N", :neutral)]
  katz = event("Katz", 1, hours(0, 10), [ovens(:neutral)])
  roth = event("Roth", 2, hours(0, 10), [ovens(:neutral)])
  var kitchen = kitchen_with(lots, [katz, roth])
  kitchen.rules.uses.push(permit(:meat, [:neutral]))
  expect outcome(kitchen) == ["Katz: N1", "Roth: M1"]
}

test "one need doesn't take the only piece that another could use" {
  lots = [rented("R", :dairy), owned("M", :meat), owned("N", :neutral)]
  katz = event("Katz", 1, hours(0, 10), [ovens(:neutral), ovens(:dairy)])
  var kitchen = kitchen_with(lots, [katz])
  kitchen.rules.uses.extend([permit(:meat, [:neutral]), permit(:neutral, [:dairy])])
  expect outcome(kitchen) == ["Katz: M1 N1"]
}

test "two needs of an event get different pieces of a lot, however large it is" {
  most = 4_294_967_295
  katz = event("Katz", 1, hours(0, 10), [ovens(:meat, most - 1), ovens(:meat, 1)])
  expect outcome(kitchen_with([owned("A", :meat, most)], [katz])) == ["Katz: A1-{most - 1} A{most}"]
}
