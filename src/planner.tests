import ./kitchen { Lot }
import ./plan { Selection }
import ./samples { event, hour, hours, kitchen_with, ovens, owned }

fn named(selection: Selection) -> Text {
  ranges = selection.numbers.map(range => {
    if range.count() == 1 { "{range.first}" } else { "{range.first}-{range.last}" }
  })

  "{selection.lot}{ranges.join(",")}"
}

// Each event's pieces and shortages, as in "Katz: A1-2 B1 (3 meat short)".
fn outcome(kitchen: Kitchen) -> List<Text> {
  planned = make_plan(kitchen)
  planned.lists.map(list => {
    var line = "{list.event}:"
    for item in list.items { line.add(" {named(item.selection)}") }
    for shortage in planned.shortages.filter(shortage => shortage.event == list.event) {
      line.add(" ({shortage.quantity} {shortage.food.name} short)")
    }

    line
  })
}

test "overlapping events are served by priority, not by date or by their order in the list" {
  kitchen = kitchen_with(
    [owned("A", :meat, 5)],
    [
      event("Katz", 2, hours(0, 10), [ovens(:meat, 3)]),
      event("Roth", 1, hours(9, 20), [ovens(:meat, 3)]),
    ],
  )

  expect outcome(kitchen) == ["Roth: A1-3", "Katz: A4-5 (1 meat short)"]
}

test "the event that's listed first wins a tie" {
  kitchen = kitchen_with(
    [owned("A", :meat)],
    [
      event("Roth", 1, hours(9, 20), [ovens(:meat)]),
      event("Katz", 1, hours(0, 10), [ovens(:meat)]),
    ],
  )

  expect outcome(kitchen) == ["Roth: A1", "Katz: (1 meat short)"]
}

test "a piece can go out again the moment that it's back" {
  kitchen = kitchen_with(
    [owned("A", :meat)],
    [
      event("Katz", 1, hours(10, 20), [ovens(:meat)]),
      event("Roth", 2, hours(0, 10), [ovens(:meat)]),
      event("Gold", 3, hours(20, 30), [ovens(:meat)]),
    ],
  )

  expect outcome(kitchen) == ["Katz: A1", "Roth: A1", "Gold: A1"]
}

test "a piece of the wrong status or kind, or one that isn't back yet, isn't used" {
  warmer = Lot { ..owned("B", :meat), kind: "warmer" }
  away = Lot { ..owned("C", :meat), source: :owned(hour(1)) }
  katz = event("Katz", 1, hours(0, 10), [ovens(:meat)])
  expect outcome(kitchen_with([owned("A", :dairy), warmer, away], [katz]))
    == ["Katz: (1 meat short)"]
}

expect outcome(kitchen_with([], [])).is_empty()
