import random
import ./kitchen { Difference, Event, Lot }
import ./planner { make_plan }
import ./samples { event, hour, hours, kitchen_with, numbered, ovens, owned, rented }

// Which oven each of four events gets, when each overlaps the next in time.
fn ovens_given(names: [Str]) -> List<Text> {
  events = [
    event("Monday", 1, hours(0, 24), [ovens(:meat)]),
    event("Wednesday", 2, hours(48, 72), [ovens(:meat)]),
    event("Tuesday and Wednesday", 3, hours(24, 72), [ovens(:meat)]),
    event("Monday and Tuesday", 4, hours(0, 48), [ovens(:meat)]),
  ]
  planned = make_plan(kitchen_with(names.map(name => owned(name, :meat)), events))
  planned.lists.map(list => list.items[0].selection.lot)
}

test "two ovens are enough if no more than two are ever out" {
  expect ovens_given(["A", "B"]) == ["A", "B", "A", "B"]
}

test "no booking is moved while there are enough free pieces" {
  expect ovens_given(["A", "B", "C"]) == ["A", "A", "B", "C"]
}

test "without conversions, an event gets all that a count of each hour says is left" {
  are_some_late = each(false, true)
  for seed in 0..1000 {
    var rng = random.new(u64(seed)), left = List.filled(40, 9)
    var late = List<Difference>()
    for number in 1..=if are_some_late { 5 } else { 0 } {
      ready = rng.below(30)
      late.push(Difference { ..numbered(number, number), ready_at: hour(ready) })
      for hour in 0..ready { left[hour] -= 1 }
    }

    var events = List<Event>(), expected = List<Int>()
    for priority in 0..12 {
      start = rng.below(30)
      end = start + 1 + rng.below(10)
      wanted = 1 + rng.below(5)
      events.push(event("{priority}", priority, hours(start, end), [ovens(:meat, wanted)]))

      var given: Int = wanted
      for hour in start..end { given = min(given, left[hour]) }
      for hour in start..end { left[hour] -= given }
      expected.push(given)
    }

    lots: List<Lot> = if seed % 4 == 0 {
      [Lot { ..rented("R", :meat, 9), pieces: late }]
    } else {
      [owned("A", :meat, 4), Lot { ..owned("B", :meat, 5), pieces: late }]
    }

    lists = make_plan(kitchen_with(lots, events)).lists
    expect lists.map(list => list.items.sum(item => item.selection.count())) == expected
  }
}
