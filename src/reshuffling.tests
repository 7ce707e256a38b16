import random
import ./kitchen { Difference, Event, Kitchen, Lot, Need }
import ./planner { make_plan }
import ./rules { Procedure }
import ./samples {
  burn_out, event, hour, hours, kitchen_with, numbered, ovens, owned, permit, rented,
}

// Which oven each of four events gets, when each overlaps the next in time.
fn ovens_given(names: [Str]) -> List<Text> {
  events = [
    event("Monday", 1, hours(0, 24), [ovens(:meat)]),
    event("Wednesday", 2, hours(48, 72), [ovens(:meat)]),
    event("Tuesday and Wednesday", 3, hours(24, 72), [ovens(:meat)]),
    event("Monday and Tuesday", 4, hours(0, 48), [ovens(:meat)]),
  ]
  planned = make_plan(kitchen_with(names.map(name => owned(name, :meat)), events))
  planned.lists.map(list => list.items[0].selection.lot)
}

test "two ovens are enough if no more than two are ever out" {
  expect ovens_given(["A", "B"]) == ["A", "B", "A", "B"]
}

test "no booking is moved while there are enough free pieces" {
  expect ovens_given(["A", "B", "C"]) == ["A", "A", "B", "C"]
}

test "without conversions, an event gets all that a count of each hour says is left" {
  are_some_late = each(false, true)
  for seed in 0..1000 {
    var rng = random.new(u64(seed)), left = List.filled(40, 9)
    var late = List<Difference>()
    for number in 1..=if are_some_late { 5 } else { 0 } {
      ready = rng.below(30)
      late.push(Difference { ..numbered(number, number), ready_at: hour(ready) })
      for hour in 0..ready { left[hour] -= 1 }
    }

    var events = List<Event>(), expected = List<Int>()
    for priority in 0..12 {
      start = rng.below(30)
      end = start + 1 + rng.below(10)
      wanted = 1 + rng.below(5)
      events.push(event("{priority}", priority, hours(start, end), [ovens(:meat, wanted)]))

      var given: Int = wanted
      for hour in start..end { given = min(given, left[hour]) }
      for hour in start..end { left[hour] -= given }
      expected.push(given)
    }

    lots: List<Lot> = if seed % 4 == 0 {
      [Lot { ..rented("R", :meat, 9), pieces: late }]
    } else {
      [owned("A", :meat, 4), Lot { ..owned("B", :meat, 5), pieces: late }]
    }

    lists = make_plan(kitchen_with(lots, events)).lists
    expect lists.map(list => list.items.sum(item => item.selection.count())) == expected
  }
}

fn back_at(name: Str, since: Int, status: Status = :meat, quantity: Quantity = 1) -> Lot {
  Lot { ..owned(name, status, quantity), source: :owned(hour(since)) }
}

// Levi can only convert from hour 50 to 52, which is in the middle of a wedding.
fn wedding_week(lots: [Lot], earlier: [Event], needs: [Need]) -> Kitchen {
  wedding = event("Wedding", 9, hours(10, 80), needs)
  procedures = [Status.meat, Status.neutral].map(from => burn_out(from, :dairy, batch: 1000))
  var kitchen = kitchen_with(lots, earlier + [wedding], procedures)
  kitchen.supervisors[0].available = [hours(50, 52)]
  kitchen
}

fn brunch(quantity: Quantity = 1) -> Event {
  event("Brunch", 2, hours(90, 95), [ovens(:dairy, quantity)])
}

// Each event's list, as in "3A 1B".
fn lists(kitchen: Kitchen) -> List<Text> {
  make_plan(kitchen).lists
    .map(list => list.items.map(item => "{item.selection.count()}{item.selection.lot}").join(" "))
}

test "a piece only takes over a task if it will have rested by then" {
  (since, expected) = each<(Int, List<Text>)>((26, ["1B", "1A"]), (27, ["1A", ""]))
  expect lists(wedding_week([back_at("A", 0), back_at("B", since)], [brunch()], [ovens(:meat)]))
    == expected
}

test "a task that's picked up in one trade is passed on in the next" {
  // Lunch is on A and the brunch on B, and only lunch is late enough for C.
  lots = [back_at("A", 0), back_at("B", 20), back_at("C", 40)]
  lunch = event("Lunch", 1, hours(45, 60), [ovens(:meat)])
  expect lists(wedding_week(lots, [lunch, brunch()], [ovens(:meat)])) == ["1C", "1B", "1A"]
}

test "part of a lot can be freed, by several others" {
  lots = [
    back_at("A", 0, quantity: 100),
    back_at("B", 20, quantity: 30),
    back_at("C", 21, quantity: 40),
  ]
  expect lists(wedding_week(lots, [brunch(100)], [ovens(:meat, 100)])) == ["30A 30B 40C", "70A"]
}

test "no task changes hands once there's enough, or for a status that the event can't use" {
  lots = [back_at("A", 0), back_at("B", 0), back_at("C", 20), back_at("D", 20)]
  expect lists(wedding_week(lots, [brunch(2)], [ovens(:meat)])) == ["1B 1C", "1A"]
  expect lists(wedding_week(lots, [brunch(2)], [ovens(:neutral)])) == ["1A 1B", ""]
}

test "a piece that's designated for the food is freed before a permitted substitute" {
  lots = [back_at("M", 0), back_at("N", 0, :neutral), back_at("L", 20), back_at("O", 20, :neutral)]
  var kitchen = wedding_week(lots, [brunch(2)], [ovens(:neutral)])
  kitchen.rules.uses.push(permit(:meat, [:neutral]))
  kitchen.supervisors[0].available = [hours(50, 54)]
  expect lists(kitchen) == ["1M 1O", "1N"]
}

test "a piece can keep its own task, and take over an event that comes after it" {
  // M is converted for the brunch, which also makes it dairy in time for D's lunch.
  lunch = event("Lunch", 4, hours(60, 70), [ovens(:dairy)])
  lots = [back_at("D", 0, :dairy), back_at("M", 0)]
  expect lists(wedding_week(lots, [brunch(2), lunch], [ovens(:dairy)])) == ["1D 1M", "1M", "1D"]
}
