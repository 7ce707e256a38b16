import random
import server/scenarios { CommandResult, run_command }
import ./inputs {
  Input, LotInput, PiecesInput, ProcedureInput, SupervisorInput, UseInput, booking, january, need,
}
import ./kitchen { Difference, Event, Kitchen, Lot, Need }
import ./main { printed, with_tool }
import ./planner { make_plan }
import ./samples {
  burn_out, event, hour, hours, kitchen_with, numbered, ovens, owned, permit, rented,
}

// Which oven each of four events gets, when each overlaps the next in time.
fn ovens_given(names: [Str]) -> List<Text> {
  events = [
    event("Monday", 1, hours(0, 24), [ovens(:meat)]),
    event("Wednesday", 2, hours(48, 72), [ovens(:meat)]),
    event("Tuesday and Wednesday", 3, hours(24, 72), [ovens(:meat)]),
    event("Monday and Tuesday", 4, hours(0, 48), [ovens(:meat)]),
  ]
  planned = make_plan(kitchen_with(names.map(name => owned(name, :meat)), events))
  planned.lists.map(list => list.items[0].selection.lot)
}

test "two ovens are enough if no more than two are ever out" {
  expect ovens_given(["A", "B"]) == ["A", "B", "A", "B"]
}

test "no booking is moved while there are enough free pieces" {
  expect ovens_given(["A", "B", "C"]) == ["A", "A", "B", "C"]
}

test "without conversions, an event gets all that a count of each hour says is left" {
  are_some_late = each(false, true)
  for seed in 0..1000 {
    var rng = random.new(u64(seed)), left = List.filled(40, 9)
    var late = List<Difference>()
    for number in 1..=if are_some_late { 5 } else { 0 } {
      ready = rng.below(30)
      late.push(Difference { ..numbered(number, number), ready_at: hour(ready) })
      for hour in 0..ready { left[hour] -= 1 }
    }

    var events = List<Event>(), expected = List<Int>()
    for priority in 0..12 {
      start = rng.below(30)
      end = start + 1 + rng.below(10)
      wanted = 1 + rng.below(5)
      events.push(event("{priority}", priority, hours(start, end), [ovens(:meat, wanted)]))

      var given: Int = wanted
      for hour in start..end { given = min(given, left[hour]) }
      for hour in start..end { left[hour] -= given }
      expected.push(given)
    }

    lots: List<Lot> = if seed % 4 == 0 {
      [Lot { ..rented("R", :meat, 9), pieces: late }]
    } else {
      [owned("A", :meat, 4), Lot { ..owned("B", :meat, 5), pieces: late }]
    }

    lists = make_plan(kitchen_with(lots, events)).lists
    expect lists.map(list => list.items.sum(item => item.selection.count())) == expected
  }
}

fn back_at(name: Str, since: Int, status: Status = :meat, quantity: Quantity = 1) -> Lot {
  Lot { ..owned(name, status, quantity), source: :owned(hour(since)) }
}

// Levi can only convert from hour 50 to 52, which is in the middle of a wedding.
fn wedding_week(lots: [Lot], earlier: [Event], needs: [Need]) -> Kitchen {
  wedding = event("Wedding", 9, hours(10, 80), needs)
  procedures = [Status.meat, Status.neutral].map(from => burn_out(from, :dairy, batch: 1000))
  var kitchen = kitchen_with(lots, earlier + [wedding], procedures)
  kitchen.supervisors[0].available = [hours(50, 52)]
  kitchen
}

fn brunch(quantity: Quantity = 1) -> Event {
  event("Brunch", 2, hours(90, 95), [ovens(:dairy, quantity)])
}

// Each event's list, as in "3A 1B".
fn lists(kitchen: Kitchen) -> List<Text> {
  make_plan(kitchen).lists
    .map(list => list.items.map(item => "{item.selection.count()}{item.selection.lot}").join(" "))
}

test "a piece only takes over a task if it will have rested by then" {
  (since, expected) = each<(Int, List<Text>)>((26, ["1B", "1A"]), (27, ["1A", ""]))
  expect lists(wedding_week([back_at("A", 0), back_at("B", since)], [brunch()], [ovens(:meat)]))
    == expected
}

test "a task that's picked up in one trade is passed on in the next" {
  // Lunch is on A and the brunch on B, and only lunch is late enough for C.
  lots = [back_at("A", 0), back_at("B", 20), back_at("C", 40)]
  lunch = event("Lunch", 1, hours(45, 60), [ovens(:meat)])
  expect lists(wedding_week(lots, [lunch, brunch()], [ovens(:meat)])) == ["1C", "1B", "1A"]
}

test "part of a lot can be freed, by several others" {
  lots = [
    back_at("A", 0, quantity: 100),
    back_at("B", 20, quantity: 30),
    back_at("C", 21, quantity: 40),
  ]
  expect lists(wedding_week(lots, [brunch(100)], [ovens(:meat, 100)])) == ["30A 30B 40C", "70A"]
}

test "no task changes hands once there's enough, or for a status that the event can't use" {
  lots = [back_at("A", 0), back_at("B", 0), back_at("C", 20), back_at("D", 20)]
  expect lists(wedding_week(lots, [brunch(2)], [ovens(:meat)])) == ["1B 1C", "1A"]
  expect lists(wedding_week(lots, [brunch(2)], [ovens(:neutral)])) == ["1A 1B", ""]
}

test "a piece that's designated for the food is freed before a permitted substitute" {
  lots = [back_at("M", 0), back_at("N", 0, :neutral), back_at("L", 20), back_at("O", 20, :neutral)]
  var kitchen = wedding_week(lots, [brunch(2)], [ovens(:neutral)])
  kitchen.rules.uses.push(permit(:meat, [:neutral]))
  kitchen.supervisors[0].available = [hours(50, 54)]
  expect lists(kitchen) == ["1M 1O", "1N"]
}

test "a piece can keep its own task, and take over an event that comes after it" {
  // M is converted for the brunch, which also makes it dairy in time for D's lunch.
  lunch = event("Lunch", 4, hours(60, 70), [ovens(:dairy)])
  lots = [back_at("D", 0, :dairy), back_at("M", 0)]
  expect lists(wedding_week(lots, [brunch(2), lunch], [ovens(:dairy)])) == ["1D 1M", "1M", "1D"]
}

const late_oven = Input {
  procedures: [ProcedureInput { name: "Kasher", work: "1h" }],
  supervisors: [SupervisorInput { available: [january("12 12:00", "12 13:00")] }],
  owned: [
    LotInput { quantity: 2, pieces: [PiecesInput { first: 2, idle_since: "2027-01-11 18:00" }] },
  ],
  events: [
    booking("Brunch", 2, january("13 08:00", "13 14:00"), [need(1, :dairy)]),
    booking("Wedding", 3, january("11 12:00", "12 14:00"), [need(1, :meat)]),
  ],
}

test "an oven that's back too late for the wedding takes over another's task and brunch" {
  expect printed(late_oven.json()) == """
    EQUIPMENT
    Brunch: Wed 2027-01-13 08:00 to 14:00
      1 x  dairy oven  Oven #2
    Wedding: Mon 2027-01-11 12:00 to Tue 2027-01-12 14:00
      1 x  meat oven  Oven #1

    CONVERSIONS
    Kasher (meat to dairy), Levi: Tue 2027-01-12 12:00 to 13:00
      1 x  oven  Oven #2

    SHORTAGES
    none

    """
}

test "two trades in a row save the wedding a rental" {
  late = [
    PiecesInput { first: 2, idle_since: "2027-01-11 18:00" },
    PiecesInput { first: 3, idle_since: "2027-01-12 11:00" },
  ]
  lunch = booking("Lunch", 1, january("12 10:00", "12 16:00"), [need(1, :meat)])
  input = Input {
    ..late_oven,
    owned: [LotInput { quantity: 3, pieces: late }],
    rentals: [LotInput { name: "Acme", from: "2027-01-11 08:00", until: "2027-01-12 15:00" }],
    events: [lunch] + late_oven.events,
  }

  expect printed(input.json()) == """
    EQUIPMENT
    Lunch: Tue 2027-01-12 10:00 to 16:00
      1 x  meat oven  Oven #2
    Brunch: Wed 2027-01-13 08:00 to 14:00
      1 x  dairy oven  Oven #3
    Wedding: Mon 2027-01-11 12:00 to Tue 2027-01-12 14:00
      1 x  meat oven  Oven #1

    CONVERSIONS
    Kasher (meat to dairy), Levi: Tue 2027-01-12 12:00 to 13:00
      1 x  oven  Oven #3

    SHORTAGES
    none

    """
}

test "two lots that are back late take over most of a batch, which keeps its one task"
    with scenarios {
  kinds: List<Text> = ["tray"]
  trays = LotInput { kind: "tray" }
  input = Input {
    uses: [Status.meat, Status.dairy].map(status => UseInput {
      kinds,
      status,
      foods: [status.name],
    }),
    procedures: [
      ProcedureInput { name: "Immerse", kinds, wait_before: "12h", work: "1h", batch: 100 },
    ],
    supervisors: [SupervisorInput { available: [january("12 12:00", "12 13:00")] }],
    owned: [
      LotInput { ..trays, name: "Plain steel", quantity: 100 },
      LotInput { ..trays, name: "Deep steel", quantity: 30, idle_since: "2027-01-11 18:00" },
      LotInput { ..trays, name: "Wide steel", quantity: 40, idle_since: "2027-01-11 19:00" },
    ],
    events: [
      booking("Brunch", 1, january("13 08:00", "13 14:00"), [need(100, :dairy, "tray")]),
      booking("Wedding", 2, january("11 12:00", "12 14:00"), [need(100, :meat, "tray")]),
    ],
  }

  page = """
    EQUIPMENT
    Brunch: Wed 2027-01-13 08:00 to 14:00
      30 x  dairy tray  Plain steel #71-100
      30 x  dairy tray  Deep steel #1-30
      40 x  dairy tray  Wide steel #1-40
    Wedding: Mon 2027-01-11 12:00 to Tue 2027-01-12 14:00
      70 x  meat tray  Plain steel #1-70

    CONVERSIONS
    Immerse (meat to dairy), Levi: Tue 2027-01-12 12:00 to 13:00
      30 x  tray  Plain steel #71-100
      30 x  tray  Deep steel #1-30
      40 x  tray  Wide steel #1-40

    SHORTAGES
    Wedding: 30 x tray for meat food

    """
  with_tool(() => {
    expect run_command("", input: input.json()) == CommandResult { exit_code: 1, stdout: page }
  })
}
