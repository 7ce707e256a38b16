import ./audit { entry_for }
import ./kitchen { Difference, Lot, Need, Supervisor }
import ./plan { Selection }
import ./random_kitchens { Sample, mixed_kitchen }
import ./rules { Procedure }
import ./samples {
  burn_out, event, hour, hours, kitchen_with, numbered, ovens, owned, permit, rented,
}

fn named(selection: Selection) -> Text {
  ranges = selection.numbers.map(range => {
    if range.count() == 1 { "{range.first}" } else { "{range.first}-{range.last}" }
  })

  "{selection.lot}{ranges.join(",")}"
}

// Each event's pieces and shortages, as in "Katz: A1-2 B1 (3 meat short)".
fn outcome(kitchen: Kitchen) -> List<Text> {
  planned = make_plan(kitchen)
  planned.lists.map(list => {
    var line = "{list.event}:"
    for item in list.items { line.add(" {named(item.selection)}") }
    for shortage in planned.shortages.filter(shortage => shortage.event == list.event) {
      line.add(" ({shortage.quantity} {shortage.food.name} short)")
    }

    line
  })
}

test "overlapping events are served by priority, not by date or by their order in the list" {
  kitchen = kitchen_with(
    [owned("A", :meat, 5)],
    [
      event("Katz", 2, hours(0, 10), [ovens(:meat, 3)]),
      event("Roth", 1, hours(9, 20), [ovens(:meat, 3)]),
    ],
  )

  expect outcome(kitchen) == ["Roth: A1-3", "Katz: A4-5 (1 meat short)"]
}

test "the event that's listed first wins a tie" {
  kitchen = kitchen_with(
    [owned("A", :meat)],
    [
      event("Roth", 1, hours(9, 20), [ovens(:meat)]),
      event("Katz", 1, hours(0, 10), [ovens(:meat)]),
    ],
  )

  expect outcome(kitchen) == ["Roth: A1", "Katz: (1 meat short)"]
}

test "a piece can go out again the moment that it's back" {
  kitchen = kitchen_with(
    [owned("A", :meat)],
    [
      event("Katz", 1, hours(10, 20), [ovens(:meat)]),
      event("Roth", 2, hours(0, 10), [ovens(:meat)]),
      event("Gold", 3, hours(20, 30), [ovens(:meat)]),
    ],
  )

  expect outcome(kitchen) == ["Katz: A1", "Roth: A1", "Gold: A1"]
}

test "a piece of the wrong status or kind, or one that isn't back yet, isn't used" {
  warmer = Lot { ..owned("B", :meat), kind: "warmer" }
  away = Lot { ..owned("C", :meat), source: :owned(hour(1)) }
  katz = event("Katz", 1, hours(0, 10), [ovens(:meat)])
  expect outcome(kitchen_with([owned("A", :dairy), warmer, away], [katz]))
    == ["Katz: (1 meat short)"]
}

expect outcome(kitchen_with([], [])).is_empty()

test "rentals only make up what owned equipment can't" {
  lots = [rented("R", :meat, 3), owned("A", :meat, 2)]
  katz = event("Katz", 1, hours(0, 10), [ovens(:meat, 3)])
  roth = event("Roth", 2, hours(5, 15), [ovens(:meat, 3)])
  expect outcome(kitchen_with(lots, [katz, roth])) == ["Katz: R1 A1-2", "Roth: R2-3 (1 meat short)"]
}

test "a rental has to be on offer for the whole event" {
  lot = Lot { ..rented("R", :meat), source: :rented(each(hours(0, 9), hours(1, 10))) }
  katz = event("Katz", 1, hours(0, 10), [ovens(:meat)])
  expect outcome(kitchen_with([lot], [katz])) == ["Katz: (1 meat short)"]
}

test "a piece that's designated for the food comes before a permitted substitute" {
  lots = [rented("R", :neutral), owned("M", :meat), owned("N", :neutral)]
  katz = event("Katz", 1, hours(0, 10), [ovens(:neutral)])
  roth = event("Roth", 2, hours(0, 10), [ovens(:neutral)])
  var kitchen = kitchen_with(lots, [katz, roth])
  kitchen.rules.uses.push(permit(:meat, [:neutral]))
  expect outcome(kitchen) == ["Katz: N1", "Roth: M1"]
}

test "one need doesn't take the only piece that another could use" {
  lots = [rented("R", :dairy), owned("M", :meat), owned("N", :neutral)]
  katz = event("Katz", 1, hours(0, 10), [ovens(:neutral), ovens(:dairy)])
  var kitchen = kitchen_with(lots, [katz])
  kitchen.rules.uses.extend([permit(:meat, [:neutral]), permit(:neutral, [:dairy])])
  expect outcome(kitchen) == ["Katz: M1 N1"]
}

test "two needs of an event get different pieces of a lot, however large it is" {
  most = 4_294_967_295
  katz = event("Katz", 1, hours(0, 10), [ovens(:meat, most - 1), ovens(:meat, 1)])
  expect outcome(kitchen_with([owned("A", :meat, most)], [katz])) == ["Katz: A1-{most - 1} A{most}"]
}

// Each task, as in "47h to dairy by Levi: A1-2".
fn tasks(kitchen: Kitchen) -> List<Text> {
  make_plan(kitchen).tasks.map(task => {
    batch = task.selections.map(named).join(" ")
    "{(task.span.start - hour(0)) / 1h}h {task.procedure} by {task.supervisor}: {batch}"
  })
}

const both_ways = [burn_out(:meat, :dairy), burn_out(:dairy, :meat)]

test "owned pieces come first, then conversions, then rentals" {
  lots = [rented("R", :dairy), owned("M", :meat), owned("D", :dairy)]
  quantity = each(1..=4)
  kitchen =
    kitchen_with(lots, [event("Katz", 1, hours(50, 60), [ovens(:dairy, quantity)])], both_ways)
  expected = ["Katz: D1", "Katz: M1 D1", "Katz: R1 M1 D1", "Katz: R1 M1 D1 (1 dairy short)"]
  expect outcome(kitchen) == [expected[quantity - 1]]
  expect tasks(kitchen).join("") == if quantity == 1 { "" } else { "47h to dairy by Levi: M1" }
}

type Obstacle = no_supervisor | short_shift | away | day_off | no_procedure | not_ours

test "nothing is converted if anything stands in the way" {
  katz = event("Katz", 1, hours(50, 60), [ovens(:dairy)])
  var kitchen = kitchen_with([owned("M", :meat)], [katz], both_ways)
  match each(Obstacle.all) {
    :no_supervisor => kitchen.supervisors = []
    :short_shift => kitchen.supervisors[0].available = [hours(30, 31), hours(32, 33)]
    :away => kitchen.supervisors[0].away = [hours(25, 48)]
    :day_off => kitchen.rules.no_work = [hours(25, 48)]
    :no_procedure => kitchen.rules.procedures = []
    :not_ours => kitchen.lots = [rented("M", :meat)]
  }

  expect outcome(kitchen) == ["Katz: (1 dairy short)"] and tasks(kitchen).is_empty()
}

test "work can span two shifts that touch" {
  katz = event("Katz", 1, hours(50, 60), [ovens(:dairy)])
  var kitchen = kitchen_with([owned("M", :meat)], [katz], both_ways)
  kitchen.supervisors[0].available = [hours(31, 32), hours(30, 31)]
  expect tasks(kitchen) == ["30h to dairy by Levi: M1"]
}

test "work can span a weekly shift and a dated one" {
  katz = event("Katz", 1, hours(50, 60), [ovens(:dairy)])
  var kitchen = kitchen_with([owned("M", :meat)], [katz], both_ways)
  kitchen.supervisors = [
    Supervisor { name: "Levi", available: [hours(31, 32)], weekly: [hours(30, 31)] },
  ]
  expect tasks(kitchen) == ["30h to dairy by Levi: M1"]
}

test "work can begin just as time away ends, and end just as it begins" {
  katz = event("Katz", 1, hours(50, 60), [ovens(:dairy, 2)])
  var kitchen = kitchen_with([owned("M", :meat, 2)], [katz], both_ways)
  kitchen.supervisors[0].away = [hours(32, 70), hours(0, 30)]
  expect tasks(kitchen) == ["30h to dairy by Levi: M1"]
}

test "a wait can begin before the plan starts, but work can't" {
  rested = Lot { ..owned("M", :meat, 2), source: :owned(hour(-100)) }
  var kitchen =
    kitchen_with([rested], [event("Katz", 1, hours(3, 9), [ovens(:dairy, 2)])], both_ways)
  kitchen.supervisors[0].available = [hours(-100, 100)]
  expect tasks(kitchen) == ["0h to dairy by Levi: M1"]
}

test "an earlier event of lower priority can borrow a piece only if it can be converted back" {
  start = each(86, 87)
  katz = event("Katz", 1, hours(start, 100), [ovens(:meat)])
  roth = event("Roth", 2, hours(50, 60), [ovens(:dairy)])
  kitchen = kitchen_with([owned("M", :meat)], [katz, roth], both_ways)
  if start == 87 {
    expect outcome(kitchen) == ["Katz: M1", "Roth: M1"]
    expect tasks(kitchen) == ["47h to dairy by Levi: M1", "84h to meat by Levi: M1"]
  } else {
    expect outcome(kitchen) == ["Katz: M1", "Roth: (1 dairy short)"] and tasks(kitchen).is_empty()
  }
}

test "one conversion serves two events, whichever of them has priority" {
  katz = event("Katz", each(1, 3), hours(61, 70), [ovens(:dairy)])
  roth = event("Roth", 2, hours(60, 61), [ovens(:dairy)])
  kitchen = kitchen_with([owned("M", :meat)], [katz, roth], both_ways)
  expect make_plan(kitchen).shortages.is_empty()
  expect tasks(kitchen) == ["57h to dairy by Levi: M1"]
}

test "an event of lower priority can't interrupt the wait before a conversion" {
  katz = event("Katz", 1, hours(50, 60), [ovens(:dairy)])
  roth = event("Roth", 2, hours(20, 24), [ovens(:meat)])
  gold = event("Gold", 3, hours(20, 23), [ovens(:meat)])
  expect outcome(kitchen_with([owned("M", :meat)], [katz, roth, gold], both_ways))
    == ["Katz: M1", "Roth: (1 meat short)", "Gold: M1"]
}

test "pieces of several lots share a batch, and supervisors work side by side" {
  lots = [owned("A", :meat, 2), owned("B", :meat, 9)]
  katz = event("Katz", 1, hours(27, 40), [ovens(:dairy, 7)])
  var kitchen = kitchen_with(lots, [katz], [burn_out(:meat, :dairy, batch: 3)])
  kitchen.supervisors.push(Supervisor { name: "Stern", available: [hours(0, 100)] })
  expect outcome(kitchen) == ["Katz: A1-2 B1-4 (1 dairy short)"]
  expect tasks(kitchen) == ["24h to dairy by Levi: A1-2 B1", "24h to dairy by Stern: B2-4"]
}

test "a piece that won't have to be converted back is chosen first" {
  katz = event("Katz", 1, hours(200, 210), [ovens(:meat)])
  roth = event("Roth", 2, hours(50, 60), [ovens(:dairy)])
  expect tasks(kitchen_with([owned("M", :meat, 2)], [katz, roth], both_ways))
    == ["47h to dairy by Levi: M2"]
}

test "a conversion goes to the need that can't be rented" {
  katz = event("Katz", 1, hours(50, 60), [ovens(:meat), ovens(:dairy)])
  procedures = [burn_out(:neutral, :meat), burn_out(:neutral, :dairy)]
  expect outcome(kitchen_with([owned("N", :neutral), rented("R", :meat)], [katz], procedures))
    == ["Katz: R1 N1"]
}

// Has the rules for ovens apply to warmers too.
fn with_warmers(take kitchen: Kitchen) -> Kitchen {
  for edit use in kitchen.rules.uses { use.kinds.push("warmer") }
  for edit procedure in kitchen.rules.procedures { procedure.kinds.push("warmer") }
  kitchen
}

test "a supervisor's only time goes to the kind that can't be rented, whichever is listed first" {
  warmer = Need { ..ovens(:dairy), kind: "warmer" }
  katz = event("Katz", 1, hours(50, 60), each([ovens(:dairy), warmer], [warmer, ovens(:dairy)]))
  lots = [owned("O", :meat), Lot { ..owned("W", :meat), kind: "warmer" }, rented("R", :dairy)]
  var kitchen = with_warmers(kitchen_with(lots, [katz], both_ways))
  kitchen.supervisors[0].available = [hours(30, 32)]

  expect make_plan(kitchen).shortages.is_empty()
  expect tasks(kitchen) == ["30h to dairy by Levi: W1"]
}

test "a supervisor who is freed when one piece's task moves can convert another, of any kind" {
  kind = each("oven", "warmer")
  one_of_kind = Need { ..ovens(:meat), kind }

  // For Katz alone, B is converted in the last shift. Roth needs that done sooner, which leaves the
  // last shift free to bring A back to meat.
  katz = event("Katz", 1, hours(100, 110), [one_of_kind, ovens(:dairy)])
  roth = event("Roth", 2, hours(50, 55), [Need { ..one_of_kind, food: :dairy }, ovens(:dairy)])
  lots = [
    Lot { ..owned("A", :meat), kind },
    owned("B", :meat),
    Lot { ..rented("R", :dairy, 2), kind },
  ]
  var kitchen = with_warmers(kitchen_with(lots, [katz, roth], both_ways))
  kitchen.supervisors[0].available = [hours(30, 34), hours(80, 82)]
  if kind == "oven" { kitchen.events[1].needs = [ovens(:dairy, 2)] }

  expect outcome(kitchen) == ["Katz: A1 B1", "Roth: A1 B1"]
  expect tasks(kitchen)
    == ["30h to dairy by Levi: A1", "32h to dairy by Levi: B1", "80h to meat by Levi: A1"]
}

test "time that's freed while saving one rental goes to a shortage before it saves another" {
  // W can only go to Roth once B's task has left the last shift, which W needs to get back to meat.
  warmer = Need { ..ovens(:meat), kind: "warmer" }
  katz = event("Katz", 1, hours(100, 110), [ovens(:dairy), warmer])
  roth = event("Roth", 2, hours(50, 55), [ovens(:dairy, 2), Need { ..warmer, food: :dairy }])
  lots = [owned("B", :meat, 2), Lot { ..owned("W", :meat), kind: "warmer" }, rented("R", :dairy, 2)]
  var kitchen = with_warmers(kitchen_with(lots, [katz, roth], both_ways))
  kitchen.supervisors[0].available = [hours(30, 34), hours(80, 82)]
  expect outcome(kitchen) == ["Katz: B1 W1", "Roth: B1 R1 W1"]
}

test "a conversion that's only moved earlier adds no procedures, however long it is" {
  katz = event("Katz", 1, hours(100, 110), [ovens(:dairy, 2)])
  roth = event("Roth", 2, hours(50, 60), [ovens(:dairy)])
  chain = [burn_out(:meat, :neutral), burn_out(:neutral, :dairy)]
  expect outcome(kitchen_with([owned("M", :meat), owned("N", :neutral)], [katz, roth], chain))
    == ["Katz: M1 N1", "Roth: M1"]
}

test "the rest of a lot takes no detour while another lot needs just one procedure" {
  katz = event("Katz", 1, hours(50, 60), [ovens(:dairy, 4)])
  procedures = [
    burn_out(:meat, :dairy),
    Procedure { ..burn_out(:meat, :neutral), work: 45m, wait_after: 0s },
    Procedure { ..burn_out(:neutral, :dairy), work: 15m },
  ]
  var kitchen = kitchen_with([owned("M", :meat, 2), owned("N", :neutral, 3)], [katz], procedures)
  kitchen.supervisors[0].available = [hours(30, 33)]
  expect outcome(kitchen) == ["Katz: M1 N1-3"]
}

test "a piece can go out at its ready_at and no sooner, whether it's ours or rented" {
  pieces = [
    Difference { ..numbered(1, 1), ready_at: hour(11) },
    Difference { ..numbered(2, 2), ready_at: hour(10) },
  ]
  lot = Lot { ..each(owned("A", :meat, 3), rented("A", :meat, 3)), pieces }
  katz = event("Katz", 1, hours(10, 20), [ovens(:meat, 3)])
  expect outcome(kitchen_with([lot], [katz])) == ["Katz: A2-3 (1 meat short)"]
}

test "a piece can be back before the rest of its lot" {
  early = Difference { ..numbered(2, 2), idle_since: hour(0) }
  lot = Lot { ..owned("A", :meat, 2), source: :owned(hour(99)), pieces: [early] }
  katz = event("Katz", 1, hours(10, 20), [ovens(:meat, 2)])
  expect outcome(kitchen_with([lot], [katz])) == ["Katz: A2 (1 meat short)"]
}

test "work waits for ready_at, but the wait before it counts from the last use" {
  pieces = [
    Difference { ..numbered(1, 1), ready_at: hour(25) },
    Difference { ..numbered(2, 2), ready_at: hour(24) },
  ]
  katz = event("Katz", 1, hours(27, 40), [ovens(:dairy, 2)])
  lot = Lot { ..owned("A", :meat, 2), pieces }
  expect tasks(kitchen_with([lot], [katz], [burn_out(:meat, :dairy, batch: 2)]))
    == ["24h to dairy by Levi: A2"]
}

test "it makes no difference how the entries divide a lot's numbers" (seed: u64) {
  kitchen = mixed_kitchen(seed)
  var one_by_one = copy kitchen
  for edit lot in one_by_one.lots {
    lot.pieces = List.filled_by(lot.quantity, index => {
      blank = numbered(index + 1, index + 1)
      Difference { ..entry_for(lot, index + 1) else blank, numbers: blank.numbers }
    })
  }

  expect make_plan(one_by_one) == make_plan(kitchen)
}

// Looks at every conversion afresh after each booking, where the planner skips all that it can.
fn convert_slowly(edit schedule: Schedule, goals: [Goal]) {
  while goals.filter_map(goal => cheapest_of_all(schedule, goal)).first() is some(batch) {
    schedule.book(batch)
  }
}

fn cheapest_of_all(schedule: Schedule, goal: Goal) -> Placement? {
  wanted = try Quantity.of(schedule.missing(goal.need) - goal.leaving)
  var batches = List<Placement>()
  for group in schedule.groups_of(schedule.kitchen.need(goal.need).kind) {
    for status in Status.all {
      batches.push(placing.converted(schedule, group, goal.need, status, wanted) else continue)
    }
  }

  batches.min_by(batch => {
    planned = schedule.groups[batch.group].route_to(batch.fit.position)
    (batch.fit.route_in + batch.fit.route_out).size - planned.size
  })
}

test "each conversion is the one that a fresh look at all of them would choose" {
  set_time_limit(120s)
  sample = each(Sample.all)
  for seed in 0..5000 {
    kitchen = sample.kitchen(u64(seed))
    var schedule = Schedule.new(kitchen.with_working_hours())
    for turn in kitchen.serving_order() {
      goals = List.filled_by(kitchen.events[turn].needs.size, need => Goal {
        need: NeedId { event: turn, need },
        leaving: 0,
      })

      var expected = copy schedule
      convert_slowly(edit expected, goals)
      convert_for(edit schedule, turn, goals)
      expect schedule.groups == expected.groups
    }
  }
}

test "moving a piece frees time if its task was full, or has at most one piece left" {
  (count, batch, frees_time) = each((1, 5, true), (2, 5, true), (3, 5, false), (3, 3, true))
  katz = event("Katz", 1, hours(100, 110), [ovens(:dairy, count)])
  roth = event("Roth", 2, hours(50, 60), [ovens(:dairy)])
  procedures = [burn_out(:meat, :dairy, batch)]
  var schedule = Schedule.new(kitchen_with([owned("M", :meat, count)], [katz, roth], procedures))
  serve(edit schedule, 0)
  moved = cheapest_conversion(schedule, NeedId { event: 1, need: 0 }, 1) else panic("there's time")
  expect schedule.frees_time(moved) == frees_time
}
