import ./audit { audit_safety }
import ./handover { Handover, carry_forward }
import ./kitchen { Event }
import ./plan { Plan }
import ./planner { make_plan }
import ./random_kitchens { Sample }
import ./samples { burn_out, event, hour, hours, kitchen_with, numbered, ovens, owned, rented }

// Adds the events and tasks of a plan that begin before a moment.
fn carry_out(edit done: Plan, planned: Plan, as_of: Moment) {
  done.lists.append(planned.lists.filter(list => list.span.start < as_of))
  done.tasks.append(planned.tasks.filter(task => task.span.start < as_of))
}

test "what's carried out over many plans, with new bookings in each, passes one plan's audit" {
  set_time_limit(120s)
  sample = each(Sample.all)
  var cut_count = 0
  for seed in 0..1000 {
    original = sample.kitchen(u64(seed))
    var kitchen = copy original, done = Plan { lists: [], tasks: [], shortages: [] }
    for round in 0..12 {
      as_of = kitchen.start + 1h * (1 + (seed + round) % 9)
      carried = carry_forward(kitchen, as_of)
      carry_out(edit done, carried.plan, as_of)
      cut_count += carried.plan.tasks.count(task => task.span.start < as_of < task.span.end)

      // An urgent booking is served first, and takes whatever the next kitchen lets it.
      kitchen = carried.next
      urgent = original.events.get(round % 4) else continue
      leaves = as_of + 1h * (seed % 5)
      kitchen.events.push(Event {
        ..urgent,
        name: "urgent {round}",
        priority: -round,
        span: Span { start: leaves, end: leaves + 2h },
      })
    }

    audit_safety(original, done)
  }

  expect cut_count > 50
}

test "the rest of a plan could still be carried out from the next kitchen" {
  set_time_limit(120s)
  sample = each(Sample.all)
  for seed in 0..2000 {
    as_of = hour(seed % 60)
    Handover { plan, next, .. } = carry_forward(sample.kitchen(u64(seed)), as_of)
    rest = Plan {
      lists: plan.lists.filter(list => list.span.start >= as_of),
      tasks: plan.tasks.filter(task => task.span.start >= as_of),
      shortages: [],
    }

    expect rest.lists.all(
      list => list.items.all(item => next.lots.any(lot => lot.name == item.selection.lot))
    )
    audit_safety(next, rest)
  }
}

// A ready_at that holds nothing back isn't saved. That makes more pieces alike, which can change
// the planner's choice among them.
fn without_spent_waits(take kitchen: Kitchen) -> Kitchen {
  start = kitchen.start
  for edit lot in kitchen.lots {
    last_used = if lot.source is :owned(since) { since } else { start }
    for edit entry in lot.pieces {
      if (entry.ready_at else start) <= max(start, entry.idle_since else last_used) {
        entry.ready_at = none
      }
    }
  }

  kitchen
}

fn check_carrying_to_the_start(kitchen: Kitchen) {
  carried = carry_forward(kitchen, hour(0))

  // A rental that's over is dropped, even if the stock shows a ready_at for it.
  over = kitchen.lots.filter(lot => lot.source is :rented(offered) and offered.end <= hour(0))
  var expected = Handover { ..carried, plan: make_plan(without_spent_waits(kitchen)) }
  expected.stock.lines.retain(line => not over.any(lot => lot.name == line.lot))
  expect carry_forward(carried.next, hour(0)) == expected
}

test "carrying a kitchen forward to its own start changes no plan" (seed: u64) {
  check_carrying_to_the_start(each(Sample.all).kitchen(seed))
}

test "carrying to the start changes no plan if a rental is over, or a ready_at has passed" {
  check_carrying_to_the_start(Sample.mixed.kitchen(each(12895097332720369956, 7490565904908815470)))
}

test "a rental that's over is in the stock while it isn't ready, but not in the next kitchen" {
  late = Difference { ..numbered(1, 1), ready_at: hour(18) }
  lot = Lot { ..rented("R", :meat), source: :rented(hours(-10, 0)), pieces: [late] }
  carried = carry_forward(kitchen_with([lot], []), hour(0))
  expect carried.stock.lines.map(line => line.state) == [:rented(hour(18))]
  expect carried.next.lots.is_empty()
}

test "events that began and rentals that are over are dropped, and the rest keep their order" {
  lots = [
    rented("R", :meat),
    Lot { ..rented("Over", :meat), source: :rented(hours(0, 10)) },
    owned("A", :meat, 3),
    Lot { ..rented("Last hour", :meat), source: :rented(hours(0, 11)) },
  ]
  events = [
    event("Later", 3, hours(20, 30), []),
    event("Begun", 2, hours(9, 30), []),
    event("Just then", 1, hours(10, 30), []),
  ]
  kitchen = kitchen_with(lots, events)
  next = carry_forward(kitchen, hour(10)).next
  expect next.start == hour(10) and next.rules == kitchen.rules
  expect next.events == [events[0], events[2]]
  expect next.lots.map(lot => Lot { ..lot, pieces: [] }) == [lots[0], lots[2], lots[3]]
}

test "a supervisor loses the shifts that are over and a task that's under way, and no more" {
  katz = event("Katz", 1, hours(27, 40), [ovens(:dairy)])
  var kitchen = kitchen_with([owned("M", :meat)], [katz], [burn_out(:meat, :dairy)])
  shifts = [hours(50, 60), hours(0, 24), hours(25, 26), hours(20, 25), hours(22, 30)]
  kitchen.supervisors = [
    Supervisor { name: "Levi", available: shifts },
    Supervisor { name: "Stern", available: shifts },
  ]

  // Levi's task is from 24 to 26.
  begun = carry_forward(kitchen, hour(25)).next.supervisors
  left = [hours(50, 60), hours(25, 26), hours(22, 30)]
  expect begun == [
    Supervisor { name: "Levi", available: left, away: [hours(25, 26)] },
    Supervisor { name: "Stern", available: left },
  ]
  expect carry_forward(kitchen, hour(24)).next.supervisors[0].available
    == [hours(50, 60), hours(25, 26), hours(20, 25), hours(22, 30)]
}

test "time away is kept as it was given, unless it's over" {
  var kitchen = kitchen_with([], [])
  kitchen.supervisors[0].away = [hours(50, 60), hours(0, 10), hours(5, 11)]
  expect carry_forward(kitchen, hour(10)).next.supervisors
    == [Supervisor { ..kitchen.supervisors[0], away: [hours(50, 60), hours(5, 11)] }]
}

test "weekly hours are kept, and a task that's under way becomes time away, in them or not" {
  katz = event("Katz", 1, hours(27, 40), [ovens(:dairy)])
  var kitchen = kitchen_with([owned("M", :meat)], [katz], [burn_out(:meat, :dairy)])

  // Levi's task is from 24 to 26.
  (weekly, as_of, away) = each<(Span, Int, List<Span>)>(
    (hours(20, 30), 25, [hours(25, 26)]),
    (hours(20, 30), 24, []),
    (hours(20, 30), 26, []),
    (hours(20, 25), 25, [hours(25, 26)]),
    (hours(26, 30), 25, [hours(25, 26)]),
  )

  kitchen.supervisors[0].weekly = [weekly]
  levi = carry_forward(kitchen, hour(as_of)).next.supervisors[0]
  expect levi.weekly == [weekly] and levi.away == away
}
