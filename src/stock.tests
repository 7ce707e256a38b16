import ./audit { entry_for, includes, procedure_of }
import ./handover { carry_forward }
import ./kitchen { Difference, Lot }
import ./plan { Plan }
import ./planner { make_plan }
import ./random_kitchens { Sample }
import ./rules { Procedure }
import ./samples { burn_out, event, hour, hours, kitchen_with, numbered, ovens, owned, rented }

// Works out one piece's state from the plan, in the ticket's words and with none of the planner's.
fn expected_state(
  kitchen: Kitchen,
  planned: Plan,
  lot: Lot,
  number: Int,
  as_of: Moment,
) -> StockState? {
  entry = entry_for(lot, number)
  returns = planned.lists
    .filter(list => list.items.any(item => includes(item.selection, lot, number)))
    .filter_map(list => if list.span.start < as_of { list.span.end } else { none })
  var ready = entry?.ready_at else as_of
  :owned(idle_since) = lot.source else {
    ready = max(ready, returns.max() else as_of)
    return if ready > as_of { :rented(ready) } else { none }
  }

  given = entry?.status else lot.status
  var status = given
  for task in planned.tasks {
    if task.span.start < as_of and task.selections.any(part => includes(part, lot, number)) {
      status = task.to
      ready = max(ready, task.span.end + procedure_of(kitchen, task).wait_after)
    }
  }

  idle_from = returns.max() else entry?.idle_since else idle_since
  :owned(OwnedState {
    status,
    was: if status != given { given } else { none },
    idle_from,
    ready_at: if ready > as_of and ready > idle_from { ready } else { none },
  })
}

test "the stock is what replaying the plan a piece at a time leaves, in as few lines as can be" {
  set_time_limit(120s)
  sample = each(Sample.all)
  for seed in 0..2000 {
    kitchen = sample.kitchen(u64(seed))
    as_of = hour(seed % 75)
    carried = carry_forward(kitchen, as_of)
    expect carried.plan == make_plan(kitchen)

    var expected = List<(Text, Int, StockState)>(), found = List<(Text, Int, StockState)>()
    for lot in kitchen.lots.sorted_by(lot => lot.source is :rented(_)) {
      for number in 1..=lot.quantity {
        state = expected_state(kitchen, carried.plan, lot, number, as_of) else continue
        expected.push((lot.name, number, state))
      }
    }

    for line in carried.stock.lines {
      expect found.last() != (line.lot, line.numbers.first - 1, line.state)
      for number in line.numbers.first..=line.numbers.last {
        found.push((line.lot, number, line.state))
      }
    }

    expect found == expected
  }
}

fn states(kitchen: Kitchen, as_of: Int) -> List<StockState> {
  carry_forward(kitchen, hour(as_of)).stock.lines.map(line => line.state)
}

test "a task's wait is that of its own procedure, even if another has the same name" {
  usual = burn_out(:meat, :dairy)
  procedures = [Procedure { ..usual, wait_before: 999h }, Procedure { ..usual, wait_after: 10h }]
  katz = event("Katz", 1, hours(50, 60), [ovens(:dairy)])
  expect states(kitchen_with([owned("M", :meat)], [katz], procedures), 39)
    == [:owned(OwnedState { status: :dairy, was: :meat, idle_from: hour(0), ready_at: hour(50) })]
}

test "a rental that's not yet on offer is only shown for its ready_at" {
  late = Difference { ..numbered(2, 2), ready_at: hour(5) }
  lot = Lot { ..rented("R", :meat, 2), source: :rented(hours(10, 20)), pieces: [late] }
  expect states(kitchen_with([lot], []), 4) == [:rented(hour(5))]
  expect states(kitchen_with([lot], []), 5).is_empty()
}

test "the stock can be taken at the start, but no earlier" {
  expect states(kitchen_with([], []), 0).is_empty()
  expect states(kitchen_with([], []), -1) fails :as_of_before_start
}
