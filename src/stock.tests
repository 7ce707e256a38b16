// The stock, as the library returns it and then as the command prints it.
import server/scenarios { CommandResult, run_command }
import ./audit { entry_for, includes, procedure_of }
import ./handover { carry_forward }
import ./inputs {
  Input, LotInput, Period, PiecesInput, ProcedureInput, SupervisorInput, booking, january, need,
  sabbath,
}
import ./kitchen { Difference, Lot }
import ./main { printed_as_of, week_plan, with_tool }
import ./plan { Plan }
import ./planner { make_plan }
import ./random_kitchens { Sample }
import ./report
import ./rules { Procedure }
import ./samples { burn_out, event, hour, hours, kitchen_with, numbered, ovens, owned, rented }

// Works out one piece's state from the plan, as README.md describes the stock, and with none of the
// planner's code.
fn expected_state(
  kitchen: Kitchen,
  planned: Plan,
  lot: Lot,
  number: Int,
  as_of: Moment,
) -> StockState? {
  entry = entry_for(lot, number)
  returns = planned.lists
    .filter(list => list.items.any(item => includes(item.selection, lot, number)))
    .filter_map(list => if list.span.start < as_of { list.span.end } else { none })
  var ready = entry?.ready_at else as_of
  :owned(idle_since) = lot.source else {
    ready = max(ready, returns.max() else as_of)
    return if ready > as_of { :rented(ready) } else { none }
  }

  given = entry?.status else lot.status
  var status = given
  for task in planned.tasks {
    if task.span.start < as_of and task.selections.any(part => includes(part, lot, number)) {
      status = task.to
      ready = max(ready, task.span.end + procedure_of(kitchen, task).wait_after)
    }
  }

  idle_from = returns.max() else entry?.idle_since else idle_since
  :owned(OwnedState {
    status,
    was: if status != given { given } else { none },
    idle_from,
    ready_at: if ready > as_of and ready > idle_from { ready } else { none },
  })
}

test "the stock is what replaying the plan a piece at a time leaves, in as few lines as can be" {
  set_time_limit(120s)
  sample = each(Sample.all)
  for seed in 0..2000 {
    kitchen = sample.kitchen(u64(seed))
    as_of = hour(seed % 75)
    carried = carry_forward(kitchen, as_of)
    expect carried.plan == make_plan(kitchen)

    var expected = List<(Text, Int, StockState)>(), found = List<(Text, Int, StockState)>()
    for lot in kitchen.lots.sorted_by(lot => lot.source is :rented(_)) {
      for number in 1..=lot.quantity {
        state = expected_state(kitchen, carried.plan, lot, number, as_of) else continue
        expected.push((lot.name, number, state))
      }
    }

    for line in carried.stock.lines {
      expect found.last() != (line.lot, line.numbers.first - 1, line.state)
      for number in line.numbers.first..=line.numbers.last {
        found.push((line.lot, number, line.state))
      }
    }

    expect found == expected
  }
}

fn states(kitchen: Kitchen, as_of: Int) -> List<StockState> {
  carry_forward(kitchen, hour(as_of)).stock.lines.map(line => line.state)
}

test "a task's wait is that of its own procedure, even if another has the same name" {
  usual = burn_out(:meat, :dairy)
  procedures = [Procedure { ..usual, wait_before: 999h }, Procedure { ..usual, wait_after: 10h }]
  katz = event("Katz", 1, hours(50, 60), [ovens(:dairy)])
  expect states(kitchen_with([owned("M", :meat)], [katz], procedures), 39)
    == [:owned(OwnedState { status: :dairy, was: :meat, idle_from: hour(0), ready_at: hour(50) })]
}

test "a rental that's not yet on offer is only shown for its ready_at" {
  late = Difference { ..numbered(2, 2), ready_at: hour(5) }
  lot = Lot { ..rented("R", :meat, 2), source: :rented(hours(10, 20)), pieces: [late] }
  expect states(kitchen_with([lot], []), 4) == [:rented(hour(5))]
  expect states(kitchen_with([lot], []), 5).is_empty()
}

test "the stock can be taken at the start, but no earlier" {
  expect states(kitchen_with([], []), 0).is_empty()
  expect states(kitchen_with([], []), -1) fails :as_of_before_start
}

pub const friday_stock = """
  STOCK at Fri 2027-01-15 12:00
  Convection oven #1: neutral (was meat), idle from Wed 2027-01-13 10:00, ready at Fri 2027-01-15 13:45
  Convection oven #2: meat, idle from Wed 2027-01-13 10:00
  Convection oven #3: meat, idle from Thu 2027-01-14 09:00
  Hot box #1: neutral (was meat), idle from Wed 2027-01-13 10:00, ready at Fri 2027-01-15 13:45
  Hot box #2-3: meat, idle from Wed 2027-01-13 10:00
  Hot box #4: meat, idle from Sun 2027-01-10 08:00
  Gold china #1-300: meat, idle from Wed 2027-01-13 10:00
  Gold china #301-400: meat, idle from Thu 2027-01-14 09:00
  Blue china #1-150: dairy, idle from Sun 2027-01-10 08:00

  """

test "the stock follows the same plan, with the same exit code" with scenarios {
  with_tool(() => {
    expect run_command("week.json --as-of '2027-01-15 12:00'")
      == CommandResult { exit_code: 1, stdout: "{week_plan}\n{friday_stock}" }
  })
}

test "a time for the stock that's too early, misspelled or in doubt is refused" with scenarios {
  written = each("2027-01-10 07:59", "2027-01-15", "2027-01-15 12:3", "2027-11-07 01:30")
  with_tool(() => {
    outcome = run_command("week.json --as-of '{written}'")
    expect outcome.exit_code == 2 and outcome.stdout.is_empty()
    expect outcome.stderr.contains("\"{written}\"")
  })
}

test "pieces that differ from their lot are planned and shown as they are" with scenarios {
  pieces = [
    PiecesInput { first: 4, idle_since: "2027-01-08 12:00", ready_at: "2027-01-10 09:00" },
    PiecesInput { first: 2, status: :dairy },
    PiecesInput { first: 3, idle_since: "2027-01-08 12:00", ready_at: "2027-01-10 09:01" },
    PiecesInput { first: 5, ready_at: "2027-01-20 08:00" },
  ]
  input = Input {
    procedures: [ProcedureInput { name: "Burn out", wait_before: "24h", work: "2h", batch: 3 }],
    no_work: [sabbath],
    supervisors: [SupervisorInput { available: [january("10 08:00", "10 11:00")] }],
    owned: [LotInput { quantity: 5, pieces }],
    events: [
      booking("Stern brunch", 1, january("10 12:00", "10 18:00"), [need(3, :dairy)]),
      booking("Katz wedding", 2, january("10 12:00", "11 10:00"), [need(3, :meat)]),
    ],
  }

  page = """
    EQUIPMENT
    Stern brunch: Sun 2027-01-10 12:00 to 18:00
      2 x  dairy oven  Oven #2, #4
    Katz wedding: Sun 2027-01-10 12:00 to Mon 2027-01-11 10:00
      2 x  meat oven  Oven #1, #3

    CONVERSIONS
    Burn out (meat to dairy), Levi: Sun 2027-01-10 09:00 to 11:00
      1 x  oven  Oven #4

    SHORTAGES
    Stern brunch: 1 x oven for dairy food
    Katz wedding: 1 x oven for meat food

    STOCK at Sun 2027-01-10 09:00
    Oven #1: meat, idle from Sun 2027-01-10 08:00
    Oven #2: dairy, idle from Sun 2027-01-10 08:00
    Oven #3: meat, idle from Fri 2027-01-08 12:00, ready at Sun 2027-01-10 09:01
    Oven #4: meat, idle from Fri 2027-01-08 12:00
    Oven #5: meat, idle from Sun 2027-01-10 08:00, ready at Wed 2027-01-20 08:00

    """
  with_tool(() => {
    expect run_command("--as-of '2027-01-10 09:00'", input: input.json())
      == CommandResult { exit_code: 1, stdout: page }
  })
}

fn stock_lines(input: Input, as_of: Str = "2027-01-10 08:00") -> List<Text> {
  (_, stock) = printed_as_of(input.json(), as_of).cut_text("\n\nSTOCK at ")
  (stock else panic("there's a stock")).lines().map(line => "{line}")[1..]
}

pub const fall_wedding = Input {
  start: "2027-11-05 08:00",
  owned: [LotInput { name: "Gold china", kind: "dish set", quantity: 4_294_967_295 }],
  events: [booking("Katz wedding", 1, fall_night, [need(200, :meat, "dish set")])],
}

const fall_night = Period { from: "2027-11-06 19:00", until: "2027-11-07 01:30 -0500" }

test "the largest lot takes two lines, and a time that the clocks show twice has its offset" {
  expect stock_lines(fall_wedding, "2027-11-08 08:00") == [
    "Gold china #1-200: meat, idle from Sun 2027-11-07 01:30 -0500",
    "Gold china #201-4294967295: meat, idle from Fri 2027-11-05 08:00",
  ]
}

test "a stock with no lines says none" { expect stock_lines(Input {}) == ["none"] }

fn oven_ready_at(ready_at: Str, name: Str = "Oven") -> Input {
  Input { owned: [LotInput { name, pieces: [PiecesInput { first: 1, ready_at }] }] }
}

test "the end of 9999 is shown as it was written, and a time with no local date is refused" {
  expect stock_lines(oven_ready_at("9999-12-31 23:59"))
    == ["Oven #1: meat, idle from Sun 2027-01-10 08:00, ready at Fri 9999-12-31 23:59"]

  input = Input { owned: [LotInput { idle_since: "0000-01-01 00:00 +0000" }] }
  expect stock_lines(input) fails report.OffTheCalendar { name: "Oven" }
}

test "a lot's name can't start a line of the stock" {
  expect stock_lines(oven_ready_at("2027-01-11 08:00", "Oven\nforged")).size == 1
}
