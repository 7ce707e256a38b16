// What events would lose in planning a saved file, and the warning that the command gives of it.
import server/scenarios { CommandResult, read_file, run_command }
import ./audit { received }
import ./inputs {
  Input, LotInput, ProcedureInput, SupervisorInput, booking, january, need, tuesdays,
}
import ./kitchen { Event, Need }
import ./kitchen_file { parse }
import ./main { with_tool }
import ./planner { make_plan }
import ./random_kitchens { Sample }
import ./samples { event, hours, kitchen_with, ovens, owned }

test "losses go by priority, and then as first listed, even if that line of the needs is met" {
  needs: List<Need> = [ovens(:dairy), ovens(:meat), ovens(:dairy)]
  events = [event("Roth", 2, hours(0, 5), [ovens(:meat)]), event("Katz", 1, hours(5, 9), needs)]
  first = make_plan(kitchen_with([owned("M", :meat), owned("D", :dairy, 2)], events))
  next = kitchen_with([owned("D", :dairy)], events)
  expect between(first, make_plan(next), next) == [
    Loss { event: "Katz", kind: "oven", food: :dairy, quantity: 1 },
    Loss { event: "Katz", kind: "oven", food: :meat, quantity: 1 },
    Loss { event: "Roth", kind: "oven", food: :meat, quantity: 1 },
  ]
}

test "one line covers all of an event's needs for a food, and a gain doesn't offset it" {
  most = 4_294_967_295
  events = [event("Katz", 1, hours(0, 5), [ovens(:meat, most), ovens(:dairy), ovens(:meat, most)])]
  first = make_plan(kitchen_with([owned("A", :meat, most), owned("B", :meat, most)], events))
  next = kitchen_with([owned("D", :dairy)], events)
  expect between(first, make_plan(next), next)
    == [Loss { event: "Katz", kind: "oven", food: :meat, quantity: 2 * most }]
}

// The lunch borrows one of the wedding's ovens, which then has a long way back to dairy.
const lent_oven = Input {
  procedures: [
    ProcedureInput { name: "Seal for meat", from: :neutral, to: :meat, work: "1h" },
    ProcedureInput { name: "Seal for dairy", from: :neutral, to: :dairy, work: "1h" },
    ProcedureInput {
      name: "Burn out",
      to: :neutral,
      wait_before: "24h",
      work: "2h",
      wait_after: "1h",
    },
  ],
  supervisors: [SupervisorInput { weekly: [tuesdays] }],
  owned: [LotInput { status: :neutral, quantity: 2 }],
  events: [
    booking("Wedding", 1, january("20 12:00", "20 23:00"), [need(2, :dairy)]),
    booking("Lunch", 2, january("13 10:00", "13 16:00"), [need(1, :meat)]),
  ],
}

const lent_oven_plan = """
  EQUIPMENT
  Wedding: Wed 2027-01-20 12:00 to 23:00
    2 x  dairy oven  Oven #1-2
  Lunch: Wed 2027-01-13 10:00 to 16:00
    1 x  meat oven  Oven #1

  CONVERSIONS
  Seal for meat (neutral to meat), Levi: Tue 2027-01-12 12:00 to 13:00
    1 x  oven  Oven #1
  Burn out (meat to neutral), Levi: Tue 2027-01-19 09:00 to 11:00
    1 x  oven  Oven #1
  Seal for dairy (neutral to dairy), Levi: Tue 2027-01-19 11:00 to 12:00
    1 x  oven  Oven #2
  Seal for dairy (neutral to dairy), Levi: Tue 2027-01-19 12:00 to 13:00
    1 x  oven  Oven #1

  SHORTAGES
  none

  """

test "a save that would cost the wedding an oven says so, and is still made" with scenarios {
  stock = """
    STOCK at Fri 2027-01-15 12:00
    Oven #1: meat (was neutral), idle from Wed 2027-01-13 16:00
    Oven #2: neutral, idle from Sun 2027-01-10 08:00

    """
  loss = "Wedding: 1 x oven for dairy food\n"
  with_tool(() => {
    expect run_command("--as-of '2027-01-15 12:00'", input: lent_oven.json())
      == CommandResult { exit_code: 0, stdout: "{lent_oven_plan}\n{stock}" }
    expect run_command("--as-of '2027-01-15 12:00' --save next.json", input: lent_oven.json())
      == CommandResult {
        exit_code: 0,
        stdout: "{lent_oven_plan}\n{stock}\nSHORTER IF PLANNED AGAIN\n{loss}",
      }

    expect run_command("next.json").stdout.ends_with("SHORTAGES\n{loss}")
  })
}

test "a later save costs the wedding nothing, and has no warning" with scenarios {
  stock = """
    STOCK at Tue 2027-01-19 11:30
    Oven #1: neutral, idle from Wed 2027-01-13 16:00, ready at Tue 2027-01-19 12:00
    Oven #2: dairy (was neutral), idle from Sun 2027-01-10 08:00, ready at Tue 2027-01-19 12:00

    """
  next_plan = """
    EQUIPMENT
    Wedding: Wed 2027-01-20 12:00 to 23:00
      2 x  dairy oven  Oven #1-2

    CONVERSIONS
    Seal for dairy (neutral to dairy), Levi: Tue 2027-01-19 12:00 to 13:00
      1 x  oven  Oven #1

    SHORTAGES
    none

    """
  with_tool(() => {
    expect run_command("--as-of '2027-01-19 11:30' --save next.json", input: lent_oven.json())
      == CommandResult { exit_code: 0, stdout: "{lent_oven_plan}\n{stock}" }
    expect run_command("next.json") == CommandResult { exit_code: 0, stdout: next_plan }
  })
}

test "an event that's short already is shown with just how many more it would lack" with scenarios {
  shifts = [january("12 09:00", "12 10:00"), january("14 09:00", "14 10:00")]
  input = Input {
    ..lent_oven,
    supervisors: [SupervisorInput { available: shifts }],
    events: [
      booking("Wedding", 1, january("14 12:00", "15 02:00"), [need(1, :dairy)]),
      booking("Lunch", 2, january("13 10:00", "14 16:00"), [need(2, :dairy)]),
    ],
  }

  page = """
    EQUIPMENT
    Wedding: Thu 2027-01-14 12:00 to Fri 2027-01-15 02:00
      1 x  dairy oven  Oven #1
    Lunch: Wed 2027-01-13 10:00 to Thu 2027-01-14 16:00
      1 x  dairy oven  Oven #2

    CONVERSIONS
    Seal for dairy (neutral to dairy), Levi: Tue 2027-01-12 09:00 to 10:00
      1 x  oven  Oven #2
    Seal for dairy (neutral to dairy), Levi: Thu 2027-01-14 09:00 to 10:00
      1 x  oven  Oven #1

    SHORTAGES
    Lunch: 1 x oven for dairy food

    STOCK at Tue 2027-01-12 09:30
    Oven #1: neutral, idle from Sun 2027-01-10 08:00
    Oven #2: dairy (was neutral), idle from Sun 2027-01-10 08:00, ready at Tue 2027-01-12 10:00

    SHORTER IF PLANNED AGAIN
    Lunch: 1 x oven for dairy food

    """
  with_tool(() => {
    expect run_command("--as-of '2027-01-12 09:30' --save next.json", input: input.json())
      == CommandResult { exit_code: 1, stdout: page }
  })
}

// How many pieces are on an event's list for a need's kind and food.
fn supplied(plan: Plan, booked: Event, asked: Need) -> Int {
  position = plan.lists.find_where(list => list.event == booked.name) else panic("it has a list")
  [false, true].sum(is_rented => received(plan, position, asked.kind, asked.food, is_rented))
}

// The lines that a page owes its reader, for what's on the first plan's lists and not the next's.
fn owed_lines(source: Str, saved: Str) -> List<Text> {
  next = parse(saved).kitchen
  (first, again) = (make_plan(parse(source).kitchen), make_plan(next))
  var lines = List<Text>()
  for booked in next.events.sorted_by(booked => booked.priority) {
    for asked in booked.needs {
      lost = supplied(first, booked, asked) - supplied(again, booked, asked)
      if lost <= 0 { continue }
      lines.push_unique("{booked.name}: {lost} x {asked.kind} for {asked.food.name} food\n")
    }
  }

  lines
}

test "a save shows all that would be gone from the lists if its file were planned, and no more"
    with scenarios {
  set_time_limit(120s)
  sample = each(Sample.all)
  with_tool(() => {
    var loss_count = 0
    for seed in 0..500 {
      input = Input.of(sample.kitchen(u64(seed))).json()
      as_of = "--as-of '1970-01-0{1 + seed % 2} {10 + seed % 13}:30'"
      outcome = run_command("{as_of} --save {seed}.json", input)
      lines = owed_lines(input, read_file("{seed}.json") else panic("it was saved"))

      var expected = run_command(as_of, input)
      if not lines.is_empty() {
        expected.stdout.add("\nSHORTER IF PLANNED AGAIN\n" + lines.join(""))
      }

      expect outcome == expected
      loss_count += lines.size
    }

    // Kitchens that never lost anything would show nothing.
    expect loss_count > 0
  })
}
