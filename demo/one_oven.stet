// Calls the library to get one meat oven ready for a dairy brunch, and to carry the kitchen
// forward to the day after.
import kosher_plan { Event, Kitchen, Lot, Need, PermittedUse, Procedure, Rules, Span, Supervisor }
import time

fn main() {
  start = time.parse("2027-01-10T08:00:00Z") else panic("that's a timestamp")
  burn_out = Procedure {
    name: "Burn out",
    kinds: ["oven"],
    from: :meat,
    to: :dairy,
    wait_before: 24h,
    work: 2h,
  }

  brunch = Event {
    name: "Brunch",
    priority: 1,
    span: Span { start: start + 48h, end: start + 56h },
    needs: [Need { kind: "oven", food: :dairy, quantity: 2 }],
  }

  kitchen = Kitchen {
    start,
    rules: Rules {
      uses: [PermittedUse { kinds: ["oven"], status: :dairy, foods: [:dairy] }],
      procedures: [burn_out],
    },
    supervisors: [Supervisor { name: "Rabbi Levi", available: [Span { start, end: start + 32h }] }],
    lots: [Lot { name: "Oven", kind: "oven", status: :meat, quantity: 1, source: :owned(start) }],
    events: [brunch],
  }

  plan = kosher_plan.make_plan(kitchen)
  for item in plan.lists[0].items {
    Console.print("take {item.selection.count()} x {item.selection.lot}")
  }

  for task in plan.tasks { Console.print("{task.procedure} at {task.span.start}") }
  for shortage in plan.shortages { Console.print("short {shortage.quantity} x {shortage.kind}") }

  // `next` is the kitchen to add new bookings to.
  carried = kosher_plan.carry_forward(kitchen, start + 72h)
  for line in carried.stock.lines {
    if line.state is :owned(state) { Console.print("{line.lot} is left {state.status.name}") }
  }

  Console.print("{carried.next.events.size} events remain")
}
