// The library's entry point, which decides who gets what.
import ./kitchen { Kitchen, NeedId }
import ./placing
import ./plan { Plan }
import ./rules { Quantity }
import ./schedule { Schedule }

// Fails with a kitchen.Problem if the kitchen isn't valid. A shortage is part of the plan.
pub fn make_plan(kitchen: Kitchen) -> Plan {
  kitchen.validate()
  var schedule = Schedule.new(kitchen)
  for event in kitchen.serving_order() { serve(edit schedule, event) }
  Plan.of(schedule)
}

fn serve(edit schedule: Schedule, event: Size) {
  for position, need in copy schedule.kitchen.events[event].needs {
    var missing: Int = need.quantity
    for group in schedule.groups_of(need.kind) {
      wanted = Quantity.of(missing) else break
      if not schedule.kitchen.lots[schedule.groups[group].lot].is_owned() { continue }
      placement =
        placing.as_is(schedule, group, NeedId { event, need: position }, wanted) else continue
      schedule.book(placement)
      missing -= placement.count
    }
  }
}
