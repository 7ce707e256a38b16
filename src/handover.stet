// Carries a kitchen forward, from its plan's start to a later moment.
import ./kitchen { Kitchen, Problem }
import ./next_kitchen
import ./plan { Plan }
import ./planner
import ./stock { Stock }

// A plan, and what it leaves once the events and tasks that begin before some moment are done.
pub data Handover {
  plan: Plan,
  stock: Stock,
  next: Kitchen,  // It starts at that moment, with the stock in its lots' pieces.
}

// It makes the plan itself. One that was passed in could be another kitchen's, and wouldn't say
// which of two procedures with the same name a task's wait comes from.
pub fn carry_forward(kitchen: Kitchen, as_of: Moment) -> Handover {
  kitchen.validate()
  if as_of < kitchen.start { fail Problem.as_of_before_start }
  finished = planner.make_schedule(kitchen.with_shifts_joined())
  planned = Plan.of(finished)
  left = Stock.of(finished, as_of)
  next = next_kitchen.of(kitchen, planned.tasks, left)
  Handover { plan: planned, stock: left, next }
}
