// Carries a kitchen forward, from its plan's start to a later moment.
import ./carrying
import ./kitchen { Kitchen, Problem }
import ./laws
import ./next_kitchen
import ./plan { Plan }
import ./planner
import ./safety
import ./schedule { Schedule }
import ./showing
import ./stock { Stock }

// A plan, and what it leaves once the events and tasks that begin before some moment are done.
pub data Handover {
  plan: Plan,
  stock: Stock,
  next: Kitchen,  // It starts at that moment, with the stock in its lots and their pieces.
}

// It makes the plan itself. One that was passed in could be another kitchen's, and wouldn't say
// which of two procedures with the same name a task's wait comes from.
pub fn carry_forward(kitchen: Kitchen, as_of: Moment) -> Handover {
  claim succeeds == (laws.is_valid(kitchen) and kitchen.start <= as_of)
  claim if succeeds { result.plan == planner.make_plan(kitchen) }
  claim if succeeds {
    any schedule: Schedule {
      laws.is_same_kitchen(schedule.kitchen, kitchen)
        and showing.shows(schedule, result.plan)
        and carrying.is_stock_of(result.stock, schedule)
        and carrying.has_the_stock(result.next.lots, schedule, as_of)
    }
  }

  claim if succeeds {
    every lot in result.next.lots { carrying.gives_only_differences(lot) }
  }

  claim if succeeds { carrying.shows_who_is_busy(result.next, result.plan.tasks) }
  claim if succeeds {
    carrying.has_the_hours(result.next, kitchen, result.plan.tasks)
  }

  claim if succeeds {
    result.stock.as_of == as_of
      and result.next.start == as_of
      and identical(result.next.rules, kitchen.rules)
      and identical(result.next.events, kitchen.events.filter(event => event.span.start >= as_of))
  }

  kitchen.validate()
  if as_of < kitchen.start { fail Problem.as_of_before_start }
  finished = planner.make_schedule(kitchen.with_working_hours())
  planned = Plan.of(finished)
  proof safety.shown_tasks_are_supervised(kitchen, finished, planned)
  left = Stock.of(finished, as_of)
  next = next_kitchen.of(kitchen, planned.tasks, left)
  Handover { plan: planned, stock: left, next }
}
