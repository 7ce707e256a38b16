// The harm that no plan can do, told only in terms of the kitchen and the plan. So these would
// catch a mistake in what the other claims ask of a schedule. None of this is built into the
// program.
part safety_proofs

import ./kitchen { Kitchen, Lot, NeedId }
import ./laws
import ./plan { EquipmentList, Item, Plan, Selection, Task }
import ./roster { Session }
import ./rules { Status }
import ./schedule { Schedule }
import ./showing
import ./span { Span }
import ./timeline { Booking, Group, Idle }

// Every item is permitted for its food, and is made of pieces that exist and can be had.
pub spec fn lists_are_permitted(kitchen: Kitchen, plan: Plan) -> Bool {
  every list in plan.lists {
    kitchen.start <= list.span.start
      and every item in list.items { may_go_out(kitchen, item, list.span) }
  }
}

spec fn may_go_out(kitchen: Kitchen, item: Item, span: Span) -> Bool {
  laws.is_permitted(kitchen, item.selection.kind, item.status, item.food)
    and any lot in kitchen.lots {
      is_from(item.selection, lot)
        and is_free_by(item.selection, lot, span.start)
        and match lot.source {
          :owned(_) => not item.is_rented
          :rented(offered) =>
            item.is_rented and item.status == lot.status and laws.is_within(span, offered)
        }
    }
}

spec fn is_from(selection: Selection, lot: Lot) -> Bool {
  selection.lot == lot.name and selection.kind == lot.kind and every number: Int {
    if laws.has_number(selection.numbers, number) { 1 <= number <= lot.quantity }
  }
}

// None of the pieces is still in the use that it came from, or has a `ready_at` that's yet to come.
spec fn is_free_by(selection: Selection, lot: Lot, moment: Moment) -> Bool {
  every number: Int {
    if laws.has_number(selection.numbers, number) {
      laws.is_free(laws.initial_state(lot, number), moment)
    }
  }
}

spec fn share_a_piece(one: Selection, other: Selection) -> Bool {
  one.lot == other.lot and any number: Int {
    laws.has_number(one.numbers, number) and laws.has_number(other.numbers, number)
  }
}

// No piece is on the lists of two events that overlap.
pub spec fn no_piece_is_out_twice(plan: Plan) -> Bool {
  every later in 0..plan.lists.size {
    every earlier in 0..later { do_not_clash(plan.lists[earlier], plan.lists[later]) }
  }
}

spec fn do_not_clash(one: EquipmentList, other: EquipmentList) -> Bool {
  laws.are_apart(one.span, other.span) or every item in one.items {
    every rival in other.items { not share_a_piece(item.selection, rival.selection) }
  }
}

// Every task is a listed procedure, at a time when work is allowed. Its supervisor is available for
// all of it, and has no other task then.
pub spec fn tasks_are_supervised(kitchen: Kitchen, plan: Plan) -> Bool {
  every task in plan.tasks { may_be_done(kitchen, task) } and every later in 0..plan.tasks.size {
    every earlier in 0..later {
      plan.tasks[earlier].supervisor != plan.tasks[later].supervisor
        or laws.are_apart(plan.tasks[earlier].span, plan.tasks[later].span)
    }
  }
}

// No part of a task falls in its supervisor's time away.
pub spec fn nobody_works_while_away(kitchen: Kitchen, plan: Plan) -> Bool {
  every task in plan.tasks {
    every supervisor in kitchen.supervisors {
      supervisor.name != task.supervisor
        or every absence in supervisor.away { laws.are_apart(absence, task.span) }
    }
  }
}

spec fn may_be_done(kitchen: Kitchen, task: Task) -> Bool {
  kitchen.start <= task.span.start
    and every closed in kitchen.rules.no_work { laws.are_apart(closed, task.span) }
    and any supervisor in kitchen.supervisors {
      supervisor.name == task.supervisor and every moment: Moment {
        if task.span.start <= moment < task.span.end { laws.is_available(supervisor, moment) }
      }
    }
    and any procedure in kitchen.rules.procedures {
      (procedure.name, procedure.from, procedure.to) == (task.procedure, task.from, task.to)
        and task.span.end - task.span.start == procedure.work
        and task.selections.sum(selection => laws.total_of(selection.numbers)) <= procedure.batch
        and every selection in task.selections { procedure.kinds.has(selection.kind) }
    }
    and every selection in task.selections {
      any lot in kitchen.lots {
        lot.source is :owned(_)
          and is_from(selection, lot)
          and is_free_by(selection, lot, task.span.start)
      }
    }
}

// A piece that goes out in another status than it began with, or than it had at an earlier event,
// is in a task that gives it that status in between.
pub spec fn changes_have_tasks(kitchen: Kitchen, plan: Plan) -> Bool {
  every list in plan.lists {
    every item in list.items {
      every status: Status, since: Moment, number: Int {
        if laws.has_number(item.selection.numbers, number)
            and had_status(kitchen, plan, item.selection.lot, number, status, since)
            and since <= list.span.start
            and status != item.status {
          has_task(plan.tasks, item.selection.lot, number, item.status, since, list.span.start)
        }
      }
    }
  }
}

// The piece had a status at a moment, as it came into the plan or back from an event.
spec fn had_status(
  kitchen: Kitchen,
  plan: Plan,
  name: Text,
  number: Int,
  status: Status,
  moment: Moment,
) -> Bool {
  any lot in kitchen.lots {
    lot.name == name
      and laws.initial_state(lot, number).status == status
      and laws.initial_state(lot, number).since == moment
  }
    or any list in plan.lists {
      list.span.end == moment and any item in list.items {
        item.status == status and includes(item.selection, name, number)
      }
    }
}

spec fn has_task(
  tasks: [Task],
  lot: Text,
  number: Int,
  to: Status,
  since: Moment,
  deadline: Moment,
) -> Bool {
  any task in tasks {
    task.to == to
      and since <= task.span.start
      and task.span.end <= deadline
      and any selection in task.selections { includes(selection, lot, number) }
  }
}

spec fn includes(selection: Selection, lot: Text, number: Int) -> Bool {
  selection.lot == lot and laws.has_number(selection.numbers, number)
}
