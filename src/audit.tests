// Replays plans for random kitchens a piece at a time, and holds them to the rules in NOTES.md. The
// audit reads only the kitchen and the plan, and shares no logic with the planner.
import ./kitchen { Difference, Kitchen, Lot }
import ./plan { Plan, Selection, Task }
import ./planner { make_plan }
import ./random_kitchens { kinds, mixed_kitchen, random_kitchen, Sample }
import ./rules { Food, Procedure, Status }
import ./span { Span }

pub fn are_apart(a: Span, b: Span) -> Bool { a.end <= b.start or b.end <= a.start }

pub fn includes(selection: Selection, lot: Lot, number: Int) -> Bool {
  selection.lot == lot.name and selection.numbers.any(range => range.first <= number <= range.last)
}

pub fn size_of(selection: Selection) -> Int {
  selection.numbers.sum(range => range.last + 1 - range.first)
}

pub fn procedure_of(kitchen: Kitchen, task: Task) -> Procedure {
  kitchen.rules.procedures.first_where(listed => listed.name == task.procedure)
    else panic("a task's procedure is listed")
}

pub fn is_permitted(kitchen: Kitchen, kind: Text, status: Status, food: Food) -> Bool {
  kitchen.rules.uses.any(
    use => use.kinds.has(kind) and use.status == status and use.foods.has(food)
  )
}

pub fn entry_for(lot: Lot, number: Int) -> Difference? {
  lot.pieces.first_where(entry => entry.numbers.first <= number <= entry.numbers.last)
}

type Step = serve(Status, Food) | convert(Procedure)

fn audit_piece(kitchen: Kitchen, planned: Plan, lot: Lot, number: Int) {
  var steps = List<(Span, Step)>()
  for list in planned.lists {
    for item in list.items.filter(item => includes(item.selection, lot, number)) {
      expect item.is_rented == (lot.source is :rented(_))
      steps.push((list.span, :serve(item.status, item.food)))
    }
  }

  for task in planned.tasks {
    if task.selections.any(selection => includes(selection, lot, number)) {
      steps.push((task.span, :convert(procedure_of(kitchen, task))))
    }
  }

  entry = entry_for(lot, number)
  var status = entry?.status else lot.status
  var last_used = match lot.source {
    :owned(since) => entry?.idle_since else since
    :rented(offered) => offered.start
  }

  var free_at = max(max(last_used, kitchen.start), entry?.ready_at else kitchen.start)
  for (span, step) in steps.sorted_by(timed => timed.0.start) {
    expect span.start >= free_at
    if lot.source is :rented(offered) { expect span.end <= offered.end and step is :serve(_, _) }
    match step {
      :serve(listed_status, food) => {
        expect listed_status == status
        expect is_permitted(kitchen, lot.kind, status, food)
        last_used = span.end
        free_at = span.end
      }
      :convert(procedure) => {
        expect procedure.from == status and procedure.kinds.has(lot.kind)
        expect span.start >= last_used + procedure.wait_before
        status = procedure.to
        free_at = span.end + procedure.wait_after
      }
    }
  }
}

fn audit_tasks(kitchen: Kitchen, planned: Plan) {
  for index, task in planned.tasks {
    procedure = procedure_of(kitchen, task)
    expect (task.from, task.to) == (procedure.from, procedure.to)
    expect task.span.end == task.span.start + procedure.work
    expect 1 <= task.selections.sum(size_of) <= procedure.batch
    expect kitchen.rules.no_work.all(closed => are_apart(closed, task.span))
    for selection in task.selections { audit_selection(kitchen, selection) }
    for earlier in planned.tasks[..index] {
      expect earlier.span.start <= task.span.start
      expect earlier.supervisor != task.supervisor or are_apart(earlier.span, task.span)
    }

    for elapsed in 0..procedure.work / 1h {
      now = task.span.start + 1h * elapsed
      expect kitchen.supervisors.any(supervisor => {
        supervisor.name == task.supervisor
          and (supervisor.available + supervisor.weekly).any(
            shift => shift.start <= now < shift.end
          )
          and supervisor.away.all(absence => are_apart(absence, task.span))
      })
    }
  }
}

fn audit_selection(kitchen: Kitchen, selection: Selection) {
  lot = kitchen.lots.first_where(lot => lot.name == selection.lot) else panic("the lot is listed")
  expect selection.kind == lot.kind and selection.numbers.all(range => range.last <= lot.quantity)
}

pub fn received(planned: Plan, position: Size, kind: Text, food: Food, is_rented: Bool) -> Int {
  planned.lists[position].items
    .filter(item => item.selection.kind == kind and item.food == food)
    .sum(item => if item.is_rented == is_rented { size_of(item.selection) } else { 0 })
}

fn audit_lists(kitchen: Kitchen, planned: Plan) {
  expect planned.lists.size == kitchen.events.size
  for position, booked in kitchen.events.sorted_by(booked => booked.priority) {
    list = planned.lists[position]
    expect list.event == booked.name and list.span == booked.span
    for item in list.items { audit_selection(kitchen, item.selection) }
    for kind in kinds {
      for food in Food.all {
        needs = booked.needs.filter(need => need.kind == kind and need.food == food)
        short = planned.shortages.filter(shortage => {
          shortage.event == booked.name and shortage.kind == kind and shortage.food == food
        })

        given = [false, true].sum(is_rented => received(planned, position, kind, food, is_rented))
        expect given + short.sum(shortage => shortage.quantity) == needs.sum(need => need.quantity)
      }
    }
  }
}

// Every task and every piece. It doesn't ask for a list for each event, so it also suits a part of
// a plan, or parts of several.
pub fn audit_safety(kitchen: Kitchen, planned: Plan) {
  audit_tasks(kitchen, planned)
  for lot in kitchen.lots {
    for number in 1..=lot.quantity { audit_piece(kitchen, planned, lot, number) }
  }
}

pub fn audit_plan(kitchen: Kitchen, planned: Plan) {
  audit_lists(kitchen, planned)
  audit_safety(kitchen, planned)
}

test "every plan passes the audit" {
  sample = each(Sample.plain, Sample.mixed, Sample.rostered)
  var task_count = 0
  for seed in 0..5000 {
    kitchen = sample.kitchen(u64(seed))
    planned = make_plan(kitchen)
    audit_plan(kitchen, planned)
    task_count += planned.tasks.size
  }

  // A planner that did nothing would pass all of the above.
  expect task_count > 1500
}

test "the event of lowest priority makes no difference to how much the others get" (seed: u64) {
  kitchen = each(random_kitchen(seed), mixed_kitchen(seed))
  var others = kitchen.events.sorted_by(booked => booked.priority)
  _ = others.pop()
  with_it = make_plan(kitchen)
  without_it = make_plan(Kitchen { ..kitchen, events: others })
  for position, other in others {
    for need in other.needs {
      for is_rented in [false, true] {
        expect received(with_it, position, need.kind, need.food, is_rented)
          == received(without_it, position, need.kind, need.food, is_rented)
      }
    }
  }
}
