// Looks by brute force for a piece that an event could have had. Like the audit, it reads only the
// kitchen and the plan. It searches forward, an hour at a time, where the planner works backward.
import ./audit { are_apart, entry_for, includes, is_permitted, procedure_of, received, size_of }
import ./kitchen { Event, Kitchen, Lot, Need }
import ./plan { Plan, Task }
import ./planner { make_plan }
import ./random_kitchens { kinds, mixed_kitchen, random_kitchen, understaffed_kitchen }
import ./rules { Food, Procedure, Status }
import ./samples { rented }
import ./span { Span }

// The status that a piece has, or has to have, at a moment.
data State { status: Status, at: Moment }

// The time between two of a piece's uses, and the tasks that it's in meanwhile.
data Gap { lot: Lot, ready_at: Moment?, back: State, due: State?, tasks: List<Task> }

// The gap that a span falls in, or none if the piece is out or not on hand for any of the span.
fn gap_around(planned: Plan, lot: Lot, number: Int, span: Span) -> Gap? {
  entry = entry_for(lot, number)
  var back = State { status: entry?.status else lot.status, at: span.start }, due: State? = none
  match lot.source {
    :owned(since) => back.at = entry?.idle_since else since
    :rented(offered) => {
      if offered.end < span.end { return none }
      back.at = offered.start
    }
  }

  if max(back.at, entry?.ready_at else back.at) > span.start { return none }
  for list in planned.lists {
    item = list.items.first_where(item => includes(item.selection, lot, number)) else continue
    if not are_apart(list.span, span) { return none }
    if back.at < list.span.end <= span.start {
      back = State { status: item.status, at: list.span.end }
    } else if span.end <= list.span.start and list.span.start <= (due?.at else list.span.start) {
      due = State { status: item.status, at: list.span.start }
    }
  }

  tasks = planned.tasks.filter(task => {
    task.selections.any(selection => includes(selection, lot, number))
      and back.at <= task.span.start < (due?.at else back.at)
  })

  Gap { lot, ready_at: entry?.ready_at, back, due, tasks }
}

// Whether the piece could serve with every task left where it is.
fn is_ready(kitchen: Kitchen, gap: Gap, need: Need, span: Span) -> Bool {
  var status = gap.back.status
  for task in gap.tasks {
    procedure = procedure_of(kitchen, task)
    if task.span.end + procedure.wait_after <= span.start {
      status = task.to
    } else if task.span.start < span.end + procedure.wait_before {
      return false
    }
  }

  is_permitted(kitchen, need.kind, status, need.food)
}

// Whether the piece could join a task or have a new one, once it has left those that it's in.
fn can_be_done(
  kitchen: Kitchen,
  planned: Plan,
  gap: Gap,
  procedure: Procedure,
  span: Span,
) -> Bool {
  if not kitchen.rules.no_work.all(closed => are_apart(closed, span)) { return false }
  var busy = List<Text>()
  for task in planned.tasks {
    if are_apart(task.span, span) { continue }
    others = task.selections.sum(size_of) - Int(gap.tasks.has(task))
    if task.procedure == procedure.name and task.span == span and others < procedure.batch {
      return true
    }

    if others > 0 { busy.push(task.supervisor) }
  }

  kitchen.supervisors.any(person => {
    not busy.has(person.name) and every elapsed in 0..procedure.work / 1h {
      person.available.any(shift => shift.start <= span.start + 1h * elapsed < shift.end)
    }
  })
}

// The statuses that the piece could have by a deadline, through any number of procedures.
fn reachable(
  kitchen: Kitchen,
  planned: Plan,
  gap: Gap,
  back: State,
  deadline: Moment,
) -> List<Status> {
  var ready_at = Map.of_pairs([(back.status, back.at)])
  var start = max(max(back.at, kitchen.start), gap.ready_at else back.at)
  while start < deadline {
    for procedure in kitchen.rules.procedures {
      since = ready_at.get(procedure.from) else continue
      done = start + procedure.work + procedure.wait_after
      if start < since or start < back.at + procedure.wait_before { continue }
      if done > (ready_at.get(procedure.to) else deadline) { continue }
      if not procedure.kinds.has(gap.lot.kind) { continue }
      if can_be_done(kitchen, planned, gap, procedure, Span {
        start,
        end: start + procedure.work,
      }) {
        ready_at[procedure.to] = done
      }
    }

    start += 1h
  }

  ready_at.keys()
}

// Whether the piece could serve if its own tasks were planned afresh, and still make its next
// event.
fn could_serve(kitchen: Kitchen, planned: Plan, gap: Gap, need: Need, span: Span) -> Bool {
  reachable(kitchen, planned, gap, gap.back, span.start).any(status => {
    if not is_permitted(kitchen, need.kind, status, need.food) { return false }
    due = gap.due else return true
    reachable(kitchen, planned, gap, State { status, at: span.end }, due.at).has(due.status)
  })
}

fn gaps(kitchen: Kitchen, planned: Plan, kind: Text, span: Span, is_rented: Bool) -> List<Gap> {
  var found = List<Gap>()
  for lot in kitchen.lots {
    if lot.kind != kind or (lot.source is :rented(_)) != is_rented { continue }
    for number in 1..=lot.quantity {
      if gap_around(planned, lot, number, span) is some(gap) { found.push_unique(gap) }
    }
  }

  found
}

fn pieces_converted(planned: Plan, kind: Text) -> Int {
  planned.tasks.sum(
    task => task.selections.filter(selection => selection.kind == kind).sum(size_of)
  )
}

// Holds the event that was served last to the rule that our own pieces come first, as they are and
// then converted, and rentals last. `before` is the plan for all the others.
fn audit_last_event(kitchen: Kitchen, before: Plan, planned: Plan, last: Event) {
  position = planned.lists.size - 1
  for need in last.needs {
    same_kind = last.needs.filter(other => other.kind == need.kind)
    wanted = same_kind.filter(other => other.food == need.food).sum(other => other.quantity)
    owned = received(planned, position, need.kind, need.food, is_rented: false)
    rented = received(planned, position, need.kind, need.food, is_rented: true)
    ours = gaps(kitchen, planned, need.kind, last.span, is_rented: false)

    if pieces_converted(planned, need.kind) > pieces_converted(before, need.kind) {
      expect same_kind.any(other => not ours.any(gap => is_ready(kitchen, gap, other, last.span)))
    }

    if owned < wanted {
      for gap in ours {
        expect not could_serve(kitchen, planned, gap, need, last.span)
      }
    }

    if owned + rented < wanted {
      for gap in gaps(kitchen, planned, need.kind, last.span, is_rented: true) {
        expect not is_ready(kitchen, gap, need, last.span)
      }
    }
  }
}

// Plans for the first event alone, then for the first two, and so on, so that each has its turn as
// the last one served.
fn audit_each_event(kitchen: Kitchen) {
  var so_far = Kitchen { ..kitchen, events: [] }
  var before = make_plan(so_far)
  for next in kitchen.events.sorted_by(event => event.priority) {
    so_far.events.push(next)
    planned = make_plan(so_far)
    audit_last_event(so_far, before, planned, next)
    before = planned
  }
}

test "no event converts, rents or goes short while a piece could have spared it that" {
  set_time_limit(120s)
  for seed in 0..5000 { audit_each_event(random_kitchen(u64(seed))) }
}

test "no event converts, rents or goes short while a piece that differs from its lot would do" {
  set_time_limit(120s)
  for seed in 0..5000 { audit_each_event(mixed_kitchen(u64(seed))) }
}

// The same kitchen, but with plenty of one kind to rent, and none of any other.
fn with_plenty_to_rent(take kitchen: Kitchen, kind: Text) -> Kitchen {
  kitchen.lots.retain(lot => lot.source is :owned(_))
  for status in Status.all {
    kitchen.lots.push(Lot { ..rented("rented {status.name}", status, 1000), kind })
  }

  kitchen
}

test "what an event could rent never costs it a piece that it can't" {
  set_time_limit(120s)
  var saved_count = 0
  for seed in 0..5000 {
    rentable = kinds[seed % kinds.size]
    kitchen = with_plenty_to_rent(random_kitchen(u64(seed)), rentable)
    var so_far = Kitchen { ..kitchen, events: [] }
    for next in kitchen.events.sorted_by(event => event.priority) {
      scarce = next.needs.filter(need => need.kind != rentable)
      without =
        make_plan(Kitchen { ..so_far, events: so_far.events + [Event { ..next, needs: scarce }] })

      so_far.events.push(next)
      planned = make_plan(so_far)
      expect short_of_others(planned, rentable) <= short_of_others(without, rentable)
      saved_count += pieces_converted(planned, rentable) - pieces_converted(without, rentable)
    }
  }

  // A planner that never converted to save a rental would pass the above.
  expect saved_count > 1000
}

fn short_of_others(planned: Plan, kind: Text) -> Int {
  planned.shortages.sum(shortage => if shortage.kind == kind { 0 } else { shortage.quantity })
}

// How many procedures it takes to have a status by a deadline. No chain needs more than two.
fn procedures_needed(kitchen: Kitchen, planned: Plan, gap: Gap, back: State, due: State) -> Int? {
  if back.status == due.status { return 0 }
  var unchained = copy kitchen
  unchained.rules.procedures.retain(procedure => procedure.from == back.status)
  if reachable(unchained, planned, gap, back, due.at).has(due.status) { return 1 }
  if reachable(kitchen, planned, gap, back, due.at).has(due.status) { 2 } else { none }
}

// The fewest procedures with which a piece could serve, and still make its next event.
fn fewest_to_serve(kitchen: Kitchen, planned: Plan, gap: Gap, food: Food, span: Span) -> Int? {
  Status.all
    .filter_map(status => {
      if not is_permitted(kitchen, gap.lot.kind, status, food) { return none }
      there =
        try procedures_needed(kitchen, planned, gap, gap.back, State { status, at: span.start })
      due = gap.due else return there
      there + try procedures_needed(kitchen, planned, gap, State { status, at: span.end }, due)
    })
    .min()
}

// Holds the first event that has any tasks to the fewest procedures. All of the plan's tasks are
// its doing, and none has been moved, so whatever could still be done could have been done sooner.
// Returns how many of its pieces go through more than one.
fn audit_choices(kitchen: Kitchen, planned: Plan) -> Int {
  list = planned.lists[planned.lists.size - 1]
  var long_count = 0
  for item in list.items {
    lot = kitchen.lots.first_where(lot => lot.name == item.selection.lot) else panic("it's listed")
    fewest = gaps(kitchen, planned, lot.kind, list.span, is_rented: false)
      .filter_map(gap => fewest_to_serve(kitchen, planned, gap, item.food, list.span))
      .min()
    for number in 1..=lot.quantity {
      if not includes(item.selection, lot, number) { continue }
      taken = planned.tasks.count(task => task.selections.any(part => includes(part, lot, number)))
      expect taken <= (fewest else taken)
      long_count += Int(taken > 1)
    }
  }

  long_count
}

test "no piece goes through more procedures than one that was left behind would need" {
  set_time_limit(120s)
  var long_count = 0
  for seed in 0..5000 {
    kitchen = understaffed_kitchen(u64(seed))
    var so_far = Kitchen { ..kitchen, events: [] }
    for next in kitchen.events.sorted_by(event => event.priority) {
      so_far.events.push(next)
      planned = make_plan(so_far)
      if planned.tasks.is_empty() { continue }
      long_count += audit_choices(so_far, planned)
      break
    }
  }

  // A planner that never used a second procedure would pass the above.
  expect long_count > 100
}
