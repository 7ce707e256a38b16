// What it means for a plan to show a schedule. None of this is built into the program.
import ./kitchen { Event, Need, NeedId }
import ./laws
import ./plan { EquipmentList, Item, Plan, Selection, Shortage, Task }
import ./roster { Session }
import ./rules { Food, Status }
import ./schedule { Schedule }
import ./timeline { Group }

// The plan has a list for each event in the order they were served, all of the schedule's tasks,
// and a shortage for whatever is missing. It has nothing else.
pub spec fn shows(schedule: Schedule, plan: Plan) -> Bool {
  events = schedule.kitchen.events
  served = schedule.kitchen.serving_order()
  plan.lists.size == served.size
    and every position, event in served {
      is_list(schedule, event, plan.lists[position])
        and accounts_for(events[event], plan.lists[position].items, plan.shortages)
    }
    and every shortage in plan.shortages {
      any event in events { event.name == shortage.event }
    }
    and are_tasks(schedule, plan.tasks)
}

pub spec fn names_lot(schedule: Schedule, selection: Selection, index: Int) -> Bool {
  lot = schedule.kitchen.lots.get(index) else return false
  selection.lot == lot.name and selection.kind == lot.kind and not selection.numbers.is_empty()
}

pub spec fn goes_to(group: Group, id: NeedId, status: Status) -> Bool {
  any booking in group.bookings { booking.need == id and booking.status == status }
}

// The item is all of the pieces of one lot that serve a need in one status, and no others.
pub spec fn is_item(schedule: Schedule, id: NeedId, lot: Size, item: Item) -> Bool {
  event = schedule.kitchen.events.get(id.event) else return false
  need = event.needs.get(id.need) else return false
  names_lot(schedule, item.selection, lot)
    and item.is_rented == laws.is_rental(schedule.kitchen, lot)
    and item.selection.kind == need.kind
    and item.food == need.food
    and every number: Int {
      laws.has_number(item.selection.numbers, number) == any group in schedule.groups {
        laws.is_in(group, lot, number) and goes_to(group, id, item.status)
      }
    }
}

pub spec fn has_item(
  schedule: Schedule,
  items: [Item],
  id: NeedId,
  lot: Size,
  status: Status,
) -> Bool {
  any item in items { item.status == status and is_item(schedule, id, lot, item) }
}

// Every item on the list is booked for the event, and every booking for the event is on the list.
pub spec fn is_list(schedule: Schedule, index: Size, list: EquipmentList) -> Bool {
  event = schedule.kitchen.events.get(index) else return false
  list.event == event.name
    and list.span == event.span
    and every item in list.items {
      any id: NeedId, lot: Size { id.event == index and is_item(schedule, id, lot, item) }
    }
    and every group in schedule.groups {
      every id: NeedId, status: Status {
        if id.event == index and goes_to(group, id, status) {
          has_item(schedule, list.items, id, group.lot, status)
        }
      }
    }
}

pub spec fn wanted(needs: [Need], kind: Text, food: Food) -> Int {
  needs.sum(need => if need.kind == kind and need.food == food { need.quantity } else { 0 })
}

pub spec fn listed(items: [Item], kind: Text, food: Food) -> Int {
  items.sum(item => if item.selection.kind == kind and item.food == food {
    laws.total_of(item.selection.numbers)
  } else {
    0
  })
}

pub spec fn short(shortages: [Shortage], event: Text, kind: Text, food: Food) -> Int {
  shortages.sum(
    shortage => if shortage.event == event and shortage.kind == kind and shortage.food == food {
      shortage.quantity
    } else {
      0
    }
  )
}

// What an event gets and what it's said to lack add up to just what it asked for.
pub spec fn accounts_for(event: Event, items: [Item], shortages: [Shortage]) -> Bool {
  every kind: Text, food: Food {
    listed(items, kind, food) + short(shortages, event.name, kind, food)
      == wanted(event.needs, kind, food)
  }
}

pub spec fn goes_through(group: Group, session: Session) -> Bool {
  any booking in group.bookings { booking.route.has(session) }
}

// The selection is all of the pieces of one lot that go through a session, and no others.
pub spec fn is_batch(
  schedule: Schedule,
  session: Session,
  lot: Size,
  selection: Selection,
) -> Bool {
  names_lot(schedule, selection, lot) and every number: Int {
    laws.has_number(selection.numbers, number) == any group in schedule.groups {
      laws.is_in(group, lot, number) and goes_through(group, session)
    }
  }
}

pub spec fn are_batches(schedule: Schedule, session: Session, selections: [Selection]) -> Bool {
  selections.sum(selection => laws.total_of(selection.numbers))
      == laws.pieces_in(schedule.groups, session)
    and every selection in selections {
      any lot: Size { is_batch(schedule, session, lot, selection) }
    }
    and every group in schedule.groups {
      if goes_through(group, session) {
        any selection in selections { is_batch(schedule, session, group.lot, selection) }
      }
    }
}

pub spec fn is_task(schedule: Schedule, session: Session, task: Task) -> Bool {
  procedure = schedule.kitchen.rules.procedures.get(session.procedure) else return false
  supervisor = schedule.kitchen.supervisors.get(session.supervisor) else return false
  task.procedure == procedure.name
    and task.from == procedure.from
    and task.to == procedure.to
    and task.supervisor == supervisor.name
    and task.span == session.span
    and are_batches(schedule, session, task.selections)
}

// There's one task for each session that has pieces in it, and they're in order of time.
pub spec fn are_tasks(schedule: Schedule, tasks: [Task]) -> Bool {
  any sessions: List<Session> { are_tasks_for(schedule, sessions, tasks) }
}

pub spec fn are_tasks_for(schedule: Schedule, sessions: [Session], tasks: [Task]) -> Bool {
  tasks.size == sessions.size
    and every at, session in sessions { is_task(schedule, session, tasks[at]) }
    and every session: Session {
      sessions.has(session) == (laws.pieces_in(schedule.groups, session) > 0)
    }
    and every later in 0..sessions.size {
      every earlier in 0..later {
        sessions[earlier] != sessions[later]
          and sessions[earlier].span.start <= sessions[later].span.start
      }
    }
}
