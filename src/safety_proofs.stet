// Why a plan that shows a schedule does none of the harm in safety.stet.
part of safety

pub proof fn shown_lists_are_permitted(kitchen: Kitchen, schedule: Schedule, plan: Plan) {
  require laws.is_same_kitchen(schedule.kitchen, kitchen), showing.shows(schedule, plan)
  require every event in kitchen.events { kitchen.start <= event.span.start }
  require every lot in kitchen.lots { laws.has_valid_pieces(lot) }
  claim lists_are_permitted(kitchen, plan)

  prove every id: NeedId, lot: Size, item: Item {
    if showing.is_item(schedule, id, lot, item) {
      may_go_out(kitchen, item, kitchen.events[id.event].span)
    }
  } by {
    item_may_go_out(kitchen, schedule, id, lot, item)
  }
}

proof fn item_may_go_out(
  kitchen: Kitchen,
  schedule: Schedule,
  id: NeedId,
  index: Size,
  item: Item,
) {
  require laws.is_same_kitchen(schedule.kitchen, kitchen),
    showing.is_item(schedule, id, index, item)
  require laws.has_valid_pieces(kitchen.lots[index])
  claim may_go_out(kitchen, item, kitchen.events[id.event].span)

  spec lot = kitchen.lots[index]
  prove laws.has_number(item.selection.numbers, item.selection.numbers[0].first)
  prove is_from(item.selection, lot)
  prove every group in schedule.groups {
    if group.lot == index and showing.goes_to(group, id, item.status) {
      laws.is_free(group.initial, kitchen.events[id.event].span.start)
    }
  } by {
    bookings_follow_the_lot(schedule.kitchen, lot, group.initial, group.bookings)
  }

  prove is_free_by(item.selection, lot, kitchen.events[id.event].span.start)
  prove every group in schedule.groups {
    if group.lot == index and showing.goes_to(group, id, item.status) {
      may_go_out(kitchen, item, kitchen.events[id.event].span)
    }
  } by {
    bookings_follow_the_lot(schedule.kitchen, lot, group.initial, group.bookings)
    prove group.initial == laws.initial_state(lot, group.pieces.first)
  }
}

proof fn bookings_follow_the_lot(kitchen: Kitchen, lot: Lot, initial: Idle, bookings: [Booking]) {
  require laws.are_lawful(kitchen, lot, initial, bookings)
  claim every booking in bookings {
    laws.is_free(initial, booking.span.start)
      and every session in booking.route { laws.is_free(initial, session.span.start) }
      and (lot.source is :owned(_) or booking.status == initial.status)
  }

  if not bookings.is_empty() {
    bookings_follow_the_lot(kitchen, lot, initial, bookings[..bookings.size - 1])
  }
}

pub proof fn shown_lists_do_not_clash(schedule: Schedule, plan: Plan) {
  require laws.are_distinct(schedule.kitchen.lots.map(lot => lot.name)),
    showing.shows(schedule, plan)
  claim no_piece_is_out_twice(plan)

  spec served = schedule.kitchen.serving_order()
  prove every later in 0..plan.lists.size {
    every earlier in 0..later { do_not_clash(plan.lists[earlier], plan.lists[later]) }
  } by {
    two_lists_do_not_clash(
      schedule,
      served[earlier],
      plan.lists[earlier],
      served[later],
      plan.lists[later],
    )
  }
}

proof fn two_lists_do_not_clash(
  schedule: Schedule,
  event: Size,
  list: EquipmentList,
  other_event: Size,
  other_list: EquipmentList,
) {
  require laws.are_distinct(schedule.kitchen.lots.map(lot => lot.name)), event != other_event
  require showing.is_list(schedule, event, list), showing.is_list(schedule, other_event, other_list)
  claim do_not_clash(list, other_list)

  prove every item in list.items {
    every rival in other_list.items {
      if share_a_piece(item.selection, rival.selection) {
        laws.are_apart(list.span, other_list.span)
      }
    }
  } by {
    one_group_serves_both(schedule, event, item, other_event, rival)
    prove every group in schedule.groups {
      if serves(group, event, item) and serves(group, other_event, rival) {
        laws.are_apart(list.span, other_list.span)
      }
    } by {
      timeline.bookings_are_in_order(
        schedule.kitchen,
        schedule.kitchen.lots[group.lot],
        group.initial,
        group.bookings,
      )
    }
  }
}

spec fn serves(group: Group, event: Size, item: Item) -> Bool {
  any booking in group.bookings {
    booking.need.event == event and booking.status == item.status
  }
}

proof fn one_group_serves_both(
  schedule: Schedule,
  event: Size,
  item: Item,
  other_event: Size,
  rival: Item,
) {
  require laws.are_distinct(schedule.kitchen.lots.map(lot => lot.name))
  require any id: NeedId, lot: Size {
    id.event == event and showing.is_item(schedule, id, lot, item)
  }

  require any id: NeedId, lot: Size {
    id.event == other_event and showing.is_item(schedule, id, lot, rival)
  }

  require share_a_piece(item.selection, rival.selection)
  claim any group in schedule.groups {
    serves(group, event, item) and serves(group, other_event, rival)
  }

  prove every one: Size, other: Size {
    if showing.names_lot(schedule, item.selection, one)
        and showing.names_lot(schedule, rival.selection, other) {
      one == other
    }
  }
}

pub proof fn shown_tasks_are_supervised(kitchen: Kitchen, schedule: Schedule, plan: Plan) {
  require laws.is_same_kitchen(schedule.kitchen, kitchen), showing.are_tasks(schedule, plan.tasks)
  require laws.are_distinct(kitchen.supervisors.map(supervisor => supervisor.name))
  claim tasks_are_supervised(kitchen, plan)

  prove every sessions: List<Session> {
    if showing.are_tasks_for(schedule, sessions, plan.tasks) { tasks_are_supervised(kitchen, plan) }
  } by {
    prove every session in sessions { schedule.roster.load(session) > 0 }
    prove every at, task in plan.tasks { may_be_done(kitchen, task) } by {
      task_may_be_done(kitchen, schedule, sessions[at], task)
    }
  }
}

pub proof fn supervised_tasks_avoid_time_away(kitchen: Kitchen, plan: Plan) {
  require tasks_are_supervised(kitchen, plan)
  require laws.are_distinct(kitchen.supervisors.map(supervisor => supervisor.name))
  claim nobody_works_while_away(kitchen, plan)

  prove every task in plan.tasks {
    every supervisor in kitchen.supervisors {
      every absence in supervisor.away {
        if supervisor.name == task.supervisor and not laws.are_apart(absence, task.span) {
          laws.is_available(supervisor, max(absence.start, task.span.start))
        }
      }
    }
  }
}

proof fn task_may_be_done(kitchen: Kitchen, schedule: Schedule, session: Session, task: Task) {
  require laws.is_same_kitchen(schedule.kitchen, kitchen), showing.is_task(schedule, session, task)
  require schedule.roster.load(session) > 0
  claim may_be_done(kitchen, task)

  prove session.is_staffed(schedule.kitchen)
  prove every moment: Moment {
    if task.span.start <= moment < task.span.end {
      laws.is_available(schedule.kitchen.supervisors[session.supervisor], moment)
        and laws.is_available(kitchen.supervisors[session.supervisor], moment)
    }
  }

  prove every group in schedule.groups {
    if showing.goes_through(group, session) { laws.is_free(group.initial, session.span.start) }
  } by {
    bookings_follow_the_lot(
      schedule.kitchen,
      kitchen.lots[group.lot],
      group.initial,
      group.bookings,
    )
  }

  prove every lot: Size, selection: Selection {
    if showing.is_batch(schedule, session, lot, selection) {
      is_free_by(selection, kitchen.lots[lot], task.span.start)
    }
  }

  prove every lot: Size, selection: Selection {
    if showing.is_batch(schedule, session, lot, selection) {
      kitchen.lots[lot].source is :owned(_)
        and is_from(selection, kitchen.lots[lot])
        and kitchen.rules.procedures[session.procedure].kinds.has(selection.kind)
    }
  } by {
    prove laws.has_number(selection.numbers, selection.numbers[0].first)
  }
}

pub proof fn shown_changes_have_tasks(kitchen: Kitchen, schedule: Schedule, plan: Plan) {
  require laws.is_same_kitchen(schedule.kitchen, kitchen), showing.shows(schedule, plan)
  require laws.are_distinct(kitchen.lots.map(lot => lot.name))
  claim changes_have_tasks(kitchen, plan)

  prove every list in plan.lists {
    every item in list.items {
      every status: Status, since: Moment, number: Int {
        if laws.has_number(item.selection.numbers, number)
            and had_status(kitchen, plan, item.selection.lot, number, status, since)
            and since <= list.span.start
            and status != item.status {
          has_task(plan.tasks, item.selection.lot, number, item.status, since, list.span.start)
        }
      }
    }
  } by {
    listed_piece_is_booked(schedule, plan, list, item, number)
    prove every group in schedule.groups {
      if holds(schedule, group, item.selection.lot, number)
          and is_out(group, list.span, item.status) {
        has_task(plan.tasks, item.selection.lot, number, item.status, since, list.span.start)
      }
    } by {
      status_is_on_record(kitchen, schedule, plan, group, number, status, since)
      change_has_a_session(schedule.kitchen, group, Idle { status, since }, list.span, item.status)
      prove every session: Session {
        if converts(schedule.kitchen, group, session, item.status, since, list.span.start) {
          has_task(plan.tasks, item.selection.lot, number, item.status, since, list.span.start)
        }
      } by {
        session_has_a_task(
          schedule, plan.tasks, group, number, session, item.status, since, list.span.start,
        )
      }
    }
  }
}

spec fn holds(schedule: Schedule, group: Group, name: Text, number: Int) -> Bool {
  lot = schedule.kitchen.lots.get(group.lot) else return false
  lot.name == name and laws.is_in(group, group.lot, number)
}

spec fn is_out(group: Group, span: Span, status: Status) -> Bool {
  any booking in group.bookings { booking.span == span and booking.status == status }
}

spec fn was_idle(group: Group, idle: Idle) -> Bool {
  any position in 0..=group.bookings.size { is_idle_before(group, position, idle) }
}

spec fn is_idle_before(group: Group, position: Int, idle: Idle) -> Bool {
  found = laws.idle_before(group.initial, group.bookings, position)
  found.status == idle.status and found.since == idle.since
}

spec fn converts(
  kitchen: Kitchen,
  group: Group,
  session: Session,
  to: Status,
  since: Moment,
  deadline: Moment,
) -> Bool {
  procedure = kitchen.rules.procedures.get(session.procedure) else return false
  showing.goes_through(group, session)
    and procedure.to == to
    and since <= session.span.start
    and session.span.end <= deadline
}

proof fn listed_piece_is_booked(
  schedule: Schedule,
  plan: Plan,
  list: EquipmentList,
  item: Item,
  number: Int,
) {
  require showing.shows(schedule, plan), plan.lists.has(list), list.items.has(item)
  require laws.has_number(item.selection.numbers, number)
  claim any group in schedule.groups {
    holds(schedule, group, item.selection.lot, number) and is_out(group, list.span, item.status)
  }
}

proof fn status_is_on_record(
  kitchen: Kitchen,
  schedule: Schedule,
  plan: Plan,
  group: Group,
  number: Int,
  status: Status,
  since: Moment,
) {
  require laws.is_same_kitchen(schedule.kitchen, kitchen), showing.shows(schedule, plan)
  require laws.are_distinct(kitchen.lots.map(lot => lot.name))
  require schedule.groups.has(group), laws.is_in(group, group.lot, number)

  spec name = kitchen.lots[group.lot].name

  require had_status(kitchen, plan, name, number, status, since)

  claim was_idle(group, Idle { status, since })

  prove every index, lot in kitchen.lots { lot.name != name or index == group.lot }
  prove every other in schedule.groups {
    if holds(schedule, other, name, number) { other == group }
  }

  prove laws.idle_before(group.initial, group.bookings, 0)
    == laws.initial_state(kitchen.lots[group.lot], number)

  // Wherever the plan lists this piece, its group is booked in that status.
  prove every list in plan.lists {
    every item in list.items {
      if includes(item.selection, name, number) { is_out(group, list.span, item.status) }
    }
  } by {
    listed_piece_is_booked(schedule, plan, list, item, number)
  }
}

proof fn change_has_a_session(
  kitchen: Kitchen,
  group: Group,
  idle: Idle,
  span: Span,
  status: Status,
) {
  require laws.is_lawful(kitchen, group), was_idle(group, idle), is_out(group, span, status)
  require idle.since <= span.start, idle.status != status
  claim any session: Session {
    converts(kitchen, group, session, status, idle.since, span.start)
  }

  spec lot = kitchen.lots[group.lot]
  timeline.bookings_are_in_order(kitchen, lot, group.initial, group.bookings)
  prove every from in 0..=group.bookings.size {
    every to, booking in group.bookings {
      if is_idle_before(group, from, idle) and booking.span == span and booking.status == status {
        any session: Session {
          converts(kitchen, group, session, status, idle.since, span.start)
        }
      }
    }
  } by {
    last_change(kitchen, group, from, to)
  }
}

proof fn last_change(kitchen: Kitchen, group: Group, from: Int, to: Int) {
  require laws.is_lawful(kitchen, group), 0 <= from <= to < group.bookings.size

  spec lot = kitchen.lots[group.lot]
  spec idle = laws.idle_before(group.initial, group.bookings, from)
  spec booking = group.bookings[to]

  require idle.status != booking.status
  decreases to

  claim any session: Session {
    converts(kitchen, group, session, booking.status, idle.since, booking.span.start)
  }

  timeline.bookings_are_in_order(kitchen, lot, group.initial, group.bookings)
  if booking.route.last() is some(last) {} else { last_change(kitchen, group, from, to - 1) }
}

proof fn session_has_a_task(
  schedule: Schedule,
  tasks: [Task],
  group: Group,
  number: Int,
  session: Session,
  to: Status,
  since: Moment,
  deadline: Moment,
) {
  require showing.are_tasks(schedule, tasks),
    schedule.groups.has(group),
    laws.is_in(group, group.lot, number)
  require converts(schedule.kitchen, group, session, to, since, deadline)
  claim has_task(tasks, schedule.kitchen.lots[group.lot].name, number, to, since, deadline)

  prove laws.pieces_in(schedule.groups, session) > 0
  prove any task in tasks { showing.is_task(schedule, session, task) }
}
