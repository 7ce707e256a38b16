// The library's entry point, which decides who gets what.
import ./guarantees  // Nothing here uses it, but its claims are then proved with the planner's.
import ./kitchen { Kitchen, Need, NeedId }
import ./laws
import ./orders { Order, orders_of }
import ./placing
import ./plan { Plan }
import ./rules { Quantity, Status }
import ./safety
import ./schedule { Placement, Schedule }
import ./serving
import ./sharing { Supply }
import ./showing
import ./timeline { Fit }
import ./trading

// Fails with a kitchen.Problem if the kitchen isn't valid. A shortage is part of the plan.
pub fn make_plan(kitchen: Kitchen) -> Plan {
  claim succeeds == laws.is_valid(kitchen)

  // So the claims on Schedule hold of what the plan says, and of the kitchen that was given.
  claim if succeeds {
    any schedule: Schedule {
      laws.is_same_kitchen(schedule.kitchen, kitchen)
        and showing.shows(schedule, result)
        and every event in 0..kitchen.events.size { serving.had_its_turn(schedule, event) }
    }
  }

  claim if succeeds { safety.lists_are_permitted(kitchen, result) }
  claim if succeeds { safety.changes_have_tasks(kitchen, result) }
  claim if succeeds { safety.no_piece_is_out_twice(result) }
  claim if succeeds { safety.tasks_are_supervised(kitchen, result) }
  claim if succeeds { safety.nobody_works_while_away(kitchen, result) }

  kitchen.validate()
  finished = make_schedule(kitchen.with_working_hours())
  planned = Plan.of(finished)
  proof safety.shown_lists_are_permitted(kitchen, finished, planned)
  proof safety.shown_changes_have_tasks(kitchen, finished, planned)
  proof safety.shown_lists_do_not_clash(finished, planned)
  proof safety.shown_tasks_are_supervised(kitchen, finished, planned)
  proof safety.supervised_tasks_avoid_time_away(kitchen, planned)
  planned
}

internal fn make_schedule(kitchen: Kitchen) -> Schedule {
  proved require every lot in kitchen.lots { laws.has_valid_pieces(lot) }

  // So the claims on Schedule are about the rules, the equipment and the events that were given.
  claim identical(result.kitchen, kitchen)
  claim every event in 0..kitchen.events.size { serving.had_its_turn(result, event) }

  var schedule = Schedule.new(kitchen)
  turns = kitchen.serving_order()
  for turn, event in turns {
    invariant every id: NeedId, is_rented: Bool {
      schedule.given(id, is_rented) == 0 or turns[..turn].has(id.event)
    }

    invariant every earlier in 0..turn { serving.had_its_turn(schedule, turns[earlier]) }

    spec before = schedule
    serve(edit schedule, event)
    prove every earlier in 0..turn { serving.had_its_turn(schedule, turns[earlier]) } by {
      serving.later_events_change_nothing(before, schedule, turns[earlier], event)
    }
  }

  schedule
}

fn serve(edit schedule: Schedule, event: Size) {
  proved require event < schedule.kitchen.events.size

  // Only events that are ahead of this one have been given anything, and it takes nothing from
  // them.
  proved require every id: NeedId, is_rented: Bool {
    schedule.given(id, is_rented) == 0 or laws.is_ahead(schedule.kitchen, id.event, event)
  }

  claim schedule.differs_only_for(event, old schedule)
  claim serving.had_its_turn(schedule, event)

  orders = orders_of(schedule.kitchen, event)
  book_owned(edit schedule, event, orders)
  spec before_renting = schedule
  for order in orders {
    invariant schedule.differs_only_for(event, before_renting)

    _ = book_ready(edit schedule, order, may_rent: true)
  }

  prove serving.was_at_turn(schedule, event, before_renting)
}

// Books our own pieces for an event: first as they are, and then by converting them.
fn book_owned(edit schedule: Schedule, event: Size, orders: [Order]) {
  proved require every order in orders { order.event == event }
  claim schedule.differs_only_for(event, old schedule), schedule.has_rentals_of(old schedule)
  claim every order in orders {
    every need in order.needs { schedule.has_done_all_for(NeedId { event, need }) }
  }

  var unrentable = List<Goal>(), rentable = List<Goal>()
  for at, order in orders {
    invariant schedule.differs_only_for(event, old schedule), schedule.has_rentals_of(old schedule)
    invariant every goal in unrentable + rentable { goal.need.event == event }
    invariant every done in orders[..at] {
      every need in done.needs {
        (unrentable + rentable).has(Goal { need: NeedId { event, need }, leaving: 0 })
      }
    }

    trading.trade_for(edit schedule, order)
    on_offer = book_ready(edit schedule, order, may_rent: false)
    for index in 0..order.needs.size {
      unrentable.push(Goal { need: order.id(index), leaving: on_offer[index] })
      if on_offer[index] > 0 { rentable.push(Goal { need: order.id(index), leaving: 0 }) }
    }
  }

  // Every kind draws on the same supervisors. So conversions go first to all that no rental could
  // make up, and only then to saving rentals.
  convert_for(edit schedule, event, unrentable + rentable)
}

// A need to convert pieces for, until no more than `leaving` are missing.
data Goal { need: NeedId, leaving: Size }

// Converts for the first goal that it can, until it can for none. It goes back to the first each
// time, since a piece whose tasks are moved can free a supervisor for one that was passed over.
fn convert_for(edit schedule: Schedule, event: Size, goals: [Goal]) {
  proved require every goal in goals { goal.need.event == event }
  claim schedule.differs_only_for(event, old schedule), schedule.has_rentals_of(old schedule)
  claim every goal in goals { goal.leaving > 0 or schedule.has_done_all_for(goal.need) }

  var at: Size = 0
  while goals.get(at) is some(goal) {
    invariant schedule.differs_only_for(event, old schedule), schedule.has_rentals_of(old schedule)
    invariant at <= goals.size
    invariant every done in goals[..at] { done.leaving > 0 or schedule.has_done_all_for(done.need) }

    at = if book_converted(edit schedule, goal.need, goal.leaving) { 0 } else { at + 1 }
  }
}

// Books pieces that need no conversion. Returns how many rentals it held back from each need.
fn book_ready(edit schedule: Schedule, order: Order, may_rent: Bool) -> List<Size> {
  claim schedule.differs_only_for(order.event, old schedule)
  claim may_rent or schedule.has_rentals_of(old schedule)

  var held_back = List<Size>.filled(order.needs.size, 0)
  supplies = order.ready_supplies(schedule)
  demands = order.demands(schedule)
  for share in sharing.share_out(schedule.kitchen.rules, order.kind, supplies, demands) {
    invariant schedule.differs_only_for(order.event, old schedule),
      schedule.keeps_lots_of(old schedule)
    invariant may_rent or schedule.has_rentals_of(old schedule)

    supply = supplies[share.supply]
    if supply.is_rented and not may_rent {
      held_back[share.demand] += share.count
    } else {
      book_share(edit schedule, supply, order.id(share.demand), share.count)
    }
  }

  held_back
}

fn book_share(edit schedule: Schedule, supply: Supply, need: NeedId, count: Quantity) {
  claim schedule.differs_only_for(need.event, old schedule), schedule.keeps_lots_of(old schedule)
  claim if (old schedule).are_ours(supply.groups) { schedule.has_rentals_of(old schedule) }

  left_for_others = schedule.missing(need) - count
  for group in supply.groups {
    invariant schedule.keeps_lots_of(old schedule)
    invariant if (old schedule).are_ours(supply.groups) { schedule.has_rentals_of(old schedule) }
    invariant schedule.differs_only_for(need.event, old schedule)

    wanted = Quantity.of(schedule.missing(need) - left_for_others) else return
    placement = placing.as_is(schedule, group, need, wanted) else continue
    schedule.book(placement)
  }
}

// Converts the pieces that add the fewest procedures, until no more than `leaving` are missing. It
// stops early if that frees time that another piece may have a better use for. Returns whether it
// booked any.
fn book_converted(edit schedule: Schedule, need: NeedId, leaving: Size) -> Bool {
  claim schedule.differs_only_for(need.event, old schedule), schedule.has_rentals_of(old schedule)
  claim if not result { identical(schedule, old schedule) }
  claim if not result and leaving == 0 { schedule.has_done_all_for(need) }

  total = Quantity.of(schedule.missing(need) - leaving) else return false
  first = cheapest_conversion(schedule, need, total) else return false
  fewest = schedule.procedures_added(first)
  var has_freed_time = schedule.frees_time(first)
  schedule.book(first)

  // Until time is freed, nothing can become cheaper than that one was.
  for group in schedule.groups_of(schedule.kitchen.need(need).kind) {
    invariant schedule.has_rentals_of(old schedule)
    invariant schedule.differs_only_for(need.event, old schedule)

    for status in Status.all {
      invariant schedule.has_rentals_of(old schedule)
      invariant schedule.differs_only_for(need.event, old schedule)

      loop {
        invariant schedule.has_rentals_of(old schedule)
        invariant schedule.differs_only_for(need.event, old schedule)

        if has_freed_time { return true }
        wanted = Quantity.of(schedule.missing(need) - leaving) else return true
        batch = placing.converted(schedule, group, need, status, wanted) else break
        if schedule.procedures_added(batch) > fewest { break }
        has_freed_time = schedule.frees_time(batch)
        schedule.book(batch)
      }
    }
  }

  true
}

// Of the conversions that could serve a need, the first that adds the fewest procedures.
fn cheapest_conversion(schedule: Schedule, need: NeedId, wanted: Quantity) -> Placement? {
  claim if result is none { schedule.has_no_spare_for(need) }
  claim if result is some(batch) { is_conversion_for(schedule, batch, need) }

  var best: Placement? = none
  var fewest = Int.max_value()
  var direct = placing.DirectLegs.new()
  Need { kind, food, .. } = schedule.kitchen.need(need)
  statuses = Status.all.filter(status => schedule.kitchen.rules.permits(kind, status, food))
  groups = schedule.groups_of(kind)
  for at, group in groups {
    invariant if best is none {
      every tried in groups[..at] {
        every fit: Fit { not schedule.could_spare(tried, need, fit) }
      }
    }

    for status in statuses {
      // Looking for a supervisor is slow, so it's skipped for a piece that couldn't do better.
      if best is not none
          and not placing.might_add_fewer(schedule, group, need, status, fewest, edit direct) {
        continue
      }

      batch = placing.converted(schedule, group, need, status, wanted) else continue
      if best is none or schedule.procedures_added(batch) < fewest {
        fewest = schedule.procedures_added(batch)
        best = batch
      }
    }
  }

  best
}

spec fn is_conversion_for(schedule: Schedule, batch: Placement, need: NeedId) -> Bool {
  schedule.allows(batch) and batch.need == need and schedule.are_ours([batch.group])
}
