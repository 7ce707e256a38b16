// The library's entry point, which decides who gets what.
import ./kitchen { Kitchen, NeedId }
import ./laws
import ./placing
import ./plan { Plan }
import ./reshuffling
import ./rules { Quantity, Status }
import ./schedule { Schedule }
import ./sharing { Demand, Supply }

// Fails with a kitchen.Problem if the kitchen isn't valid. A shortage is part of the plan.
pub fn make_plan(kitchen: Kitchen) -> Plan {
  kitchen.validate()
  Plan.of(make_schedule(kitchen.with_shifts_joined()))
}

fn make_schedule(kitchen: Kitchen) -> Schedule {
  // So the claims on Schedule are about the rules, the equipment and the events that were given.
  claim identical(result.kitchen, kitchen)

  var schedule = Schedule.new(kitchen)
  turns = kitchen.serving_order()
  for turn, event in turns {
    invariant every id: NeedId, is_rented: Bool {
      schedule.given(id, is_rented) == 0 or turns[..turn].has(id.event)
    }

    serve(edit schedule, event)
  }

  schedule
}

// All that one event needs of one kind of equipment. The needs are named by position.
type Order { event: Size, kind: Text, needs: List<Size> }

fn Order.id(self, index: Size) -> NeedId { NeedId { event: @event, need: @needs[index] } }

fn orders_of(kitchen: Kitchen, event: Size) -> List<Order> {
  claim every order in result { order.event == event }

  var by_kind = Map<Text, List<Size>>()
  for position, need in kitchen.events[event].needs {
    by_kind.get_or_insert(need.kind, []).push(position)
  }

  by_kind.map((kind, needs) => Order { event, kind, needs })
}

fn serve(edit schedule: Schedule, event: Size) {
  // Only events that are ahead of this one have been given anything, and it takes nothing from
  // them.
  proved require every id: NeedId, is_rented: Bool {
    schedule.given(id, is_rented) == 0 or laws.is_ahead(schedule.kitchen, id.event, event)
  }

  claim schedule.differs_only_for(event, old schedule)

  orders = orders_of(schedule.kitchen, event)
  var rentable = List<List<Size>>()
  for order in orders {
    // Reshuffling scatters the piece numbers on other events' lists, so it waits until it's needed.
    if not owns_enough(schedule, order) {
      reshuffling.make_room(edit schedule, order.kind, schedule.kitchen.events[event].span)
    }

    rentable.push(book_ready(edit schedule, order, may_rent: false))
  }

  // A piece whose tasks are moved can free a supervisor for one that was passed over, even one of
  // another kind. So nothing is rented until a whole round converts nothing.
  loop {
    var has_converted = false
    for index, order in orders {
      if convert_for(edit schedule, order, rentable[index]) { has_converted = true }
    }

    if not has_converted { break }
  }

  for order in orders { _ = book_ready(edit schedule, order, may_rent: true) }
}

// Conversions go first to what no rental could make up, and then to saving rentals. Returns whether
// it booked anything.
fn convert_for(edit schedule: Schedule, order: Order, rentable: [Size]) -> Bool {
  claim schedule.differs_only_for(order.event, old schedule)

  var has_converted = false
  for index in 0..order.needs.size {
    if book_converted(edit schedule, order.id(index), leaving: rentable[index]) {
      has_converted = true
    }
  }

  for index in 0..order.needs.size {
    if rentable[index] > 0 and book_converted(edit schedule, order.id(index), leaving: 0) {
      has_converted = true
    }
  }

  has_converted
}

fn demands_of(schedule: Schedule, order: Order) -> List<Demand> {
  List.filled_by(order.needs.size, index => {
    id = order.id(index)
    Demand { food: schedule.kitchen.need(id).food, missing: schedule.missing(id) }
  })
}

fn owns_enough(schedule: Schedule, order: Order) -> Bool {
  owned = ready_supplies(schedule, order).filter(supply => not supply.is_rented)
  demands = demands_of(schedule, order)
  shares = sharing.share_out(schedule.kitchen.rules, order.kind, owned, demands)
  shares.sum(share => share.count) == demands.sum(demand => demand.missing)
}

// Books pieces that need no conversion. Returns how many rentals it held back from each need.
fn book_ready(edit schedule: Schedule, order: Order, may_rent: Bool) -> List<Size> {
  claim schedule.differs_only_for(order.event, old schedule)

  var held_back = List<Size>.filled(order.needs.size, 0)
  supplies = ready_supplies(schedule, order)
  demands = demands_of(schedule, order)
  for share in sharing.share_out(schedule.kitchen.rules, order.kind, supplies, demands) {
    supply = supplies[share.supply]
    if supply.is_rented and not may_rent {
      held_back[share.demand] += share.count
    } else {
      book_share(edit schedule, supply, order.id(share.demand), share.count)
    }
  }

  held_back
}

fn ready_supplies(schedule: Schedule, order: Order) -> List<Supply> {
  span = schedule.kitchen.events[order.event].span
  var ready = Map<(Size, Status), List<Size>>()
  for group in schedule.groups_of(order.kind) {
    fit = placing.ready_fit(schedule, group, span) else continue
    ready.get_or_insert((schedule.groups[group].lot, fit.status), []).push(group)
  }

  ready.map(((lot, status), groups) => Supply {
    status,
    is_rented: not schedule.kitchen.lots[lot].is_owned(),
    count: groups.sum(group => schedule.groups[group].pieces.count()),
    groups,
  })
}

fn book_share(edit schedule: Schedule, supply: Supply, need: NeedId, count: Quantity) {
  claim schedule.differs_only_for(need.event, old schedule)

  left_for_others = schedule.missing(need) - count
  for group in supply.groups {
    invariant schedule.differs_only_for(need.event, old schedule)

    wanted = Quantity.of(schedule.missing(need) - left_for_others) else return
    placement = placing.as_is(schedule, group, need, wanted) else continue
    schedule.book(placement)
  }
}

// A status that a group could be given, and how many more procedures its pieces would go through.
data Conversion { group: Size, status: Status, added_procedures: Int }

// Converts pieces until no more than `leaving` are missing, or no more can be converted. Returns
// whether it booked any.
fn book_converted(edit schedule: Schedule, need: NeedId, leaving: Size) -> Bool {
  claim schedule.differs_only_for(need.event, old schedule)

  total = Quantity.of(schedule.missing(need) - leaving) else return false
  var has_converted = false
  for conversion in conversions(schedule, need, total) {
    invariant schedule.differs_only_for(need.event, old schedule)

    loop {
      invariant schedule.differs_only_for(need.event, old schedule)

      wanted = Quantity.of(schedule.missing(need) - leaving) else return has_converted
      batch =
        placing.converted(schedule, conversion.group, need, conversion.status, wanted) else break
      schedule.book(batch)
      has_converted = true
    }
  }

  has_converted
}

// The conversions that could serve a need, with the least work first.
fn conversions(schedule: Schedule, need: NeedId, wanted: Quantity) -> List<Conversion> {
  var found = List<Conversion>()
  for group in schedule.groups_of(schedule.kitchen.need(need).kind) {
    for status in Status.all {
      fit = (placing.converted(schedule, group, need, status, wanted) else continue).fit
      planned = schedule.groups[group].route_to(fit.position)
      added_procedures = fit.route_in.size + fit.route_out.size - planned.size
      found.push(Conversion { group, status, added_procedures })
    }
  }

  found.sorted_by(conversion => conversion.added_procedures)
}
