// The library's entry point, which decides who gets what.
import ./kitchen { Kitchen, NeedId }
import ./placing
import ./plan { Plan }
import ./reshuffling
import ./rules { Quantity, Status }
import ./schedule { Schedule }
import ./sharing { Demand, Supply }
import ./span { Span }

// Fails with a kitchen.Problem if the kitchen isn't valid. A shortage is part of the plan.
pub fn make_plan(kitchen: Kitchen) -> Plan {
  kitchen.validate()
  Plan.of(make_schedule(kitchen.with_shifts_joined()))
}

fn make_schedule(kitchen: Kitchen) -> Schedule {
  // So the claims on Schedule are about the rules, the equipment and the events that were given.
  claim identical(result.kitchen, kitchen)

  var schedule = Schedule.new(kitchen)
  for event in kitchen.serving_order() { serve(edit schedule, event) }
  schedule
}

// All that one event needs of one kind of equipment.
type Order { kind: Text, span: Span, demands: List<Demand> = [], rentable: List<Int> = [] }

fn Order.missing(self) -> Int { @demands.sum(demand => demand.missing) }

fn orders_of(kitchen: Kitchen, event: Size) -> List<Order> {
  span = kitchen.events[event].span
  var orders = Map<Text, Order>()
  for position, need in kitchen.events[event].needs {
    id = NeedId { event, need: position }
    edit order = orders.get_or_insert(need.kind, Order { kind: need.kind, span })
    order.demands.push(Demand { need: id, food: need.food, missing: need.quantity })
  }

  orders.values()
}

fn serve(edit schedule: Schedule, event: Size) {
  var orders = orders_of(schedule.kitchen, event)
  for edit order in orders {
    // Reshuffling scatters the piece numbers on other events' lists, so it waits until it's needed.
    if not owns_enough(schedule, order) {
      reshuffling.make_room(edit schedule, order.kind, order.span)
    }

    order.rentable = book_ready(edit schedule, edit order, may_rent: false)
  }

  // A piece whose tasks are moved can free a supervisor for one that was passed over, even one of
  // another kind. So nothing is rented until a whole round converts nothing.
  loop {
    missing_before = orders.sum(order => order.missing())
    for edit order in orders { convert_for(edit schedule, edit order) }
    if orders.sum(order => order.missing()) == missing_before { break }
  }

  for edit order in orders { _ = book_ready(edit schedule, edit order, may_rent: true) }
}

// Conversions go first to what no rental could make up, and then to saving rentals.
fn convert_for(edit schedule: Schedule, edit order: Order) {
  for index, edit demand in order.demands {
    book_converted(edit schedule, order.kind, edit demand, leaving: order.rentable[index])
  }

  for index, edit demand in order.demands {
    if order.rentable[index] > 0 {
      book_converted(edit schedule, order.kind, edit demand, leaving: 0)
    }
  }
}

fn owns_enough(schedule: Schedule, order: Order) -> Bool {
  owned = ready_supplies(schedule, order).filter(supply => not supply.is_rented)
  shares = sharing.share_out(schedule.kitchen.rules, order.kind, owned, order.demands)
  shares.sum(share => share.count) == order.missing()
}

// Books pieces that need no conversion. Returns how many rentals it held back from each demand.
fn book_ready(edit schedule: Schedule, edit order: Order, may_rent: Bool) -> List<Int> {
  var held_back = List.filled(order.demands.size, 0)
  supplies = ready_supplies(schedule, order)
  for share in sharing.share_out(schedule.kitchen.rules, order.kind, supplies, order.demands) {
    supply = supplies[share.supply]
    if supply.is_rented and not may_rent {
      held_back[share.demand] += share.count
    } else {
      book_share(edit schedule, supply, edit order.demands[share.demand], share.count)
    }
  }

  held_back
}

fn ready_supplies(schedule: Schedule, order: Order) -> List<Supply> {
  var ready = Map<(Size, Status), List<Size>>()
  for group in schedule.groups_of(order.kind) {
    fit = placing.ready_fit(schedule, group, order.span) else continue
    ready.get_or_insert((schedule.groups[group].lot, fit.status), []).push(group)
  }

  ready.map(((lot, status), groups) => Supply {
    status,
    is_rented: not schedule.kitchen.lots[lot].is_owned(),
    count: groups.sum(group => schedule.groups[group].pieces.count()),
    groups,
  })
}

fn book_share(edit schedule: Schedule, supply: Supply, edit demand: Demand, count: Quantity) {
  left_for_others = demand.missing - count
  for group in supply.groups {
    wanted = Quantity.of(demand.missing - left_for_others) else return
    placement = placing.as_is(schedule, group, demand.need, wanted) else continue
    schedule.book(placement)
    demand.missing -= placement.count
  }
}

// A status that a group could be given, and how many more procedures its pieces would go through.
data Conversion { group: Size, status: Status, added_procedures: Int }

// Converts pieces until no more than `leaving` are missing, or no more can be converted.
fn book_converted(edit schedule: Schedule, kind: Text, edit demand: Demand, leaving: Int) {
  total = Quantity.of(demand.missing - leaving) else return
  for conversion in conversions(schedule, kind, demand.need, total) {
    loop {
      wanted = Quantity.of(demand.missing - leaving) else return
      batch = placing.converted(schedule, conversion.group, demand.need, conversion.status, wanted)
        else break
      schedule.book(batch)
      demand.missing -= batch.count
    }
  }
}

// The conversions that could serve a need, with the least work first.
fn conversions(schedule: Schedule, kind: Text, need: NeedId, wanted: Quantity) -> List<Conversion> {
  var found = List<Conversion>()
  for group in schedule.groups_of(kind) {
    for status in Status.all {
      fit = (placing.converted(schedule, group, need, status, wanted) else continue).fit
      planned = schedule.groups[group].route_to(fit.position)
      added_procedures = fit.route_in.size + fit.route_out.size - planned.size
      found.push(Conversion { group, status, added_procedures })
    }
  }

  found.sorted_by(conversion => conversion.added_procedures)
}
