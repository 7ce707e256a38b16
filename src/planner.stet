// The library's entry point, which decides who gets what.
import ./kitchen { Kitchen, NeedId }
import ./placing
import ./plan { Plan }
import ./rules { Quantity, Status }
import ./schedule { Schedule }
import ./sharing { Demand, Supply }
import ./span { Span }

// Fails with a kitchen.Problem if the kitchen isn't valid. A shortage is part of the plan.
pub fn make_plan(kitchen: Kitchen) -> Plan {
  kitchen.validate()
  var schedule = Schedule.new(kitchen)
  for event in kitchen.serving_order() {
    for order in take orders_of(kitchen, event) { serve(edit schedule, order) }
  }

  Plan.of(schedule)
}

// All that one event needs of one kind of equipment.
type Order { kind: Text, span: Span, demands: List<Demand> = [] }

fn orders_of(kitchen: Kitchen, event: Size) -> List<Order> {
  span = kitchen.events[event].span
  var orders = Map<Text, Order>()
  for position, need in kitchen.events[event].needs {
    id = NeedId { event, need: position }
    edit order = orders.get_or_insert(need.kind, Order { kind: need.kind, span })
    order.demands.push(Demand { need: id, food: need.food, missing: need.quantity })
  }

  orders.values()
}

fn serve(edit schedule: Schedule, take order: Order) {
  supplies = ready_supplies(schedule, order)
  for share in sharing.share_out(schedule.kitchen.rules, order.kind, supplies, order.demands) {
    book_share(edit schedule, supplies[share.supply], edit order.demands[share.demand], share.count)
  }
}

fn ready_supplies(schedule: Schedule, order: Order) -> List<Supply> {
  var ready = Map<(Size, Status), List<Size>>()
  for group in schedule.groups_of(order.kind) {
    status = placing.ready_status(schedule, group, order.span) else continue
    ready.get_or_insert((schedule.groups[group].lot, status), []).push(group)
  }

  ready.map(((lot, status), groups) => Supply {
    status,
    is_rented: not schedule.kitchen.lots[lot].is_owned(),
    count: groups.sum(group => schedule.groups[group].pieces.count()),
    groups,
  })
}

fn book_share(edit schedule: Schedule, supply: Supply, edit demand: Demand, count: Quantity) {
  left_for_others = demand.missing - count
  for group in supply.groups {
    wanted = Quantity.of(demand.missing - left_for_others) else return
    placement = placing.as_is(schedule, group, demand.need, wanted) else continue
    schedule.book(placement)
    demand.missing -= placement.count
  }
}
