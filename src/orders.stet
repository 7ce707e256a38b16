// An event is served one kind of equipment at a time, since its needs for a kind share the pieces.
import ./kitchen { Kitchen, NeedId }
import ./placing
import ./rules { Status }
import ./schedule { Schedule }
import ./sharing { Demand, Supply }

// All that one event needs of one kind of equipment. The needs are named by position.
pub data Order { event: Size, kind: Text, needs: List<Size> }

pub fn Order.id(self, index: Size) -> NeedId { NeedId { event: @event, need: @needs[index] } }

pub fn orders_of(kitchen: Kitchen, event: Size) -> List<Order> {
  claim every order in result { order.event == event }
  claim every need in 0..kitchen.events[event].needs.size {
    any order in result { order.needs.has(need) }
  }

  var by_kind = Map<Text, List<Size>>()
  for position, need in kitchen.events[event].needs {
    by_kind.get_or_insert(need.kind, []).push(position)
  }

  by_kind.map((kind, needs) => Order { event, kind, needs })
}

pub fn Order.demands(self, schedule: Schedule) -> List<Demand> {
  List.filled_by(@needs.size, index => {
    id = @id(index)
    Demand { food: schedule.kitchen.need(id).food, missing: schedule.missing(id) }
  })
}

// The pieces, ours or rented, that could go out for the order's event with no conversion.
pub fn Order.ready_supplies(self, schedule: Schedule) -> List<Supply> {
  claim every supply in result { supply.is_rented or schedule.are_ours(supply.groups) }

  span = schedule.kitchen.events[@event].span
  var ready = Map<(Size, Status), List<Size>>()
  for group in schedule.groups_of(@kind) {
    invariant every key, groups in ready {
      every index in groups {
        index < schedule.groups.size and schedule.groups[index].lot == key.0
      }
    }

    fit = placing.ready_fit(schedule, group, span) else continue
    ready.get_or_insert((schedule.groups[group].lot, fit.status), []).push(group)
  }

  ready.map(((lot, status), groups) => Supply {
    status,
    is_rented: not schedule.kitchen.lots[lot].is_owned(),
    count: groups.sum(group => schedule.groups[group].pieces.count()),
    groups,
  })
}
