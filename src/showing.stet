// What it means for a plan to show a schedule. None of this is built into the program.
import ./kitchen { Event, Need, NeedId }
import ./laws
import ./plan { EquipmentList, Item, Selection, Shortage }
import ./rules { Food, Status }
import ./schedule { Schedule }
import ./timeline { Group }

pub spec fn names_lot(schedule: Schedule, selection: Selection, index: Int) -> Bool {
  lot = schedule.kitchen.lots.get(index) else return false
  selection.lot == lot.name and selection.kind == lot.kind and not selection.numbers.is_empty()
}

pub spec fn goes_to(group: Group, id: NeedId, status: Status) -> Bool {
  any booking in group.bookings { booking.need == id and booking.status == status }
}

// The item is all of the pieces of one lot that serve a need in one status, and no others.
pub spec fn is_item(schedule: Schedule, id: NeedId, lot: Size, item: Item) -> Bool {
  event = schedule.kitchen.events.get(id.event) else return false
  need = event.needs.get(id.need) else return false
  names_lot(schedule, item.selection, lot)
    and item.is_rented == laws.is_rental(schedule.kitchen, lot)
    and item.selection.kind == need.kind
    and item.food == need.food
    and every number: Int {
      laws.has_number(item.selection.numbers, number) == any group in schedule.groups {
        laws.is_in(group, lot, number) and goes_to(group, id, item.status)
      }
    }
}

pub spec fn has_item(
  schedule: Schedule,
  items: [Item],
  id: NeedId,
  lot: Size,
  status: Status,
) -> Bool {
  any item in items { item.status == status and is_item(schedule, id, lot, item) }
}

// Every item on the list is booked for the event, and every booking for the event is on the list.
pub spec fn is_list(schedule: Schedule, index: Size, list: EquipmentList) -> Bool {
  event = schedule.kitchen.events.get(index) else return false
  list.event == event.name
    and list.span == event.span
    and every item in list.items {
      any id: NeedId, lot: Size { id.event == index and is_item(schedule, id, lot, item) }
    }
    and every group in schedule.groups {
      every id: NeedId, status: Status {
        if id.event == index and goes_to(group, id, status) {
          has_item(schedule, list.items, id, group.lot, status)
        }
      }
    }
}

pub spec fn wanted(needs: [Need], kind: Text, food: Food) -> Int {
  needs.sum(need => if need.kind == kind and need.food == food { need.quantity } else { 0 })
}

pub spec fn listed(items: [Item], kind: Text, food: Food) -> Int {
  items.sum(item => if item.selection.kind == kind and item.food == food {
    laws.total_of(item.selection.numbers)
  } else {
    0
  })
}

pub spec fn short(shortages: [Shortage], event: Text, kind: Text, food: Food) -> Int {
  shortages.sum(
    shortage => if shortage.event == event and shortage.kind == kind and shortage.food == food {
      shortage.quantity
    } else {
      0
    }
  )
}

// What an event gets and what it's said to lack add up to just what it asked for.
pub spec fn accounts_for(event: Event, items: [Item], shortages: [Shortage]) -> Bool {
  every kind: Text, food: Food {
    listed(items, kind, food) + short(shortages, event.name, kind, food)
      == wanted(event.needs, kind, food)
  }
}
