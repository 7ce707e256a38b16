// Reads each event's equipment list and shortages off a finished schedule.
import ./kitchen { NeedId }
import ./laws
import ./pieces { Pieces }
import ./plan { EquipmentList, Item, Selection, Shortage }
import ./rules { Food, Quantity, Status }
import ./schedule { Schedule }
import ./showing
import ./timeline { Group }

// A group's trip to an event.
pub data Outing { lot: Size, status: Status, pieces: Pieces }

// The outings are all of the trips that the groups make for a need, and no others.
pub spec fn are_outings(groups: [Group], id: NeedId, outings: [Outing]) -> Bool {
  outings.sum(outing => laws.size_of(outing.pieces))
      == groups.sum(group => laws.size_of(group.pieces) * laws.trips(group.bookings, id))
    and every outing in outings {
      any group in groups {
        group.lot == outing.lot
          and group.pieces == outing.pieces
          and showing.goes_to(group, id, outing.status)
      }
    }
    and every group in groups {
      every status: Status {
        if showing.goes_to(group, id, status) {
          outings.has(Outing { lot: group.lot, status, pieces: group.pieces })
        }
      }
    }
}

pub fn outings_of(schedule: Schedule) -> Map<NeedId, List<Outing>> {
  claim every id: NeedId { are_outings(schedule.groups, id, result.get(id) else []) }

  var outings = Map<NeedId, List<Outing>>()
  groups = schedule.groups.sorted_by(group => group.lot)
  for at, group in groups {
    invariant every id: NeedId { are_outings(groups[..at], id, outings.get(id) else []) }

    add_outings(edit outings, group)
  }

  outings
}

fn add_outings(edit outings: Map<NeedId, List<Outing>>, group: Group) {
  claim every id: NeedId {
    (outings.get(id) else []).sum(outing => laws.size_of(outing.pieces))
      == ((old outings).get(id) else []).sum(outing => laws.size_of(outing.pieces))
        + laws.size_of(group.pieces) * laws.trips(group.bookings, id)
  }

  claim every id: NeedId, outing: Outing {
    (outings.get(id) else []).has(outing)
      == (((old outings).get(id) else []).has(outing)
        or (group.lot == outing.lot
          and group.pieces == outing.pieces
          and showing.goes_to(group, id, outing.status)))
  }

  for at, booking in group.bookings {
    invariant every id: NeedId {
      (outings.get(id) else []).sum(outing => laws.size_of(outing.pieces))
        == ((old outings).get(id) else []).sum(outing => laws.size_of(outing.pieces))
          + laws.size_of(group.pieces) * laws.trips(group.bookings[..at], id)
    }

    invariant every id: NeedId, other: Outing {
      (outings.get(id) else []).has(other)
        == (((old outings).get(id) else []).has(other)
          or (group.lot == other.lot and group.pieces == other.pieces and any done in 0..at {
            group.bookings[done].need == id and group.bookings[done].status == other.status
          }))
    }

    outing = Outing { lot: group.lot, status: booking.status, pieces: group.pieces }
    outings.get_or_insert(booking.need, []).push(outing)
  }
}

// An event's list, and what it lacks.
pub fn outcome_of(
  schedule: Schedule,
  outings: Map<NeedId, List<Outing>>,
  index: Size,
) -> (EquipmentList, List<Shortage>) {
  proved require every id: NeedId { are_outings(schedule.groups, id, outings.get(id) else []) }
  claim showing.is_list(schedule, index, result.0)
  claim showing.accounts_for(schedule.kitchen.events[index], result.0.items, result.1)
  claim every shortage in result.1 { shortage.event == result.0.event }

  event = schedule.kitchen.events[index]
  var items = List<Item>(), shortages = List<Shortage>()
  for position, need in event.needs {
    invariant every kind: Text, food: Food {
      showing.listed(items, kind, food) + showing.short(shortages, event.name, kind, food)
        == showing.wanted(event.needs[..position], kind, food)
    }

    invariant every item in items {
      any id: NeedId, lot: Size {
        id.event == index and showing.is_item(schedule, id, lot, item)
      }
    }

    invariant every group in schedule.groups {
      every id: NeedId, status: Status {
        if id.event == index and id.need < position and showing.goes_to(group, id, status) {
          showing.has_item(schedule, items, id, group.lot, status)
        }
      }
    }

    id = NeedId { event: index, need: position }
    items.append(items_of(schedule, id, outings.get(id) else []))
    if Quantity.of(schedule.missing(id)) is some(quantity) {
      shortages.push(Shortage { event: event.name, kind: need.kind, food: need.food, quantity })
    }
  }

  (EquipmentList { event: event.name, span: event.span, items }, shortages)
}

fn items_of(schedule: Schedule, id: NeedId, outings: [Outing]) -> List<Item> {
  proved require are_outings(schedule.groups, id, outings)
  claim every item in result {
    any lot: Size { showing.is_item(schedule, id, lot, item) }
  }

  claim every group in schedule.groups {
    every status: Status {
      if showing.goes_to(group, id, status) {
        showing.has_item(schedule, result, id, group.lot, status)
      }
    }
  }

  claim result.sum(item => laws.total_of(item.selection.numbers))
    == schedule.given(id, is_rented: false) + schedule.given(id, is_rented: true)

  alike = outings.group_by(outing => (outing.lot, outing.status))
  proof sum_by_groups(
    outings,
    outing => (outing.lot, outing.status),
    alike,
    outing => laws.size_of(outing.pieces),
  )
  entries = alike.entry_list()
  var items = List<Item>()
  for at, entry in entries {
    invariant items.size == at
    invariant items.sum(item => laws.total_of(item.selection.numbers))
      == entries[..at].sum(done => done.value.sum(outing => laws.size_of(outing.pieces)))
    invariant every done in 0..at {
      items[done].status == entries[done].key.1
        and showing.is_item(schedule, id, entries[done].key.0, items[done])
    }

    (lot, status) = entry.key
    ranges = entry.value.map(outing => outing.pieces)
    prove identical(entry.value, outings.filter(outing => (outing.lot, outing.status) == entry.key))
    prove every range: Pieces {
      ranges.has(range) == outings.has(Outing { lot, status, pieces: range })
    }

    prove every range: Pieces {
      ranges.has(range) == any group in schedule.groups {
        group.lot == lot and group.pieces == range and showing.goes_to(group, id, status)
      }
    }

    prove laws.total_of(ranges) == entry.value.sum(outing => laws.size_of(outing.pieces))
    items.push(item_of(schedule, id, lot, status, ranges))
  }

  prove every outing in outings {
    any entry in entries { entry.key == (outing.lot, outing.status) }
  }

  prove every outing in outings {
    showing.has_item(schedule, items, id, outing.lot, outing.status)
  }

  prove schedule.groups.sum(group => laws.size_of(group.pieces) * laws.trips(group.bookings, id))
    == schedule.given(id, is_rented: false) + schedule.given(id, is_rented: true)
  items
}

fn item_of(schedule: Schedule, id: NeedId, index: Size, status: Status, ranges: [Pieces]) -> Item {
  proved require not ranges.is_empty()
  proved require every range: Pieces {
    ranges.has(range) == any group in schedule.groups {
      group.lot == index and group.pieces == range and showing.goes_to(group, id, status)
    }
  }

  claim result.status == status and showing.is_item(schedule, id, index, result)
  claim laws.total_of(result.selection.numbers) == laws.total_of(ranges)

  lot = schedule.kitchen.lots[index]
  prove every group in schedule.groups {
    if group.lot == index and showing.goes_to(group, id, status) {
      lot.kind == schedule.kitchen.need(id).kind
    }
  }

  prove every group in schedule.groups {
    if group.lot == index and showing.goes_to(group, id, status) { ranges.has(group.pieces) }
  }

  prove every range in ranges {
    any group in schedule.groups {
      group.lot == index and group.pieces == range and showing.goes_to(group, id, status)
    }
  }

  Item {
    selection: Selection.of(lot, ranges),
    status,
    food: schedule.kitchen.need(id).food,
    is_rented: not lot.is_owned(),
  }
}
