// What the library returns. It's read off the finished schedule, and decides nothing itself.
import ./kitchen { Lot, NeedId }
import ./pieces { Pieces }
import ./roster { Session }
import ./rules { Food, Quantity, Status }
import ./schedule { Schedule }
import ./span { Span }

pub data Plan {
  lists: List<EquipmentList>,  // One for each event, in the order they were served.
  tasks: List<Task>,           // In order of time.
  shortages: List<Shortage>,
}

pub data EquipmentList { event: Text, span: Span, items: List<Item> }

// Pieces that go to an event, with the status that they have there and the food that they're for.
pub data Item { selection: Selection, status: Status, food: Food, is_rented: Bool }

// A conversion. The supervisor is present for all of its span.
pub data Task {
  procedure: Text,
  from: Status,
  to: Status,
  supervisor: Text,
  span: Span,
  selections: List<Selection>,
}

// Some of the pieces of one lot.
pub data Selection { lot: Text, kind: Text, numbers: List<Pieces> }

pub data Shortage { event: Text, kind: Text, food: Food, quantity: Quantity }

pub fn Selection.count(self) -> Int { @numbers.sum(range => range.count()) }

pub fn Plan.of(schedule: Schedule) -> Plan {
  items_by_need = booked_items(schedule)
  var lists = List<EquipmentList>(), shortages = List<Shortage>()
  for index in schedule.kitchen.serving_order() {
    event = schedule.kitchen.events[index]
    var items = List<Item>()
    for position, need in event.needs {
      booked = items_by_need.get(NeedId { event: index, need: position }) else []
      items.extend(booked)
      if Quantity.of(need.quantity - booked.sum(item => item.selection.count())) is some(quantity) {
        shortages.push(Shortage { event: event.name, kind: need.kind, food: need.food, quantity })
      }
    }

    lists.push(EquipmentList { event: event.name, span: event.span, items })
  }

  Plan { lists, tasks: tasks_of(schedule), shortages }
}

fn booked_items(schedule: Schedule) -> Map<NeedId, List<Item>> {
  var booked = Map<(NeedId, Size, Status), List<Pieces>>()
  for group in schedule.groups.sorted_by(group => group.lot) {
    for booking in group.bookings {
      booked.get_or_insert((booking.need, group.lot, booking.status), []).push(group.pieces)
    }
  }

  var items = Map<NeedId, List<Item>>()
  for (need, index, status), ranges in booked {
    lot = schedule.kitchen.lots[index]
    items.get_or_insert(need, []).push(Item {
      selection: Selection.of(lot, ranges),
      status,
      food: schedule.kitchen.need(need).food,
      is_rented: not lot.is_owned(),
    })
  }

  items
}

fn tasks_of(schedule: Schedule) -> List<Task> {
  var batches = Map<Session, Map<Size, List<Pieces>>>()
  for group in schedule.groups.sorted_by(group => group.lot) {
    for session in group.bookings.flat_map(booking => booking.route) {
      batches.get_or_insert(session, Map()).get_or_insert(group.lot, []).push(group.pieces)
    }
  }

  kitchen = schedule.kitchen
  tasks = batches.map((session, batch) => {
    procedure = kitchen.rules.procedures[session.procedure]
    Task {
      procedure: procedure.name,
      from: procedure.from,
      to: procedure.to,
      supervisor: kitchen.supervisors[session.supervisor].name,
      span: session.span,
      selections: batch.map((lot, ranges) => Selection.of(kitchen.lots[lot], ranges)),
    }
  })

  tasks.sorted_by(task => task.span.start)
}

fn Selection.of(lot: Lot, ranges: [Pieces]) -> Selection {
  Selection { lot: lot.name, kind: lot.kind, numbers: pieces.joined(ranges) }
}
