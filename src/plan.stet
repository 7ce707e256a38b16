// What the library returns. It's read off the finished schedule, and decides nothing itself.
import ./kitchen { Lot }
import ./laws
import ./list_sheet
import ./pieces { Pieces }
import ./rules { Food, Quantity, Status }
import ./schedule { Schedule }
import ./showing
import ./span { Span }
import ./task_sheet

pub data Plan {
  lists: List<EquipmentList>,  // One for each event, in the order they were served.
  tasks: List<Task>,           // In order of time.
  shortages: List<Shortage>,
}

pub data EquipmentList { event: Text, span: Span, items: List<Item> }

// Pieces that go to an event, with the status that they have there and the food that they're for.
pub data Item { selection: Selection, status: Status, food: Food, is_rented: Bool }

// A conversion. The supervisor is present for all of its span.
pub data Task {
  procedure: Text,
  from: Status,
  to: Status,
  supervisor: Text,
  span: Span,
  selections: List<Selection>,
}

// Some of the pieces of one lot.
pub data Selection { lot: Text, kind: Text, numbers: List<Pieces> }

pub data Shortage { event: Text, kind: Text, food: Food, quantity: Quantity }

pub fn Selection.count(self) -> Int { @numbers.sum(range => range.count()) }

internal fn Plan.of(schedule: Schedule) -> Plan {
  proved require laws.are_distinct(schedule.kitchen.events.map(event => event.name))
  claim showing.shows(schedule, result)

  outings = list_sheet.outings_of(schedule)
  turns = schedule.kitchen.serving_order()
  var lists = List<EquipmentList>(), shortages = List<Shortage>()
  for turn, event in turns {
    invariant lists.size == turn
    invariant every shortage in shortages {
      any done in 0..turn { schedule.kitchen.events[turns[done]].name == shortage.event }
    }

    invariant every done in 0..turn { showing.is_list(schedule, turns[done], lists[done]) }
    invariant every done in 0..turn {
      showing.accounts_for(schedule.kitchen.events[turns[done]], lists[done].items, shortages)
    }

    (list, lacking) = list_sheet.outcome_of(schedule, outings, event)
    prove every done in 0..turn { schedule.kitchen.events[turns[done]].name != list.event }
    prove every kind: Text, food: Food { showing.short(shortages, list.event, kind, food) == 0 }
    prove every name: Text, kind: Text, food: Food {
      name == list.event or showing.short(lacking, name, kind, food) == 0
    }

    lists.push(list)
    shortages.append(lacking)
  }

  Plan { lists, tasks: task_sheet.tasks_of(schedule), shortages }
}

internal fn Selection.of(lot: Lot, ranges: [Pieces]) -> Selection {
  Selection { lot: lot.name, kind: lot.kind, numbers: pieces.joined(ranges) }
}
