// What events would lose from one plan to the next, which starts afresh and may choose otherwise.
import ./kitchen { Kitchen }
import ./plan { Plan }
import ./rules { Food }

// The quantity covers all of the event's needs for the kind and food, so it may exceed a Quantity.
pub data Loss { event: Text, kind: Text, food: Food, quantity: Int }

// How many more pieces the next kitchen's events lack in its plan than they did in the first. The
// losses are in serving order, and then as each event first lists them.
pub fn between(first: Plan, again: Plan, next: Kitchen) -> List<Loss> {
  var extra = Map<(Text, Text, Food), Int>()
  for event in next.serving_order().map(index => next.events[index]) {
    for need in event.needs { extra[(event.name, need.kind, need.food)] = 0 }
  }

  for short in again.shortages {
    extra.get_or_insert((short.event, short.kind, short.food), 0) += short.quantity
  }

  for short in first.shortages {
    extra.get_or_insert((short.event, short.kind, short.food), 0) -= short.quantity
  }

  extra.filter_map(((event, kind, food), quantity) => {
    if quantity > 0 { Loss { event, kind, food, quantity } } else { none }
  })
}
