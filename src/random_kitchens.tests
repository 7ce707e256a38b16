// Small, crowded kitchens for the tests that hold every plan to a rule.
import random
import ./kitchen { Difference, Kitchen, Lot, Need, Supervisor }
import ./rules { Food, PermittedUse, Procedure, Status }
import ./samples { burn_out, event, hour, hours, kitchen_with, numbered, ovens, owned }
import ./span { Span }

pub const kinds: List<Text> = ["oven", "dishes"]

fn pick<T: Copy + Owned>(edit rng: random.Rng, choices: [T]) -> T {
  choices[rng.below(choices.size)]
}

fn some_hours(edit rng: random.Rng, longest: Size, earliest: Int = -10) -> Span {
  start = earliest + rng.below(60)
  hours(start, start + 1 + rng.below(longest))
}

// Everything happens within three days, so that events, waits and shifts get in each other's way.
pub fn random_kitchen(seed: u64) -> Kitchen {
  var rng = random.new(seed), kitchen = kitchen_with([], [])
  kitchen.rules.uses = []
  for kind in kinds {
    for status in Status.all {
      foods = Food.all.filter(food => rng.below(10) < if food.name == status.name { 9 } else { 2 })
      kitchen.rules.uses.push(PermittedUse { kinds: [kind], status, foods })
    }
  }

  kitchen.rules.no_work = List.filled_by(rng.below(3), _ => some_hours(edit rng, 12))
  kitchen.rules.procedures = List.filled_by(rng.below(14), index => Procedure {
    name: "procedure {index}",
    kinds: kinds.filter(_ => rng.below(4) > 0),
    from: pick(edit rng, Status.all),
    to: pick(edit rng, Status.all),
    wait_before: 1h * rng.below(6),
    work: 1h * (1 + rng.below(3)),
    wait_after: 1h * rng.below(3),
    batch: 1 + rng.below(4),
  })

  kitchen.supervisors = List.filled_by(rng.below(4), index => Supervisor {
    name: "supervisor {index}",
    available: List.filled_by(rng.below(5), _ => some_hours(edit rng, 25)),
  })

  kitchen.lots = List.filled_by(rng.below(7), index => Lot {
    name: "lot {index}",
    kind: pick(edit rng, kinds),
    status: pick(edit rng, Status.all),
    quantity: 1 + rng.below(6),
    source: if rng.below(4) == 0 {
      :rented(some_hours(edit rng, 60))
    } else {
      :owned(hour(rng.below(20) - 10))
    },
  })

  for index in 0..rng.below(12) {
    needs = List.filled_by(rng.below(4), _ => Need {
      kind: pick(edit rng, kinds),
      food: pick(edit rng, Food.all),
      quantity: 1 + rng.below(5),
    })

    kitchen.events.push(event("event {index}", rng.below(5), some_hours(edit rng, 12, 0), needs))
  }

  kitchen
}

// The same kitchen, but many of its pieces differ from their lots.
pub fn mixed_kitchen(seed: u64) -> Kitchen {
  var rng = random.new(~seed), kitchen = random_kitchen(seed)
  for edit lot in kitchen.lots {
    var first = 1 + rng.below(2)
    while first <= lot.quantity {
      last = min(first + rng.below(3), lot.quantity)
      is_owned = lot.source is :owned(_)
      lot.pieces.push(Difference {
        ..numbered(first, last),
        status: if is_owned and rng.below(2) == 0 { pick(edit rng, Status.all) } else { none },
        idle_since: if is_owned and rng.below(2) == 0 { hour(rng.below(40) - 20) } else { none },
        ready_at: if rng.below(2) == 0 { hour(rng.below(50) - 5) } else { none },
      })

      first = last + 1 + rng.below(2)
    }

    rng.shuffle(edit lot.pieces)
  }

  kitchen
}

// Ovens of every status, a procedure between every two, and a supervisor with time for only a few.
// So the way to convert a lot's first piece often isn't open to the next.
pub fn understaffed_kitchen(seed: u64) -> Kitchen {
  var rng = random.new(seed), kitchen = kitchen_with([], [])
  for from in Status.all {
    kitchen.lots.push(owned(from.name, from, 1 + rng.below(4)))
    for to in Status.all.filter(to => to != from) {
      kitchen.rules.procedures.push(Procedure {
        ..burn_out(from, to, batch: 1 + rng.below(2)),
        name: "{from.name} to {to.name}",
        wait_before: 1h * rng.below(6),
        work: 1h * pick(edit rng, [1, 1, 3, 4]),
      })
    }
  }

  kitchen.supervisors[0].available = List.filled_by(1 + rng.below(5), _ => some_hours(edit rng, 8))
  for index in 0..4 {
    need = ovens(pick(edit rng, Food.all), 1 + rng.below(9))
    kitchen.events.push(event("event {index}", index, some_hours(edit rng, 12, 0), [need]))
  }

  kitchen
}

// The same as a random kitchen, but its supervisors have weekly hours and time away.
pub fn rostered_kitchen(seed: u64) -> Kitchen {
  var rng = random.new(~seed), kitchen = random_kitchen(seed)
  for edit supervisor in kitchen.supervisors {
    supervisor.weekly = List.filled_by(rng.below(4), _ => some_hours(edit rng, 25))
    supervisor.away = List.filled_by(rng.below(4), _ => some_hours(edit rng, 8))
  }

  kitchen
}

// Ovens that come back at many different times, and small events that keep some being converted. So
// a task or a booking is often on an oven that's back early, though a later one would do.
pub fn staggered_kitchen(seed: u64) -> Kitchen {
  var rng = random.new(seed), kitchen = kitchen_with([], [])
  for from in Status.all {
    for to in Status.all.filter(to => to != from and rng.below(4) > 0) {
      kitchen.rules.procedures.push(Procedure {
        ..burn_out(from, to, batch: 1 + rng.below(3)),
        name: "{from.name} to {to.name}",
        wait_before: 1h * pick(edit rng, [0, 0, 3, 12]),
      })
    }
  }

  for index in 0..2 + rng.below(5) {
    quantity = pick(edit rng, [1, 1, 2, 3])
    late = Difference { ..numbered(1, quantity), ready_at: hour(rng.below(40)) }
    kitchen.lots.push(Lot {
      ..owned("lot {index}", pick<Status>(edit rng, [:meat, :meat, :meat, :dairy]), quantity),
      source: :owned(hour(rng.below(15 + 5 * index) - 10)),
      pieces: if rng.below(4) == 0 { [late] } else { [] },
    })
  }

  kitchen.supervisors[0].available = List.filled_by(2 + rng.below(5), _ => some_hours(edit rng, 12))
  for index in 0..2 + rng.below(7) {
    need = ovens(pick<Food>(edit rng, [:meat, :dairy]), 1 + rng.below(2))
    kitchen.events.push(event("event {index}", index, some_hours(edit rng, 8, 5), [need]))
  }

  kitchen
}

pub type Sample = plain | mixed | understaffed | rostered | staggered

pub fn Sample.kitchen(self, seed: u64) -> Kitchen {
  match self {
    :plain => random_kitchen(seed)
    :mixed => mixed_kitchen(seed)
    :understaffed => understaffed_kitchen(seed)
    :rostered => rostered_kitchen(seed)
    :staggered => staggered_kitchen(seed)
  }
}
