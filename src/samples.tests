// Short ways to build the library's Kitchen in a test, with times in hours from the plan's start.
// For a file that the command reads, see inputs.tests.
import time
import ./kitchen { Difference, Event, Kitchen, Lot, Need, Supervisor }
import ./pieces { Pieces }
import ./rules { Food, PermittedUse, Procedure, Quantity, Rules, Status }
import ./span { Span }

pub fn hour(count: Int) -> Moment { Moment.epoch() + 1h * count }

pub fn hours(start: Int, end: Int) -> Span { Span { start: hour(start), end: hour(end) } }

pub fn at(text: Str) -> Moment { time.parse(text) else panic("that's a timestamp") }

pub fn owned(name: Str, status: Status, quantity: Quantity = 1) -> Lot {
  Lot { name, kind: "oven", status, quantity, source: :owned(hour(0)) }
}

pub fn rented(name: Str, status: Status, quantity: Quantity = 1) -> Lot {
  Lot { name, kind: "oven", status, quantity, source: :rented(hours(0, 1000)) }
}

// An entry for some of a lot's pieces, which says nothing about them yet.
pub fn numbered(first: Quantity, last: Quantity) -> Difference {
  Difference { numbers: Pieces { first, last } }
}

pub fn ovens(food: Food, quantity: Quantity = 1) -> Need { Need { kind: "oven", food, quantity } }

pub fn event(name: Str, priority: Int, span: Span, needs: [Need]) -> Event {
  Event { name, priority, span, needs }
}

pub fn permit(status: Status, foods: [Food]) -> PermittedUse {
  PermittedUse { kinds: ["oven"], status, foods }
}

// A day out of use, two hours of work, and then an hour to cool.
pub fn burn_out(from: Status, to: Status, batch: Quantity = 1) -> Procedure {
  Procedure {
    name: "to {to.name}",
    kinds: ["oven"],
    from,
    to,
    wait_before: 24h,
    work: 2h,
    wait_after: 1h,
    batch,
  }
}

// Each status serves its own food alone, and a supervisor is always there.
pub fn kitchen_with(lots: [Lot], events: [Event], procedures: [Procedure] = []) -> Kitchen {
  Kitchen {
    start: hour(0),
    rules: Rules {
      uses: [permit(:meat, [:meat]), permit(:dairy, [:dairy]), permit(:neutral, [:neutral])],
      procedures,
    },
    supervisors: [Supervisor { name: "Levi", available: [hours(0, 1000)] }],
    lots,
    events,
  }
}
