// Everything that a plan is made from: the rules, the supervisors, the equipment and the events.
import ./laws
import ./naming
import ./pieces { Pieces }
import ./rules { Food, Quantity, Rules, Status }
import ./span { Span, without }

pub data Kitchen {
  start: Moment,  // Nothing is planned before this.
  rules: Rules,
  supervisors: List<Supervisor> = [],
  lots: List<Lot>,
  events: List<Event>,
}

pub data Supervisor {
  name: Text,
  available: List<Span> = [],
  weekly: List<Span> = [],  // These add to `available`, and are carried forward unchanged.
  away: List<Span> = [],    // They can't work then, whatever their other hours say.
}

// Like pieces, numbered from 1. Any piece of a kind can stand in for any other.
pub data Lot {
  name: Text,
  kind: Text,
  status: Status,
  quantity: Quantity,
  source: Source,
  pieces: List<Difference> = [],  // In any order. No piece can be in two.
}

// How some pieces differ from their lot. What's left out is as for the lot, and rented pieces can
// only have a `ready_at`.
pub data Difference {
  numbers: Pieces,
  status: Status? = none,
  idle_since: Moment? = none,
  ready_at: Moment? = none,  // Until then, they can't go out or be worked on.
}

pub type Source =
  | owned(idle_since: Moment)  // when its last use outside this plan ended, or will end
  | rented(offered: Span)      // when it can be had

pub data Event {
  name: Text,
  priority: Int,  // The lowest number is served first.
  span: Span,     // From when its equipment leaves until it's back and clean.
  needs: List<Need>,
}

pub data Need { kind: Text, food: Food, quantity: Quantity }

// The position of an event in its kitchen, and of a need in that event.
pub data NeedId { event: Size, need: Size }

pub type Problem =
  | blank_name(of: Text)  // such as "a lot"
  | repeated_name(Text)
  | event_before_start(Text)
  | no_such_piece(lot: Text)
  | repeated_piece(lot: Text)
  | rental_differs(lot: Text)
  | as_of_before_start

pub Problem is Shown {
  fn text(self) -> Text {
    match self {
      :blank_name(of) => "{of} has a name that shows nothing"
      :repeated_name(name) => "\"{name}\" is listed twice"
      :event_before_start(name) => "\"{name}\" begins before the plan starts"
      :no_such_piece(lot) => "\"{lot}\" lists a piece whose number is outside the lot"
      :repeated_piece(lot) => "\"{lot}\" lists a piece twice"
      :rental_differs(lot) =>
        "\"{lot}\" is rented, so its pieces can't give `status` or `idle_since`"
      :as_of_before_start => "the stock can't be taken before the plan starts"
    }
  }
}

pub fn Lot.is_owned(self) -> Bool { @source is :owned(_) }

// When the lot's pieces can first go out, unless they differ from it.
internal fn Lot.free_from(self) -> Moment {
  match @source {
    :owned(idle_since) => idle_since
    :rented(offered) => offered.start
  }
}

// Our own pieces always are. When each is free is up to its group.
internal fn Lot.is_on_hand(self, span: Span) -> Bool {
  match @source {
    :owned(_) => true
    :rented(offered) => offered.covers(span)
  }
}

internal fn Kitchen.need(self, id: NeedId) -> read Need { @events[id.event].needs[id.need] }

// Whether a lot's pieces, while they have this status, may be used for a need.
internal fn Kitchen.suits(self, lot: Size, status: Status, id: NeedId) -> Bool {
  need = @need(id)
  need.kind == @lots[lot].kind and @rules.permits(need.kind, status, need.food)
}

// The positions of the events by priority. The one that's listed first wins a tie.
internal fn Kitchen.serving_order(self) -> List<Size> {
  claim result.size == @events.size and every index in result { index < @events.size }
  claim every index in 0..@events.size { result.has(index) }
  claim every later in 0..result.size {
    every earlier in 0..later { laws.is_ahead(self, result[earlier], result[later]) }
  }

  var order = List<Size>()
  for index in 0..@events.size { order.push(index) }
  order.sorted_by(index => @events[index].priority)
}

// Leaves each supervisor's `available` with just the spans in which they can work: their dated and
// weekly hours, less their time away. Spans that touch are joined, so that work can run across
// them.
internal fn Kitchen.with_working_hours(take self) -> Kitchen {
  claim laws.is_same_kitchen(result, old self)
  claim every index, given in old @supervisors {
    result.supervisors[index].available == without(given.available + given.weekly, given.away)
  }

  for edit supervisor in @supervisors {
    available = without(supervisor.available + supervisor.weekly, supervisor.away)
    supervisor = Supervisor { name: supervisor.name, available }
  }

  self
}

// Fails with the first Problem: a blank or repeated name, an event before the start, or an entry in
// a lot's `pieces` that doesn't fit the lot.
internal fn Kitchen.validate(self) {
  claim succeeds == laws.is_valid(self)
  claim if succeeds {
    laws.are_distinct(@supervisors.map(supervisor => supervisor.name))
      and laws.are_distinct(@lots.map(lot => lot.name))
      and laws.are_distinct(@events.map(event => event.name))
  }

  reject_blanks("a supervisor", @supervisors.map(supervisor => supervisor.name))
  reject_blanks("a lot", @lots.map(lot => lot.name))
  reject_blanks("an event", @events.map(event => event.name))
  reject_blanks("a procedure", @rules.procedures.map(procedure => procedure.name))
  reject_repeats(@supervisors.map(supervisor => supervisor.name))
  reject_repeats(@lots.map(lot => lot.name))
  reject_repeats(@events.map(event => event.name))
  if @events.first_where(event => event.span.start < @start) is some(early) {
    fail Problem.event_before_start(early.name)
  }

  for lot in @lots { lot.validate() }
}

fn Lot.validate(self) {
  claim succeeds == laws.has_valid_pieces(self)

  for entry in @pieces {
    if entry.numbers.last > @quantity { fail Problem.no_such_piece(@name) }
    if not @is_owned() and (entry.status is not none or entry.idle_since is not none) {
      fail Problem.rental_differs(@name)
    }
  }

  sorted = @pieces.sorted_by(entry => entry.numbers.first)

  proof laws.sorting_shows_repeats(sorted)
  for at in 1..sorted.size {
    if sorted[at].numbers.first <= sorted[at - 1].numbers.last {
      fail Problem.repeated_piece(@name)
    }
  }
}

fn reject_blanks(of: Str, names: [Text]) {
  claim fails == laws.has_blanks(names)

  if names.any(name => naming.key(name).is_empty()) { fail Problem.blank_name(of) }
}

// A supervisor or a lot that was listed twice could be in two places at once.
fn reject_repeats(names: [Text]) {
  claim if succeeds { laws.are_distinct(names) }
  claim fails == laws.has_repeats(names)

  var seen = Set<Text>()
  for name in names {
    if not seen.add(naming.key(name)) { fail Problem.repeated_name(name) }
  }
}
