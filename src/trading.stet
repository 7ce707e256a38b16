// Frees pieces for an event by having like pieces trade all of their bookings and tasks from some
// point on. Every other event keeps as many pieces, in the same statuses, and no task changes its
// time. `trade_for` decides when to trade and for what, and makes two passes.
//
// 1. At departures. Events aren't booked in order of time, so one oven may be taken on Monday and
//    another on Tuesday, which leaves neither for an event that lasts both days. If the two trade
//    from Tuesday on, the second is free. This pass makes every such trade, in rented lots too.
// 2. In chains. A piece may go nowhere during the event, and still be held by a task, or by the
//    wait before one. This pass searches our own pieces for one that can take that over. If its own
//    bookings are in the way too, a third takes those, and so on.
import ./openings { Opening }
import ./orders { Order }
import ./rules { Quantity, Status }
import ./schedule { Cut, Schedule }
import ./sharing { Supply }
import ./span { Span }

// Frees pieces that an order can use as they are. Those that are designated for a food come first.
pub fn trade_for(edit schedule: Schedule, order: Order) {
  claim schedule.gives_the_same_as(old schedule)

  // Trading scatters the piece numbers on other events' lists, so it waits until it's needed.
  if owns_enough(schedule, order) { return }

  kind = order.kind
  span = schedule.kitchen.events[order.event].span
  trade_at_departures(edit schedule, kind, span)

  foods = order.demands(schedule).map(demand => demand.food)
  usable = Status.all
    .filter(status => foods.any(food => schedule.kitchen.rules.permits(kind, status, food)))
    .sorted_by(status => not foods.any(food => sharing.is_designated(status, food)))
  wish = Wish { kind, span, usable }
  for status in wish.usable {
    trade_in_chains(edit schedule, wish, status, use_for(schedule, order, status))
  }
}

fn owns_enough(schedule: Schedule, order: Order) -> Bool {
  needed = order.demands(schedule).sum(demand => demand.missing)
  met_by(schedule, order, owned_supplies(schedule, order)) == needed
}

fn owned_supplies(schedule: Schedule, order: Order) -> List<Supply> {
  order.ready_supplies(schedule).filter(supply => not supply.is_rented)
}

// How many of an order's missing pieces some supplies could make up.
fn met_by(schedule: Schedule, order: Order, supplies: [Supply]) -> Int {
  demands = order.demands(schedule)
  sharing.share_out(schedule.kitchen.rules, order.kind, supplies, demands).sum(share => share.count)
}

// How many more pieces in a status an order could use, beyond our own that are ready.
fn use_for(schedule: Schedule, order: Order, status: Status) -> Int {
  owned = owned_supplies(schedule, order)
  plenty = order.demands(schedule).filter_map(demand => Supply {
    status,
    is_rented: false,
    count: try Quantity.of(demand.missing),
    groups: [],
  })

  met_by(schedule, order, owned + plenty) - met_by(schedule, order, owned)
}

// The first pass. Pieces that are idle as the span starts hand their bookings to pieces that come
// back during it.
fn trade_at_departures(edit schedule: Schedule, kind: Text, span: Span) {
  claim schedule.gives_the_same_as(old schedule)

  for moment in departures(schedule, kind, span) {
    groups = schedule.groups_of(kind)
    cuts = groups.map(group => Cut { group, position: schedule.groups[group].position(moment) })
    returned = cuts.filter(cut => span.start < schedule.idle_at(cut).free_from() <= moment)
    for giver in cuts.filter(cut => schedule.idle_at(cut).free_from() <= span.start) {
      for taker in returned {
        if not leaves_at(schedule, giver, moment) { break }
        if not leaves_at(schedule, taker, moment) and schedule.can_trade(giver, taker) {
          schedule.trade(giver, taker)
        }
      }
    }
  }
}

// The moments during a span at which pieces of a kind go out, in order.
fn departures(schedule: Schedule, kind: Text, span: Span) -> List<Moment> {
  var moments = Set<Moment>()
  for index in schedule.groups_of(kind) {
    group = schedule.groups[index]
    for position in group.position(span.start)..group.position(span.end) {
      moments.add(group.bookings[position].span.start)
    }
  }

  moments.keys().sorted()
}

fn leaves_at(schedule: Schedule, cut: Cut, moment: Moment) -> Bool {
  schedule.groups[cut.group].bookings.get(cut.position) is some(next) and next.span.start == moment
}

// When an event needs a kind of equipment, and in which statuses it can use it.
data Wish { kind: Text, span: Span, usable: List<Status> }

// The second pass, which tries to free `count` more of our own pieces in a status. A trade is only
// made if it leads to a free piece, since one that's held up by its tasks alone may yet have them
// moved.
fn trade_in_chains(edit schedule: Schedule, wish: Wish, status: Status, count: Int) {
  claim schedule.gives_the_same_as(old schedule)

  var freed = 0, stuck = Set<Cut>()
  while freed < count {
    chain = next_chain(schedule, wish, status, edit stuck) else return
    freed += trade_along(edit schedule, chain)
  }
}

// Trades that would free a piece. A giver would do for the event but for what comes next, and a
// taker is no use to it anyway.
//
// `stuck` has the givers for which an earlier call found no chain. A trade since then may have
// opened one, so they aren't dropped. But they go last, or each of thousands of calls would begin
// by repeating the same failed searches.
fn next_chain(schedule: Schedule, wish: Wish, status: Status, edit stuck: Set<Cut>) -> List<Cut>? {
  span = wish.span
  all = openings.around(schedule, wish.kind, span)
  givers = all.filter(opening => opening.at_event == status and not opening.is_clear_of(span))

  // The takers that are clear of the span come first, and then those that miss it by the least.
  // `find_chain` only follows up a taker that may be easier than all that it has kept, so in this
  // order it keeps few. Among equals, takers and givers both trade whole bookings, with all of
  // their tasks, before any is parted from a task. The order also decides which pieces are in the
  // plan.
  takers = all
    .filter(opening => not (opening.at_event is some(found) and wish.usable.has(found)))
    .sorted_by(taker => (max(span.end - (taker.next?.back_by else span.end), 0s), taker.cut.done))
  for giver in givers.sorted_by(giver => (stuck.has(giver.cut), giver.cut.done)) {
    if find_chain(giver, takers, span) is some(chain) { return chain.map(link => link.cut) }
    stuck.add(giver.cut)
  }

  none
}

// The giver, and then as few takers as will do, each from another group. Each can take over from
// the one before it, and the last is clear of the span.
fn find_chain(giver: Opening, takers: [Opening], span: Span) -> List<Opening>? {
  var chains: List<List<Opening>> = [[giver]], at: Size = 0
  while at < chains.size {
    last = chains[at][chains[at].size - 1]
    for taker in takers {
      if not taker.can_take_over(last) or not giver.can_take_over(taker) { continue }
      if chains[at].any(link => link.cut.group == taker.cut.group) { continue }
      if taker.is_clear_of(span) { return chains[at] + [taker] }
      if chains.all(chain => taker.may_be_easier(chain[chain.size - 1])) {
        chains.push(chains[at] + [taker])
      }
    }

    at += 1
  }

  none
}

// The giver trades with each taker in turn, and so passes each one's bookings on to the next. It
// does that for as many pieces as they all have, and returns how many.
fn trade_along(edit schedule: Schedule, chain: [Cut]) -> Quantity {
  claim schedule.gives_the_same_as(old schedule)

  count = chain.map(cut => schedule.groups[cut.group].pieces.count()).min()
    else panic("a chain has a giver")
  giver = Cut { ..chain[0], group: schedule.set_apart(chain[0].group, count) }
  for taker in chain[1..] {
    // The chain was found by `Opening.can_take_over`, which isn't proved to agree with this.
    if not schedule.can_trade(giver, taker) {
      panic("a trade leaves the other takers as they were")
    }

    schedule.trade(giver, taker)
  }

  count
}
