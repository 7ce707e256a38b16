// Frees pieces by moving bookings from one piece to another.
//
// Events aren't booked in order of time, so one oven may be taken on Monday and another on Tuesday,
// which leaves neither for an event that lasts both days. If the two trade all their bookings from
// Tuesday on, the second is free, and every event still has an oven in the same status.
import ./openings { Opening }
import ./rules { Quantity, Status }
import ./schedule { Cut, Schedule }
import ./span { Span }

// Pieces that are idle as the span starts hand their bookings to pieces that come back during it.
pub fn trade_at_departures(edit schedule: Schedule, kind: Text, span: Span) {
  claim schedule.gives_the_same_as(old schedule)

  for moment in departures(schedule, kind, span) {
    groups = schedule.groups_of(kind)
    cuts = groups.map(group => Cut { group, position: schedule.groups[group].position(moment) })
    returned = cuts.filter(cut => span.start < schedule.idle_at(cut).free_from() <= moment)
    for giver in cuts.filter(cut => schedule.idle_at(cut).free_from() <= span.start) {
      for taker in returned {
        if not leaves_at(schedule, giver, moment) { break }
        if not leaves_at(schedule, taker, moment) and schedule.can_trade(giver, taker) {
          schedule.trade(giver, taker)
        }
      }
    }
  }
}

// The moments during a span at which pieces of a kind go out, in order.
fn departures(schedule: Schedule, kind: Text, span: Span) -> List<Moment> {
  var moments = Set<Moment>()
  for index in schedule.groups_of(kind) {
    group = schedule.groups[index]
    for position in group.position(span.start)..group.position(span.end) {
      moments.add(group.bookings[position].span.start)
    }
  }

  moments.keys().sorted()
}

fn leaves_at(schedule: Schedule, cut: Cut, moment: Moment) -> Bool {
  schedule.groups[cut.group].bookings.get(cut.position) is some(next) and next.span.start == moment
}

// When an event needs a kind of equipment, and in which statuses it can use it.
pub data Wish { kind: Text, span: Span, usable: List<Status> }

// Tries to free `count` more of our own pieces in a status, where the first pass left off. That
// only goes by when pieces leave, but tasks and the waits before them can be in the way too. Here a
// trade is only made if it leads to a free piece, since one that's held up by its tasks alone may
// yet have them moved.
pub fn trade_in_chains(edit schedule: Schedule, wish: Wish, status: Status, count: Int) {
  claim schedule.gives_the_same_as(old schedule)

  var freed = 0, stuck = Set<Cut>()
  while freed < count {
    chain = next_chain(schedule, wish, status, edit stuck) else return
    freed += trade_along(edit schedule, chain)
  }
}

// Trades that would free a piece. A giver would do for the event but for what comes next, and a
// taker is no use to it anyway. Whole bookings are tried first, and givers that were `stuck` last.
fn next_chain(schedule: Schedule, wish: Wish, status: Status, edit stuck: Set<Cut>) -> List<Cut>? {
  span = wish.span
  all = openings.around(schedule, wish.kind, span)
  givers = all.filter(opening => opening.at_event == status and not opening.is_clear_of(span))
  takers = all
    .filter(opening => not (opening.at_event is some(found) and wish.usable.has(found)))
    .sorted_by(taker => (max(span.end - (taker.next?.back_by else span.end), 0s), taker.cut.done))
  for giver in givers.sorted_by(giver => (stuck.has(giver.cut), giver.cut.done)) {
    if find_chain(giver, takers, span) is some(chain) { return chain.map(link => link.cut) }
    stuck.add(giver.cut)
  }

  none
}

// The giver, and then as few takers as will do, each from another group. Each can take over from
// the one before it, and the last is clear of the span. It's quick if the clearest come first.
fn find_chain(giver: Opening, takers: [Opening], span: Span) -> List<Opening>? {
  var chains: List<List<Opening>> = [[giver]], at: Size = 0
  while at < chains.size {
    last = chains[at][chains[at].size - 1]
    for taker in takers {
      if not taker.can_take_over(last) or not giver.can_take_over(taker) { continue }
      if chains[at].any(link => link.cut.group == taker.cut.group) { continue }
      if taker.is_clear_of(span) { return chains[at] + [taker] }
      if chains.all(chain => taker.may_be_easier(chain[chain.size - 1])) {
        chains.push(chains[at] + [taker])
      }
    }

    at += 1
  }

  none
}

// The giver trades with each taker in turn, for as many pieces as they all have. Returns how many.
fn trade_along(edit schedule: Schedule, chain: [Cut]) -> Quantity {
  claim schedule.gives_the_same_as(old schedule)

  count = chain.map(cut => schedule.groups[cut.group].pieces.count()).min()
    else panic("a chain has a giver")
  giver = Cut { ..chain[0], group: schedule.set_apart(chain[0].group, count) }
  for taker in chain[1..] {
    if not schedule.can_trade(giver, taker) {
      panic("a trade leaves the other takers as they were")
    }

    schedule.trade(giver, taker)
  }

  count
}
