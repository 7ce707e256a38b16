// Finds ways to fit an event in among a group's bookings. The booking after it has to stay
// possible, so that no event loses what it was given.
import ./kitchen { NeedId }
import ./laws
import ./roster { Roster, Session }
import ./routes
import ./rules { Quantity, Status }
import ./schedule { Placement, Schedule }
import ./span { Span }
import ./timeline { Fit, Group, Idle }

// How a group can be out for a span with no change to the conversions that are planned for it.
pub fn ready_fit(schedule: Schedule, index: Size, span: Span) -> Fit? {
  claim if result is some(found) {
    found.route_in + found.route_out == schedule.groups[index].route_to(found.position)
      and laws.fits(schedule.kitchen, schedule.groups[index], found, span)
  }

  kitchen = schedule.kitchen
  group = schedule.groups[index]
  position = group.position(span.start)
  planned = group.route_to(position)
  done = planned.count(session => session.span.end <= span.start)
  status = if done == 0 {
    group.idle_before(position).status
  } else {
    kitchen.rules.procedures[planned[done - 1].procedure].to
  }

  fit = Fit { position, status, route_in: planned[..done], route_out: planned[done..] }
  if group.has_time_for(kitchen, fit, span) { fit } else { none }
}

// Places up to `wanted` pieces in the status that they will already have.
pub fn as_is(schedule: Schedule, index: Size, id: NeedId, wanted: Quantity) -> Placement? {
  claim if result is some(placement) {
    schedule.allows(placement) and placement.group == index and placement.need == id
  }

  kitchen = schedule.kitchen
  fit = try ready_fit(schedule, index, kitchen.events[id.event].span)
  if not kitchen.suits(schedule.groups[index].lot, fit.status, id) { return none }
  count = min(wanted, schedule.groups[index].pieces.count())

  // The pieces stay in the sessions that they're in, which already have time and room for them.
  proof route_is_on_the_roster(schedule, index, fit.position)
  prove schedule.has_staff_for(schedule.groups[index], fit, count)
  Placement { group: index, count, need: id, fit }
}

proof fn route_is_on_the_roster(schedule: Schedule, index: Size, position: Size) {
  require index < schedule.groups.size

  spec group = schedule.groups[index]
  claim every session in group.route_to(position) { schedule.roster.load(session) > 0 }

  prove every session in group.route_to(position) { laws.visits(group.bookings, session) > 0 }
}

// Places up to `wanted` pieces in a given status, by planning afresh the conversions between the
// bookings on either side. So a conversion for a later event can be moved up to serve this one too.
pub fn converted(
  schedule: Schedule,
  index: Size,
  id: NeedId,
  status: Status,
  wanted: Quantity,
) -> Placement? {
  claim if result is some(placement) {
    schedule.allows(placement) and placement.group == index and placement.need == id
  }

  claim result is none or not laws.is_rental(schedule.kitchen, schedule.groups[index].lot)
  claim if result is none {
    every fit: Fit {
      fit.status != status or not schedule.could_spare(index, id, fit)
    }
  }

  kitchen = schedule.kitchen
  group = schedule.groups[index]
  span = kitchen.events[id.event].span
  if not kitchen.lots[group.lot].is_owned() { return none }
  if not kitchen.suits(group.lot, status, id) { return none }

  var count: Quantity = min(wanted, group.pieces.count())

  loop {
    (fit, room) = try rerouted(schedule, index, span, status, count)
    if room >= count { return Placement { group: index, count, need: id, fit } }

    // The pieces that are left behind keep their old sessions, which may now be in the way.
    count = room
  }
}

// The way from pieces' last use to the status that they need for their next. It's their first
// if they haven't yet gone out in this plan.
data Leg { idle: Idle, to: Status, deadline: Moment, is_first: Bool = false }

const long_ago = Moment.from_seconds(-576_460_752_303)  // The earliest that there is.

// The sessions that could each cover a leg alone. Thousands of groups can have the same legs, so
// the answers are kept. They only hold for one kind of equipment, and until the schedule changes.
pub type DirectLegs { known: Map<(Leg, Bool), List<Session>> }

pub fn DirectLegs.new() -> DirectLegs { DirectLegs { known: Map() } }

// True if one session could cover a leg, once the pieces have left those that are `planned`. If
// that frees time within the leg, it supposes that the supervisors have no other work at all.
fn DirectLegs.might_include(
  edit self,
  schedule: Schedule,
  kind: Text,
  leg: Leg,
  planned: [Session],
) -> Bool {
  Leg { idle, to, deadline, is_first } = leg
  frees_time = planned.any(own => idle.since < own.span.end and own.span.start < deadline)

  // Every piece can come into the plan with times of its own. One search will do for them all,
  // since it finds the latest sessions, and a piece that's too late for those is too late for any.
  rested = if is_first { Idle { status: idle.status, since: long_ago } } else { idle }
  latest = @known.get_or_insert_by((Leg { ..leg, idle: rested }, frees_time), () => {
    roster = if frees_time { Roster.new() } else { schedule.roster }
    routes.choices(schedule.kitchen, roster, kind, rested, to, deadline)
  })

  latest.any(session => timeline.leads_to(schedule.kitchen, idle, [session], to, deadline))
}

// If this is false, `converted` wouldn't find a way that adds fewer procedures than `fewest`.
pub fn might_add_fewer(
  schedule: Schedule,
  index: Size,
  id: NeedId,
  status: Status,
  fewest: Int,
  edit direct: DirectLegs,
) -> Bool {
  kitchen = schedule.kitchen
  group = schedule.groups[index]
  kind = kitchen.lots[group.lot].kind
  span = kitchen.events[id.event].span
  position = group.position(span.start)
  there = Leg {
    idle: group.idle_before(position),
    to: status,
    deadline: span.start,
    is_first: position == 0,
  }

  back = Leg {
    idle: Idle { status, since: span.end },
    to: group.bookings.get(position)?.status else status,
    deadline: group.bookings.get(position)?.span.start else span.end,
  }

  if there.idle.free_from() > there.deadline or back.idle.since > back.deadline { return false }
  planned = group.route_to(position)
  sizes = [
    routes.least_size(kitchen, kind, there.idle.status, status),
    routes.least_size(kitchen, kind, status, back.to),
  ]
  var least = sizes.sum() - planned.size

  // A direct procedure that's listed may have no time, and then it takes two.
  for at, leg in [there, back] {
    if least >= fewest { return false }
    if sizes[at] == 1 and not direct.might_include(schedule, kind, leg, planned) { least += 1 }
  }

  least < fewest
}

// One piece of a group could be out for a span in this way.
spec fn would_do(schedule: Schedule, group: Group, fit: Fit, span: Span) -> Bool {
  lot = schedule.kitchen.lots.get(group.lot) else return false
  laws.fits(schedule.kitchen, group, fit, span)
    and schedule.has_staff_for(group, fit, 1)
    and every session in fit.route_in + fit.route_out {
      laws.is_for_kind(schedule.kitchen, session, lot.kind)
    }
}

// A fit that supposes `count` pieces have left their old sessions, and how many of them it has room
// for.
fn rerouted(
  schedule: Schedule,
  index: Size,
  span: Span,
  status: Status,
  count: Quantity,
) -> (Fit, Quantity)? {
  spec moved = schedule.groups[index]

  claim if result is some((found, most)) {
    found.status == status
      and laws.fits(schedule.kitchen, moved, found, span)
      and every session in found.route_in + found.route_out {
        laws.is_for_kind(schedule.kitchen, session, schedule.kitchen.lots[moved.lot].kind)
      }
      and (most < count or schedule.has_staff_for(moved, found, count))
  }

  claim every other: Fit {
    if other.status == status and would_do(schedule, moved, other, span) { result is not none }
  }

  kitchen = schedule.kitchen
  group = schedule.groups[index]
  kind = kitchen.lots[group.lot].kind
  position = group.position(span.start)
  idle = group.idle_before(position)

  prove every other: Fit {
    if would_do(schedule, group, other, span) { other.position == position }
  } by {
    timeline.position_is_forced(kitchen, group, other, span)
  }

  // In a busy week most groups are out, and this saves copying the roster for them.
  if idle.free_from() > span.start { return none }
  if group.bookings.get(position) is some(next) and next.span.start < span.end { return none }

  roster = schedule.vacated(index, position, count)
  prove every other: Fit {
    if would_do(schedule, group, other, span) {
      every session in other.route_in + other.route_out { roster.can_take(kitchen, session) }
    }
  }

  prove every other: Fit {
    if would_do(schedule, group, other, span) {
      routes.is_reachable(kitchen, roster, kind, idle, other.status, span.start)
    }
  } by {
    routes.two_sessions_are_enough(
      kitchen, roster, kind, idle, other.route_in, other.status, span.start,
    )
  }

  route_in = try routes.find(kitchen, roster, kind, idle, status, span.start)
  var fit = Fit { position, status, route_in, route_out: [] }
  if group.bookings.get(position) is some(next) {
    back = Idle { status, since: span.end }
    prove every other: Fit {
      if other.status == status and would_do(schedule, group, other, span) {
        routes.is_reachable(kitchen, roster, kind, back, next.status, next.span.start)
      }
    } by {
      routes.two_sessions_are_enough(
        kitchen, roster, kind, back, other.route_out, next.status, next.span.start,
      )
    }

    fit.route_out = try routes.find(kitchen, roster, kind, back, next.status, next.span.start)
  }

  room = roster.room_in_all(kitchen, fit.route_in + fit.route_out, count)
  (fit, room)
}
