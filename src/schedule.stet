// The bookings that have been made so far. Every change to them goes through this module.
import ./kitchen { Kitchen, NeedId }
import ./laws
import ./lot_groups
import ./pieces { Pieces }
import ./roster { Roster, Session }
import ./rules { Quantity }
import ./timeline { Booking, Fit, Group, Idle, leads_to }

pub type Schedule {
  pub readonly kitchen: Kitchen,
  pub readonly groups: List<Group>,
  pub readonly roster: Roster,
  booked: Map<NeedId, Size>,
}
  // Pieces are only used as their status permits, and only listed procedures change it.
  claim every group in @groups { laws.is_lawful(@kitchen, group) }

  // Each piece begins as its lot's entry says, or else as its lot does.
  claim every group in @groups {
    @kitchen.lots.get(group.lot) is some(lot) and laws.begins_as_given(lot, group)
  }

  // Every conversion is on the roster, where it has a supervisor to itself and room for its pieces.
  claim every session: Session { @roster.load(session) == laws.pieces_in(@groups, session) }
  claim @roster.is_sound(@kitchen)

  // The tally for each need is what its bookings add up to, and is never more than it asked for.
  claim every id: NeedId {
    (@booked.get(id) else 0) == @given(id, is_rented: false) + @given(id, is_rented: true)
  }

  claim every id: NeedId { (@booked.get(id) else 0) <= laws.asked(@kitchen, id) }

  // No piece is lost or made up.
  claim every index, lot in @kitchen.lots { laws.pieces_of(@groups, index) == lot.quantity }

  // A piece's number is within its lot, and every number in the lot is in a group.
  claim every group in @groups {
    @kitchen.lots.get(group.lot) is some(lot) and group.pieces.last <= lot.quantity
  }

  claim every index, lot in @kitchen.lots {
    every number in 1..=lot.quantity {
      @groups.count(group => laws.is_in(group, index, number)) > 0
    }
  }

  // No piece is in two groups.
  claim every lot: Int, number: Int { @groups.count(group => laws.is_in(group, lot, number)) <= 1 }

// A new booking for some of a group's pieces.
pub data Placement { group: Size, count: Quantity, need: NeedId, fit: Fit }

// A point between two of a group's bookings, and after the first `done` sessions between them.
pub data Cut { group: Size, position: Size, done: Size = 0 }

pub fn Schedule.new(take kitchen: Kitchen) -> Schedule {
  proved require every lot in kitchen.lots { laws.has_valid_pieces(lot) }

  var groups = List<Group>()
  for index, lot in kitchen.lots {
    invariant every group in groups {
      group.lot < index
        and group.bookings.is_empty()
        and group.pieces.last <= kitchen.lots[group.lot].quantity
        and laws.begins_as_given(kitchen.lots[group.lot], group)
    }

    invariant every done in 0..index { laws.pieces_of(groups, done) == kitchen.lots[done].quantity }
    invariant every done: Int, number: Int {
      groups.count(group => laws.is_in(group, done, number))
        == Int(0 <= done < index and 1 <= number <= kitchen.lots[done].quantity)
    }

    added = lot_groups.of(index, lot)
    prove laws.pieces_of(groups, index) == 0
    prove every other: Int {
      laws.pieces_of(added, other) == if other == index { lot.quantity } else { 0 }
    }

    groups.append(added)
  }

  Schedule { kitchen, groups, roster: Roster.new(), booked: Map() }
}

// How many of our own pieces a need has, or how many rented ones.
pub spec fn Schedule.given(self, id: NeedId, is_rented: Bool) -> Int {
  laws.pieces_for(@kitchen, @groups, id, is_rented)
}

// No event has gained or lost. Each need has just as many of our own pieces as it had before, and
// as many rentals, though they may be other pieces.
pub spec fn Schedule.gives_the_same_as(self, before: Schedule) -> Bool {
  identical(@kitchen, before.kitchen)
    and every id: NeedId, is_rented: Bool { @given(id, is_rented) == before.given(id, is_rented) }
}

// This event may have gained pieces. Every other has just as many of our own as it had before, and
// as many rentals.
pub spec fn Schedule.differs_only_for(self, event: Int, before: Schedule) -> Bool {
  identical(@kitchen, before.kitchen) and every id: NeedId, is_rented: Bool {
    @given(id, is_rented) == before.given(id, is_rented)
      or (id.event == event and @given(id, is_rented) > before.given(id, is_rented))
  }
}

pub spec fn Schedule.has_rentals_of(self, before: Schedule) -> Bool {
  every id: NeedId {
    @given(id, is_rented: true) == before.given(id, is_rented: true)
  }
}

// A position that named a group of some lot still does.
pub spec fn Schedule.keeps_lots_of(self, before: Schedule) -> Bool {
  before.groups.size <= @groups.size
    and every index, group in before.groups { @groups[index].lot == group.lot }
}

pub spec fn Schedule.are_ours(self, positions: [Size]) -> Bool {
  every index in positions {
    @groups.get(index) is some(group) and not laws.is_rental(@kitchen, group.lot)
  }
}

// How many more pieces a need has to have.
pub fn Schedule.missing(self, id: NeedId) -> Size {
  claim result
    == laws.asked(@kitchen, id) - @given(id, is_rented: false) - @given(id, is_rented: true)

  @kitchen.need(id).quantity - (@booked.get(id) else 0)
}

// The positions of the groups of one kind, by lot and then by piece number.
pub fn Schedule.groups_of(self, kind: Str) -> List<Size> {
  claim every index, group in @groups {
    if @kitchen.lots[group.lot].kind == kind { result.has(index) }
  }

  var found = List<Size>()
  for index, group in @groups {
    if @kitchen.lots[group.lot].kind == kind { found.push(index) }
  }

  found.sorted_by(index => (@groups[index].lot, @groups[index].pieces.first))
}

pub spec fn Schedule.allows(self, placement: Placement) -> Bool {
  group = @groups.get(placement.group) else return false
  placement.count <= group.pieces.count()
    and laws.may_insert(@kitchen, group, placement.need, placement.fit)
    and @has_staff_for(group, placement.fit, placement.count)
}

pub spec fn Schedule.has_staff_for(self, group: Group, fit: Fit, count: Int) -> Bool {
  every session in fit.route_in + fit.route_out {
    @roster.can_move_to(@kitchen, session, group.route_to(fit.position), count)
  }
}

// One piece of a group could serve a need, once its own tasks were planned as the fit says.
pub spec fn Schedule.could_spare(self, index: Int, id: NeedId, fit: Fit) -> Bool {
  group = @groups.get(index) else return false
  not laws.is_rental(@kitchen, group.lot)
    and laws.may_insert(@kitchen, group, id, fit)
    and @has_staff_for(group, fit, 1)
}

// No piece of our own could serve a need, as it is or through any procedures at any times, unless
// another piece's task or some event's booking were moved.
pub spec fn Schedule.has_no_spare_for(self, id: NeedId) -> Bool {
  opaque
  every index: Size, fit: Fit { not @could_spare(index, id, fit) }
}

// A need is met, or no piece of our own could add to it.
pub spec fn Schedule.has_done_all_for(self, id: NeedId) -> Bool {
  @given(id, is_rented: false) + @given(id, is_rented: true) == laws.asked(@kitchen, id)
    or @has_no_spare_for(id)
}

// The roster once a placement's pieces have left their old sessions.
pub fn Schedule.vacated(self, group: Size, position: Size, count: Quantity) -> Roster {
  claim result.is_sound(@kitchen)

  @roster.without(@groups[group].route_to(position), count)
}

// How many more procedures each of a placement's pieces goes through than was planned for it.
pub fn Schedule.procedures_added(self, placement: Placement) -> Int {
  Placement { group, fit, .. } = placement
  fit.route_in.size + fit.route_out.size - @groups[group].route_to(fit.position).size
}

// Whether a placement takes pieces out of a session in a way that could help another piece: the
// session was full, or it's left empty, or with one piece, whose own move would then cancel it.
pub fn Schedule.frees_time(self, placement: Placement) -> Bool {
  Placement { group, count, fit, .. } = placement
  @groups[group].route_to(fit.position).any(session => {
    is_kept = fit.route_in.has(session) or fit.route_out.has(session)
    not is_kept and (@roster.room(@kitchen, session) == 0 or @roster.load(session) - count <= 1)
  })
}

pub fn Schedule.book(edit self, placement: Placement) {
  proved require @allows(placement)
  require placement.count <= @missing(placement.need)
  claim identical(@kitchen, old @kitchen), @keeps_lots_of(old self)
  claim every id: NeedId, is_rented: Bool {
    @given(id, is_rented)
      == (old self).given(id, is_rented)
        + if id == placement.need
            and is_rented == laws.is_rental(@kitchen, (old @groups)[placement.group].lot) {
              placement.count
            } else {
              0
            }
  }

  Placement { group, count, need, fit } = placement
  @roster = @vacated(group, fit.position, count)
  spec vacated = @roster
  sessions = fit.route_in + fit.route_out
  @roster.add(sessions, count)
  proof roster.adding_keeps_it_sound(@kitchen, vacated, @roster, sessions, count)
  bookings = @groups[group].bookings_with(@kitchen, need, fit)
  rebook(edit @groups, group, count, bookings)
  @booked[need] = (@booked.get(need) else 0) + count
}

// The state that pieces are in after their last use before a cut.
pub fn Schedule.idle_at(self, cut: Cut) -> Idle { @groups[cut.group].idle_before(cut.position) }

pub fn Schedule.sessions_before(self, cut: Cut) -> [Session] {
  @groups[cut.group].route_to(cut.position)[..cut.done]
}

pub fn Schedule.sessions_after(self, cut: Cut) -> [Session] {
  @groups[cut.group].route_to(cut.position)[cut.done..]
}

// A rental's bookings stay in its own lot, so a trade never changes what an event has rented.
pub fn Schedule.can_trade(self, one: Cut, other: Cut) -> Bool {
  lot = @kitchen.lots[@groups[one.group].lot]
  other_lot = @kitchen.lots[@groups[other.group].lot]
  are_alike = @groups[one.group].lot == @groups[other.group].lot
    or (lot.kind == other_lot.kind and lot.is_owned() and other_lot.is_owned())
  one.group != other.group
    and are_alike
    and @can_take_over(one, other)
    and @can_take_over(other, one)
}

// The taker keeps its sessions before the cut, so it needs a booking for them to lead to.
//
// This is the rule that the proofs rely on, and no trade is made without it. The search for chains
// of trades uses a quicker form, `Opening.can_take_over`, which must agree with it.
fn Schedule.can_take_over(self, taker: Cut, giver: Cut) -> Bool {
  next = @groups[giver.group].bookings.get(giver.position) else return taker.done == 0
  route = @sessions_before(taker) + @sessions_after(giver)
  leads_to(@kitchen, @idle_at(taker), route, next.status, next.span.start)
}

fn Schedule.has_cut(self, cut: Cut) -> Bool {
  group = @groups.get(cut.group) else return false
  cut.position <= group.bookings.size and cut.done <= group.route_to(cut.position).size
}

spec fn Schedule.visits_before(self, cut: Cut, session: Session) -> Int {
  laws.visits(@groups[cut.group].bookings[..cut.position], session)
    + @sessions_before(cut).count_of(session)
}

spec fn Schedule.visits_after(self, cut: Cut, session: Session) -> Int {
  laws.visits(@groups[cut.group].bookings, session) - @visits_before(cut, session)
}

// The taker's bookings up to its cut, and then the giver's.
fn Schedule.taken_over(self, taker: Cut, giver: Cut) -> List<Booking> {
  proved require @can_take_over(taker, giver)
  require @has_cut(taker), @has_cut(giver)
  claim every id: NeedId {
    laws.trips(result, id)
      == laws.trips(@groups[taker.group].bookings[..taker.position], id)
        + laws.trips(@groups[giver.group].bookings[giver.position..], id)
  }

  claim every session: Session {
    laws.visits(result, session) == @visits_before(taker, session) + @visits_after(giver, session)
  }

  kept = @groups[taker.group].bookings[..taker.position]
  given = @groups[giver.group].bookings
  next = given.get(giver.position) else return kept
  route = @sessions_before(taker) + @sessions_after(giver)
  prove given == given[..giver.position] + [next] + given[giver.position + 1..]
  kept + [Booking { ..next, route }] + given[giver.position + 1..]
}

// Exchanges the bookings and sessions after two cuts, for as many pieces as the smaller group has.
pub fn Schedule.trade(edit self, one: Cut, other: Cut) {
  proved require @can_trade(one, other)
  claim @gives_the_same_as(old self)

  count = min(@groups[one.group].pieces.count(), @groups[other.group].pieces.count())
  spec ours = @groups[one.group].bookings
  spec theirs = @groups[other.group].bookings
  new_ours = @taken_over(one, other)
  new_theirs = @taken_over(other, one)
  prove every id: NeedId {
    count * (laws.trips(new_ours, id) - laws.trips(ours, id))
        + count * (laws.trips(new_theirs, id) - laws.trips(theirs, id))
      == 0
  }

  prove every session: Session {
    count * (laws.visits(new_ours, session) - laws.visits(ours, session))
        + count * (laws.visits(new_theirs, session) - laws.visits(theirs, session))
      == 0
  }

  prove laws.is_rental(@kitchen, @groups[one.group].lot)
    == laws.is_rental(@kitchen, @groups[other.group].lot)
  rebook(edit @groups, one.group, count, new_ours)
  prove identical(@groups[other.group], (old @groups)[other.group])
  rebook(edit @groups, other.group, count, new_theirs)
  prove every id: NeedId, is_rented: Bool {
    laws.pieces_for(@kitchen, @groups, id, is_rented)
      == laws.pieces_for(@kitchen, old @groups, id, is_rented)
  }
}

// Makes a group of another's first `count` pieces, and returns its position.
pub fn Schedule.set_apart(edit self, index: Size, count: Quantity) -> Size {
  claim @gives_the_same_as(old self)

  if count == @groups[index].pieces.count() { return index }
  rebook(edit @groups, index, count, @groups[index].bookings)
  @groups.size - 1
}

// Gives new bookings to a group's first `count` pieces. Any others keep the group's position, so a
// list of groups that was made earlier still reaches them.
fn rebook(edit groups: List<Group>, index: Size, count: Quantity, take bookings: List<Booking>) {
  require count <= groups[index].pieces.count()
  claim every session: Session {
    laws.pieces_in(groups, session) + count * laws.visits((old groups)[index].bookings, session)
      == laws.pieces_in(old groups, session) + count * laws.visits(old bookings, session)
  }

  claim every kitchen: Kitchen, id: NeedId, is_rented: Bool {
    laws.pieces_for(kitchen, groups, id, is_rented)
      == laws.pieces_for(kitchen, old groups, id, is_rented)
        + if laws.is_rental(kitchen, (old groups)[index].lot) == is_rented {
          count * (laws.trips(old bookings, id) - laws.trips((old groups)[index].bookings, id))
        } else {
          0
        }
  }

  Pieces { first, last } = groups[index].pieces
  lot = groups[index].lot
  initial = groups[index].initial
  if first + count > last {
    groups[index].bookings = bookings
  } else {
    groups[index].pieces = Pieces { first: first + count, last }
    groups.push(Group { lot, pieces: Pieces { first, last: first + count - 1 }, initial, bookings })
  }
}
