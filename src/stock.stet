// The state of the equipment at a moment, read off a finished schedule. An event or a task that
// begins before that moment counts as carried out in full, and the others don't count.
import ./carrying
import ./kitchen { Kitchen }
import ./laws
import ./pieces { Pieces }
import ./rules { Status }
import ./schedule { Schedule }
import ./timeline { Group }

// It has every piece that we own, and then the rented ones that aren't ready. They're by lot as
// listed, and then by number.
pub data Stock { as_of: Moment, lines: List<StockLine> }

// As many consecutive pieces of a lot as are in the same state.
pub data StockLine { lot: Text, numbers: Pieces, state: StockState }

pub type StockState = owned(OwnedState) | rented(ready_at: Moment)

pub data OwnedState {
  status: Status,
  was: Status?,       // The status that the kitchen gave, if that was another.
  idle_from: Moment,  // When the last use ended, or will end.
  ready_at: Moment?,  // It's none unless it's after both `as_of` and `idle_from`.
}

internal fn Stock.of(schedule: Schedule, as_of: Moment) -> Stock {
  proved require laws.are_distinct(schedule.kitchen.lots.map(lot => lot.name))
  proved require every lot in schedule.kitchen.lots { laws.has_valid_pieces(lot) }
  claim result.as_of == as_of and carrying.is_stock_of(result, schedule)

  kitchen = schedule.kitchen
  groups = schedule.groups.sorted_by(
    group => (not kitchen.lots[group.lot].is_owned(), group.lot, group.pieces.first)
  )
  var lines = List<StockLine>()
  for at, group in groups {
    invariant every name: Text, number: Int, state: StockState {
      if says(lines, name, number, state) {
        any done in schedule.groups {
          carrying.is_named(kitchen, done, name)
            and laws.is_in(done, done.lot, number)
            and carrying.is_state(state, kitchen, done, as_of)
        }
      }
    }

    invariant every done in groups[..at] {
      carrying.is_state(none, kitchen, done, as_of)
        or every number in done.pieces.first..=done.pieces.last {
          carrying.has_line(lines, kitchen.lots[done.lot].name, number)
        }
    }

    prove schedule.groups.has(group)
    prove group.initial == laws.initial_state(kitchen.lots[group.lot], group.pieces.first)
    state = state_of(kitchen, group, as_of) else continue
    add_line(edit lines, StockLine {
      lot: kitchen.lots[group.lot].name,
      numbers: group.pieces,
      state,
    })
  }

  prove every group in schedule.groups {
    every other in schedule.groups {
      every number: Int {
        if laws.is_in(group, group.lot, number) and laws.is_in(other, group.lot, number) {
          other == group
        }
      }
    }
  }

  prove every line in lines {
    every number in line.numbers.first..=line.numbers.last {
      says(lines, line.lot, number, line.state)
    }
  }

  Stock { as_of, lines }
}

// It's none for rented pieces that are ready.
fn state_of(kitchen: Kitchen, group: Group, as_of: Moment) -> StockState? {
  proved require laws.is_lawful(kitchen, group)
  proved require kitchen.lots[group.lot].source is not :rented(offered)
    or group.initial.since == offered.start
  claim carrying.is_state(result, kitchen, group, as_of)

  idle = group.idle_as_of(kitchen, as_of)
  if not kitchen.lots[group.lot].is_owned() {
    has_gone_out = group.position(as_of) > 0
    ready_at = if has_gone_out { idle.since } else { try idle.ready_at }
    return if ready_at > as_of { :rented(ready_at) } else { none }
  }

  :owned(OwnedState {
    status: idle.status,
    was: if idle.status == group.initial.status { none } else { group.initial.status },
    idle_from: idle.since,
    ready_at: if idle.free_from() > max(as_of, idle.since) { idle.ready_at } else { none },
  })
}

spec fn says(lines: [StockLine], lot: Text, number: Int, state: StockState) -> Bool {
  any line in lines { carrying.names(line, lot, number) and line.state == state }
}

fn add_line(edit lines: List<StockLine>, line: StockLine) {
  claim every lot: Text, number: Int, state: StockState {
    says(lines, lot, number, state)
      == (says(old lines, lot, number, state)
        or (carrying.names(line, lot, number) and line.state == state))
  }

  claim every lot: Text, number: Int {
    carrying.has_line(lines, lot, number)
      == (carrying.has_line(old lines, lot, number) or carrying.names(line, lot, number))
  }

  if lines.last() is some(previous)
      and previous.lot == line.lot
      and previous.numbers.last + 1 == line.numbers.first
      and previous.state == line.state {
    lines[lines.size - 1].numbers.last = line.numbers.last
  } else {
    lines.push(line)
  }
}
