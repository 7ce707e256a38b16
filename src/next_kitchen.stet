// Makes the kitchen that the next plan starts from.
import ./carrying
import ./kitchen { Difference, Kitchen, Lot, Supervisor }
import ./laws
import ./plan { Task }
import ./schedule { Schedule }
import ./span { Span }
import ./stock { Stock, StockLine }
import ./timeline { Group }

pub fn of(kitchen: Kitchen, tasks: [Task], stock: Stock) -> Kitchen {
  proved require are_one_at_a_time(tasks)
  claim result.start == stock.as_of and identical(result.rules, kitchen.rules)
  claim identical(result.events, kitchen.events.filter(event => event.span.start >= stock.as_of))
  claim carrying.has_the_hours(result, kitchen, tasks), carrying.shows_who_is_busy(result, tasks)
  claim every lot in result.lots { carrying.gives_only_differences(lot) }
  claim every schedule: Schedule {
    if identical(schedule.kitchen.lots, kitchen.lots)
        and laws.are_distinct(kitchen.lots.map(lot => lot.name))
        and carrying.is_stock_of(stock, schedule) {
      carrying.has_the_stock(result.lots, schedule, stock.as_of)
    }
  }

  start = stock.as_of
  Kitchen {
    start,
    rules: kitchen.rules,
    supervisors: kitchen.supervisors.map(supervisor => hours_left(supervisor, tasks, start)),
    lots: lots_left(kitchen.lots, stock),
    events: kitchen.events.filter(event => event.span.start >= start),
  }
}

fn lots_left(lots: [Lot], stock: Stock) -> List<Lot> {
  claim every lot in result { carrying.gives_only_differences(lot) }
  claim every schedule: Schedule {
    if identical(schedule.kitchen.lots, lots)
        and laws.are_distinct(lots.map(lot => lot.name))
        and carrying.is_stock_of(stock, schedule) {
      carrying.has_the_stock(result, schedule, stock.as_of)
    }
  }

  lines = stock.lines.group_by(line => line.lot)
  prove every name: Text, line: StockLine {
    (lines.get(name) else []).has(line) == (stock.lines.has(line) and line.lot == name)
  }

  prove every schedule: Schedule {
    every group in schedule.groups {
      if carrying.is_stock_of(stock, schedule) {
        are_lines_for(
          lines.get(schedule.kitchen.lots[group.lot].name) else [],
          schedule.kitchen,
          group,
          stock.as_of,
        )
      }
    }
  }

  var left = List<Lot>()
  for at, lot in lots {
    invariant carrying.are_still_had(left, lots[..at], stock.as_of)
    invariant every schedule: Schedule {
      if identical(schedule.kitchen.lots, lots)
          and laws.are_distinct(lots.map(other => other.name))
          and carrying.is_stock_of(stock, schedule) {
        every done in left { carrying.has_its_pieces(done, schedule, stock.as_of) }
      }
    }

    if is_over(lot, stock.as_of) { continue }
    carried = with_lines(lot, lines.get(lot.name) else [])
    left.push(carried)
  }

  left
}

pub spec fn are_one_at_a_time(tasks: [Task]) -> Bool {
  every later in 0..tasks.size {
    every earlier in 0..later {
      tasks[earlier].supervisor != tasks[later].supervisor
        or laws.are_apart(tasks[earlier].span, tasks[later].span)
    }
  }
}

fn is_over(lot: Lot, start: Moment) -> Bool {
  lot.source is :rented(offered) and offered.end <= start
}

fn with_lines(lot: Lot, lines: [StockLine]) -> Lot {
  claim identical(result, Lot { ..lot, pieces: result.pieces })
  claim carrying.gives_only_differences(result)
  claim every kitchen: Kitchen, group: Group, as_of: Moment {
    if kitchen.lots.get(group.lot) == lot and are_lines_for(lines, kitchen, group, as_of) {
      carrying.carries(result, kitchen, group, as_of)
    }
  }

  Lot { ..lot, pieces: lines.filter_map(line => entry_for(line, lot)) }
}

// The lines, which are all of one lot, give the state of each of a group's pieces.
spec fn are_lines_for(lines: [StockLine], kitchen: Kitchen, group: Group, as_of: Moment) -> Bool {
  every number in group.pieces.first..=group.pieces.last {
    (carrying.is_state(none, kitchen, group, as_of)
        or any line in lines { line.numbers.first <= number <= line.numbers.last })
      and every line in lines {
        if line.numbers.first <= number <= line.numbers.last {
          carrying.is_state(line.state, kitchen, group, as_of)
        }
      }
  }
}

// What's the same as the lot is left out, or it would override a correction to the lot.
fn entry_for(line: StockLine, lot: Lot) -> Difference? {
  entry = match line.state {
    :owned(state) => Difference {
      numbers: line.numbers,
      status: if state.status == lot.status { none } else { state.status },
      idle_since: if lot.source == :owned(state.idle_from) { none } else { state.idle_from },
      ready_at: state.ready_at,
    }
    :rented(ready_at) => Difference { numbers: line.numbers, ready_at }
  }

  if entry == Difference { numbers: line.numbers } { none } else { entry }
}

// A task that's under way becomes time away, which holds whatever hours are added later.
fn hours_left(supervisor: Supervisor, tasks: [Task], start: Moment) -> Supervisor {
  proved require are_one_at_a_time(tasks)
  claim carrying.are_hours_left(result, supervisor, tasks, start)
  claim carrying.is_away_while_busy(result, tasks, start)

  var away = supervisor.away.filter(absence => absence.end > start)
  under_way = tasks.first_where(
    task => task.span.start < start < task.span.end and task.supervisor == supervisor.name
  )
  if under_way is some(task) { away.push(Span { start, end: task.span.end }) }

  available = supervisor.available.filter(shift => shift.end > start)
  Supervisor { ..supervisor, available, away }
}
