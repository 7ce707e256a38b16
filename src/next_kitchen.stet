// Makes the kitchen that the next plan starts from.
import ./kitchen { Difference, Kitchen, Lot, Supervisor }
import ./plan { Task }
import ./span { Span }
import ./stock { Stock, StockLine }

pub fn of(kitchen: Kitchen, tasks: [Task], stock: Stock) -> Kitchen {
  start = stock.as_of
  lines = stock.lines.group_by(line => line.lot)
  under_way = tasks.filter(task => task.span.start < start < task.span.end)
  Kitchen {
    start,
    rules: kitchen.rules,
    supervisors: kitchen.supervisors.map(supervisor => hours_left(supervisor, under_way, start)),
    lots: kitchen.lots
      .filter(lot => not is_over(lot, start))
      .map(lot => Lot { ..lot, pieces: (lines.get(lot.name) else []).map(entry_for) }),
    events: kitchen.events.filter(event => event.span.start >= start),
  }
}

fn is_over(lot: Lot, start: Moment) -> Bool {
  lot.source is :rented(offered) and offered.end <= start
}

fn entry_for(line: StockLine) -> Difference {
  match line.state {
    :owned(state) => Difference {
      numbers: line.numbers,
      status: state.status,
      idle_since: state.idle_from,
      ready_at: state.ready_at,
    }
    :rented(ready_at) => Difference { numbers: line.numbers, ready_at }
  }
}

// What comes before a task that's under way is over, so only the hours after it are left.
fn hours_left(supervisor: Supervisor, under_way: [Task], start: Moment) -> Supervisor {
  available = if under_way.first_where(task => task.supervisor == supervisor.name) is some(task) {
    supervisor.available.filter_map(
      shift => Span.between(max(shift.start, task.span.end), shift.end)
    )
  } else {
    supervisor.available.filter(shift => shift.end > start)
  }

  Supervisor { name: supervisor.name, available }
}
