// Tries by brute force every exchange of later events and tasks between two of our own pieces.
// Like the audit, it reads only the kitchen and the plan.
import random
import ./audit { audit_plan, entry_for, includes, is_permitted, procedure_of, size_of }
import ./kitchen { Kitchen, Lot }
import ./plan { Plan }
import ./planner { make_plan }
import ./random_kitchens { staggered_kitchen }
import ./rules { Food, Procedure, Status }
import ./samples { event, hours, ovens }
import ./span { Span }

data Step { span: Span, action: Action }
type Action = convert(Procedure) | go_out(Status) | serve(Food)

data Piece { lot: Lot, number: Int, steps: List<Step> }

fn piece_of(kitchen: Kitchen, planned: Plan, lot: Lot, number: Int) -> Piece {
  tasks = planned.tasks.filter_map(task => {
    if not task.selections.any(selection => includes(selection, lot, number)) { return none }
    Step { span: task.span, action: :convert(procedure_of(kitchen, task)) }
  })

  trips = planned.lists.filter_map(list => {
    item = try list.items.first_where(item => includes(item.selection, lot, number))
    Step { span: list.span, action: :go_out(item.status) }
  })

  Piece { lot, number, steps: (tasks + trips).sorted_by(step => step.span.start) }
}

// Whether the piece could go through these steps in place of its own, with every wait kept, and
// no task that leads to no event.
fn Piece.could_do(self, kitchen: Kitchen, steps: [Step]) -> Bool {
  :owned(since) = @lot.source else panic("it's our own")
  entry = entry_for(@lot, @number)
  var status = entry?.status else @lot.status, last_used = entry?.idle_since else since
  var free_at = max(last_used, entry?.ready_at else last_used)
  for step in steps {
    is_possible = match step.action {
      :convert(procedure) =>
        procedure.from == status and step.span.start >= last_used + procedure.wait_before
      :go_out(wanted) => wanted == status
      :serve(food) => is_permitted(kitchen, @lot.kind, status, food)
    }

    if not is_possible or step.span.start < free_at { return false }
    free_at = step.span.end
    if step.action is :convert(procedure) {
      status = procedure.to
      free_at += procedure.wait_after
    } else {
      last_used = step.span.end
    }
  }

  steps.last()?.action is not some(:convert(_))
}

fn Piece.is_free(self, kitchen: Kitchen, steps: [Step], wanted: Step) -> Bool {
  @could_do(kitchen, (steps + [wanted]).sorted_by(step => step.span.start))
}

// Whether some trade leaves more of the two pieces free as they are.
fn gain_by_trading(kitchen: Kitchen, one: Piece, other: Piece, wanted: Step) -> Bool {
  free_count = [one, other].count(piece => piece.is_free(kitchen, piece.steps, wanted))
  for cut in 0..=one.steps.size {
    for other_cut in 0..=other.steps.size {
      ours = one.steps[..cut] + other.steps[other_cut..]
      theirs = other.steps[..other_cut] + one.steps[cut..]
      if not one.could_do(kitchen, ours) or not other.could_do(kitchen, theirs) { continue }
      freed = Int(one.is_free(kitchen, ours, wanted)) + Int(other.is_free(kitchen, theirs, wanted))
      if freed > free_count { return true }
    }
  }

  false
}

// How many pieces are free as they are, and whether one trade would free another.
fn survey(kitchen: Kitchen, planned: Plan, span: Span, food: Food) -> (Int, Bool) {
  wanted = Step { span, action: :serve(food) }
  pieces = kitchen.lots.flat_map(
    lot => List.filled_by(lot.quantity, index => piece_of(kitchen, planned, lot, index + 1))
  )
  can_gain = any later in 0..pieces.size {
    any earlier in 0..later {
      gain_by_trading(kitchen, pieces[earlier], pieces[later], wanted)
    }
  }

  (pieces.count(piece => piece.is_free(kitchen, piece.steps, wanted)), can_gain)
}

// All that a plan says of its tasks, but for which pieces are in them.
fn timetable(planned: Plan) -> List<(Text, Text, Span, Int)> {
  planned.tasks.map(
    task => (task.procedure, task.supervisor, task.span, task.selections.sum(size_of))
  )
}

fn with_last(kitchen: Kitchen, span: Span, food: Food, quantity: Int) -> Kitchen {
  Kitchen { ..kitchen, events: kitchen.events + [event("last", 99, span, [ovens(food, quantity)])] }
}

// Adds a last event to a random kitchen, if a trade would free a piece for it. Returns whether so.
fn check_trades(seed: u64) -> Bool {
  var rng = random.new(~seed)
  food: Food = if rng.below(4) == 0 { :dairy } else { :meat }
  start = rng.below(30)
  span = hours(start, start + 1 + rng.below(30))
  kitchen = staggered_kitchen(seed)
  before = make_plan(kitchen)
  (free_count, can_gain) = survey(kitchen, before, span, food)
  if not can_gain { return false }

  // An event that needs just the piece that the trade frees adds no task and no shortage.
  modest = with_last(kitchen, span, food, free_count + 1)
  planned = make_plan(modest)
  expect planned.shortages == before.shortages and timetable(planned) == timetable(before)
  audit_plan(modest, planned)

  // One that needs more than we own leaves no trade to be made.
  greedy = with_last(kitchen, span, food, 99)
  expect survey(greedy, make_plan(greedy), span, food) == (0, false)
  true
}

test "no event converts or goes short while a trade would free a piece, and no trade does harm" {
  set_time_limit(120s)
  var trade_count = 0
  for seed in 0..20_000 { trade_count += Int(check_trades(u64(seed))) }
  expect trade_count > 500
}

test "no trade is missed if a piece keeps its task, or is free in a status that's no use" {
  expect check_trades(each(88541, 620880, 874646, 935709))
}

test "no trade is missed where a longer chain would have used one piece twice" {
  expect check_trades(2232344)
}
