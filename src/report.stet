// Writes a plan for the kitchen's staff to read.
import unicode
import zone { Zone }
import ./losses { Loss }
import ./pieces { Pieces }
import ./plan { EquipmentList, Plan, Selection, Shortage, Task }
import ./rules { Food }
import ./stock { Stock, StockLine }
import ./time_text

pub fn text(plan: Plan, local: Zone) -> Text {
  sections = [
    section("EQUIPMENT", plan.lists.map(list => list_text(list, local)).join("")),
    section("CONVERSIONS", plan.tasks.map(task => task_text(task, local)).join("")),
    section("SHORTAGES", plan.shortages.map(shortage_text).join("")),
  ]
  sections.join("\n")
}

pub fn losses_text(lost: [Loss]) -> Text {
  lines = lost.map(loss => lack_text(loss.event, loss.quantity, loss.kind, loss.food))
  section("SHORTER IF PLANNED AGAIN", lines.join(""))
}

// The name of something that has a time for which there's no local date.
pub data OffTheCalendar { name: Text }

pub OffTheCalendar is Shown {
  fn text(self) -> Text { "\"{@name}\" has a time outside the years 0 to 9999" }
}

pub fn stock_text(stock: Stock, local: Zone) -> Text {
  body = stock.lines.map(pieces => line(stock_line_text(pieces, local))).join("")
  section("STOCK at {moment_text(stock.as_of, local, "--as-of")}", body)
}

fn stock_line_text(pieces: StockLine, local: Zone) -> Text {
  var shown = "{pieces.lot} {pieces_text(pieces.numbers)}: "
  match pieces.state {
    :rented(ready_at) => shown.add("rented, ready at {moment_text(ready_at, local, pieces.lot)}")
    :owned(state) => {
      shown.add(state.status.name)
      if state.was is some(was) { shown.add(" (was {was.name})") }
      shown.add(", idle from {moment_text(state.idle_from, local, pieces.lot)}")
      if state.ready_at is some(ready_at) {
        shown.add(", ready at {moment_text(ready_at, local, pieces.lot)}")
      }
    }
  }

  shown
}

fn moment_text(moment: Moment, local: Zone, name: Str) -> Text {
  time_text.show(local, moment) else fail OffTheCalendar { name }
}

fn section(title: Str, body: Str) -> Text {
  "{title}\n{if body.is_empty() { "none\n" } else { body }}"
}

fn list_text(list: EquipmentList, local: Zone) -> Text {
  rows = list.items.map(item => {
    source = if item.is_rented { "rented " } else { "" }
    purpose = if item.food.name == item.status.name { "" } else { ", for {item.food.name} food" }
    row(item.selection, "{source}{item.status.name} {item.selection.kind}{purpose}")
  })

  line("{list.event}: {time_text.show_span(local, list.span)}") + indented_table(rows)
}

fn task_text(task: Task, local: Zone) -> Text {
  change = "{task.from.name} to {task.to.name}"
  line("{task.procedure} ({change}), {task.supervisor}: {time_text.show_span(local, task.span)}")
    + indented_table(task.selections.map(selection => row(selection, selection.kind)))
}

fn shortage_text(shortage: Shortage) -> Text {
  lack_text(shortage.event, shortage.quantity, shortage.kind, shortage.food)
}

fn lack_text(event: Str, quantity: Int, kind: Str, food: Food) -> Text {
  line("{event}: {quantity} x {kind} for {food.name} food")
}

fn row(selection: Selection, description: Str) -> List<Text> {
  numbers = selection.numbers.map(pieces_text).join(", ")
  ["{selection.count()} x", description, "{selection.lot} {numbers}"]
}

fn pieces_text(pieces: Pieces) -> Text {
  if pieces.count() == 1 { "#{pieces.first}" } else { "#{pieces.first}-{pieces.last}" }
}

// Names come from the input, and mustn't be able to add a line of their own. A table of one cell
// cleans them just as the rows below a heading are cleaned.
fn line(content: Text) -> Text { unicode.format_table([[content]], []) }

fn indented_table(rows: [List<Text>]) -> Text {
  unicode.format_table(rows, [:right]).lines().map(content => "  {content}\n").join("")
}
