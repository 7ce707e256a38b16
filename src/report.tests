// Reads the printed page back as the staff would, with none of the code that wrote it.
import tzdata
import server/scenarios { CommandResult, run_command }
import ./inputs {
  Input, LotInput, ProcedureInput, SupervisorInput, UseInput, booking, january, need, week,
}
import ./main { printed, with_tool }
import ./plan { Item }
import ./planner { make_plan }
import ./random_kitchens { random_kitchen }
import ./rules { Food, Status }
import ./span { Span }

// Darwin's clocks are always nine and a half hours ahead.
fn read_moment(day: Str, clock: Str) -> Moment {
  written = zone.parse("%a %F %H:%M %z", "{day} {clock} +0930") else panic("that's a time")
  written.moment() else panic("it has an offset")
}

fn around(whole: Str, separator: Str) -> (Text, Text) {
  [before, after] = whole.split_text(separator).list() else panic("the separator appears once")
  (before, after)
}

fn read_number(digits: Str) -> Int { digits.to_int() else panic("that's a number") }

fn read_status(word: Str) -> Status { Status.from_name(word) else panic("that's a status") }

fn read_food(word: Str) -> Food { Food.from_name(word) else panic("that's a food") }

// As in "Sun 2027-01-17 07:00 to 16:00", which names a second day only if it ends on another.
fn read_span(written: Str) -> Span {
  (from, until) = around(written, " to ")
  (day, clock) = from.cut_last(' ')
  start = read_moment(day, clock else panic("a day has a time"))
  (first_words, last_word) = until.cut_last(' ')
  end_clock = last_word else return Span { start, end: read_moment(day, until) }
  expect first_words != day
  Span { start, end: read_moment(first_words, end_clock) }
}

// As in "#1" or "#3-5".
fn read_pieces(written: Str) -> Pieces {
  (first, last) = (written.strip_prefix("#") else panic("a number has its sign")).cut('-')
  Pieces { first: read_number(first), last: read_number(last else first) }
}

// As in "4 x  meat oven  Convection oven #1, #3-5". The description is "meat oven".
data Row { description: Text, lot: Text, numbers: List<Pieces> }

fn read_row(written: Str) -> Row {
  cells = written.split_text("  ").map(cell => cell.trim()).filter(cell => not cell.is_empty())
  [count, description, pieces] = cells else panic("a row has three columns")
  numbers_at = pieces.find('#') else panic("a row has numbers")
  numbers = pieces[numbers_at..].split_text(", ").map(read_pieces)
  expect count == "{numbers.sum(range => range.last + 1 - range.first)} x"
  Row { description, lot: pieces[..numbers_at].trim(), numbers }
}

fn read_item(written: Row) -> Item {
  (equipment, purpose) = written.description.cut_text(", for ")
  [status, kind] = equipment.trim_prefix("rented ").words().list() else panic("a status and a kind")
  Item {
    selection: Selection { lot: written.lot, kind, numbers: written.numbers },
    status: read_status(status),
    food: read_food(purpose?.trim_suffix(" food") else status),
    is_rented: equipment.starts_with("rented "),
  }
}

// A line that isn't indented, and the rows below it.
data Entry { heading: Text, rows: List<Row> = [] }

fn read_section(title: Str, written: Str) -> List<Entry> {
  lines = written.lines()
  expect lines[0] == title and lines.size > 1
  var entries = List<Entry>()
  if lines[1..] == ["none"] { return entries }
  for written_line in lines[1..] {
    if written_line.starts_with("  ") {
      entries[entries.size - 1].rows.push(read_row(written_line))
    } else {
      entries.push(Entry { heading: written_line })
    }
  }

  entries
}

fn read_list(entry: Entry) -> EquipmentList {
  (event, when) = around(entry.heading, ": ")
  EquipmentList { event, span: read_span(when), items: entry.rows.map(read_item) }
}

fn read_task(entry: Entry) -> Task {
  (what, when) = around(entry.heading, ": ")
  (work, supervisor) = around(what, "), ")
  (procedure, change) = around(work, " (")
  (from, to) = around(change, " to ")
  Task {
    procedure,
    from: read_status(from),
    to: read_status(to),
    supervisor,
    span: read_span(when),
    selections: entry.rows.map(written => {
      Selection { lot: written.lot, kind: written.description, numbers: written.numbers }
    }),
  }
}

fn read_shortage(entry: Entry) -> Shortage {
  (event, what) = around(entry.heading, ": ")
  [count, "x", kind, "for", food, "food"] = what.words().list() else panic("that's a shortage")
  Shortage { event, kind, food: read_food(food), quantity: read_number(count) }
}

fn read_page(page: Str) -> Plan {
  [lists, tasks, shortages] = page.split_text("\n\n").list() else panic("there are three sections")
  Plan {
    lists: read_section("EQUIPMENT", lists).map(read_list),
    tasks: read_section("CONVERSIONS", tasks).map(read_task),
    shortages: read_section("SHORTAGES", shortages).map(read_shortage),
  }
}

test "the printed page reads back as the very plan that it was made from" {
  darwin = tzdata.load("Australia/Darwin") else panic("that's a zone")
  var scattered_count = 0
  for seed in 0..500 {
    planned = make_plan(random_kitchen(u64(seed)))
    expect read_page(text(planned, darwin)) == planned
    items = planned.lists.flat_map(list => list.items)
    scattered_count += items.count(item => item.selection.numbers.size > 1)
  }

  // Some rows have to have a gap in their numbers, or nothing would show how that's printed.
  expect scattered_count > 0
}

test "a list says what a substitute is for" {
  source = week
    .replace(`"foods": ["meat"]`, `"foods": ["meat", "neutral"]`)
    .replace(`"food": "dairy"`, `"food": "neutral"`)
  expect printed(source).contains("1 x  meat oven, for neutral food")
}

test "the page shows a rented substitute, and a shortage of a kind that nothing names"
    with scenarios {
  acme = LotInput { name: "Acme oven", from: "2027-01-10 08:00", until: "2027-01-17 08:00" }
  var input = Input {
    owned: [LotInput { name: "Meat oven" }, LotInput { name: "Pareve oven", status: :neutral }],
    rentals: [acme],
    events: [
      booking("Roth kiddush", 1, january("12 12:00", "12 18:00"), [need(1, :neutral)]),
      booking("Katz lunch", 1, january("12 10:00", "12 16:00"), [need(3, :neutral)]),
    ],
  }

  input.events[1].needs.push(need(1, :neutral, "urn"))
  for status in [Status.meat, Status.neutral] {
    input.uses.push(UseInput { kinds: ["oven"], status, foods: ["neutral"] })
  }

  page = """
    EQUIPMENT
    Roth kiddush: Tue 2027-01-12 12:00 to 18:00
      1 x  neutral oven  Pareve oven #1
    Katz lunch: Tue 2027-01-12 10:00 to 16:00
      1 x  meat oven, for neutral food         Meat oven #1
      1 x  rented meat oven, for neutral food  Acme oven #1

    CONVERSIONS
    none

    SHORTAGES
    Katz lunch: 1 x oven for neutral food
    Katz lunch: 1 x urn for neutral food

    """
  with_tool(() => {
    expect run_command("", input: input.json()) == CommandResult { exit_code: 1, stdout: page }
  })
}

test "the page shows a batch from two lots, and supervisors who work side by side" with scenarios {
  available = [january("12 10:00", "12 12:00")]
  input = Input {
    procedures: [ProcedureInput { name: "Kasher", wait_before: "24h", work: "2h", batch: 3 }],
    supervisors: [SupervisorInput { available }, SupervisorInput { name: "Stern", available }],
    owned: [LotInput { name: "Old oven", quantity: 2 }, LotInput { name: "New oven", quantity: 9 }],
    events: [booking("Brunch", 1, january("13 08:00", "13 14:00"), [need(7, :dairy)])],
  }

  page = """
    EQUIPMENT
    Brunch: Wed 2027-01-13 08:00 to 14:00
      2 x  dairy oven  Old oven #1-2
      4 x  dairy oven  New oven #1-4

    CONVERSIONS
    Kasher (meat to dairy), Levi: Tue 2027-01-12 10:00 to 12:00
      2 x  oven  Old oven #1-2
      1 x  oven  New oven #1
    Kasher (meat to dairy), Stern: Tue 2027-01-12 10:00 to 12:00
      3 x  oven  New oven #2-4

    SHORTAGES
    Brunch: 1 x oven for dairy food

    """
  with_tool(() => {
    expect run_command("", input: input.json()) == CommandResult { exit_code: 1, stdout: page }
  })
}
