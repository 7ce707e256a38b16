import server/scenarios { run_command }
import ./inputs { Input, week }
import ./main { printed, with_tool }
import ./random_kitchens { Sample }
import ./samples { at }

pub fn week_with(original: Str, replacement: Str) -> Kitchen {
  expect week.contains(original)
  parse(week.replace(original, replacement)).kitchen
}

test "the demo is read in its own time zone" {
  kitchen = parse(week).kitchen
  expect kitchen.start == at("2027-01-10T13:00:00Z")
  expect kitchen.lots[0].source == :owned(kitchen.start)
  expect kitchen.rules.no_work
    == [Span { start: at("2027-01-15T19:00:00Z"), end: at("2027-01-16T23:00:00Z") }]

  burn_out = kitchen.rules.procedures[0]
  expect (burn_out.wait_before, burn_out.work, burn_out.wait_after) == (24h, 2h, 1h)
}

test "a lot can say when it was last used" {
  kitchen = week_with(`"quantity": 400`, `"quantity": 400, "idle_since": "2027-01-07 23:00"`)
  expect kitchen.lots[2].source == :owned(at("2027-01-08T04:00:00Z"))
}

test "a misspelled field, an unknown status or a quantity out of range is refused" {
  expect week_with("wait_before", "wait_befor") fails json.Error { .. }
  expect week_with(`"to": "dairy"`, `"to": "fish"`) fails json.Error { .. }
  expect week_with("400", each("0", "-1", "4294967296")) fails json.Error {
    path: "owned[2].quantity",
    ..,
  }
}

test "a misspelled wait gets no plan, and a message that names it" with scenarios {
  with_tool(() => {
    outcome = run_command("", input: week.replace("wait_before", "wait_befor"))
    expect outcome.exit_code == 2 and outcome.stdout.is_empty()
    expect outcome.stderr.contains("wait_befor")
  })
}

test "a refusal names the text that's at fault" {
  (original, replacement, message) = each(
    ("America/New_York", "Chelm", `"Chelm" isn't a time zone`),
    ("2027-01-13 10:00", "noon", `"noon" isn't a time`),
    ("2027-01-10 08:00", "2026-11-01 01:30", `the clocks skip or repeat "2026-11-01 01:30"`),
    ("2027-01-14 18:00", "2027-01-11 08:00", `"Acme china" has an`),
    ("2027-01-15 16:00", "2027-01-15 07:00", `"Rabbi Levi" has an`),
    (`"1h"`, `"30s"`, `"30s" isn't a wait`),
    ("15m", "0m", `"0m" isn't a time for work`),
  )

  _ = week_with(original, replacement) catch e {
    expect "{e}".starts_with(message)
    return
  }

  panic("the mistake was accepted")
}

test "a kitchen is read just as it was written" {
  sample = each(Sample.all)
  for seed in 0..300 {
    var kitchen = sample.kitchen(u64(seed))
    kitchen.rules.no_work = []
    for edit supervisor in kitchen.supervisors { supervisor.weekly = [] }
    kitchen.lots.sort_by(lot => lot.source is :rented(_))
    expect parse(Input.of(kitchen).json()).kitchen == kitchen
  }
}

test "a mistake in a lot's pieces is refused, by a message that names the lot" with scenarios {
  (quantity, lot, entries) = each(
    (
      3,
      "Convection oven",
      `{"first": 1, "last": 3, "status": "dairy"}, {"first": 3, "ready_at": "2027-01-11 08:00"}`,
    ),
    (3, "Convection oven", `{"first": 0}`),
    (3, "Convection oven", `{"first": -1, "last": 2}`),
    (3, "Convection oven", `{"first": 4}`),
    (3, "Convection oven", `{"first": 1, "last": 4294967296}`),
    (3, "Convection oven", `{"first": 2, "last": 1}`),
    (100, "Acme china", `{"first": 101}`),
    (100, "Acme china", `{"first": 1, "status": "meat"}`),
    (100, "Acme china", `{"first": 1, "idle_since": "2027-01-11 08:00"}`),
  )

  field = "\"meat\", \"quantity\": {quantity}"
  (stock, events) = week.cut_text(`"events"`)
  input = stock.replace(field, "{field}, \"pieces\": [{entries}]") + `"events"` + (events else "")
  with_tool(() => {
    outcome = run_command("", input)
    expect outcome.exit_code == 2 and outcome.stdout.is_empty()
    expect outcome.stderr.starts_with("kosher-plan: \"{lot}\" ")
  })
}

test "damaged input is planned or refused, and never panics" (position: u16, new_byte: u8?) {
  var input = copy week.bytes
  index = Int(position) % input.size
  if new_byte is some(byte) { input[index] = byte } else { input.truncate(index) }
  _ = printed(input) catch _ { return }
}
