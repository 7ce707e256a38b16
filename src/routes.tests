import ./rules { Procedure }
import ./samples { burn_out, hour, hours, kitchen_with }

// When the work is done, to make a meat oven that was last used at hour 0 dairy.
fn to_dairy(procedures: [Procedure], deadline: Int, roster: Roster = Roster.new()) -> List<Span>? {
  idle = Idle { status: :meat, since: hour(0) }
  route = try find(kitchen_with([], [], procedures), roster, "oven", idle, :dairy, hour(deadline))
  route.map(session => session.span)
}

test "both waits and the work have to fit" {
  expect to_dairy([burn_out(:meat, :dairy)], 27) == [hours(24, 26)]
  expect to_dairy([burn_out(:meat, :dairy)], 26) is none
}

test "a procedure only works in its own direction, and on its own kinds" {
  expect to_dairy([burn_out(:dairy, :meat)], 100) is none
  expect to_dairy([Procedure { ..burn_out(:meat, :dairy), kinds: ["warmer"] }], 100) is none
}

test "two procedures are chained only if no single one will do" {
  chain = [burn_out(:meat, :neutral), burn_out(:neutral, :dairy)]
  expect to_dairy(chain, 30) == [hours(24, 26), hours(27, 29)]
  expect to_dairy(chain, 29) is none
  expect to_dairy(chain + [burn_out(:meat, :dairy)], 30) == [hours(27, 29)]
}

test "a planned session is joined before a new one is opened" {
  var roster = Roster.new()
  roster.add([Session { procedure: 0, supervisor: 0, span: hours(30, 32) }], 1)
  expect to_dairy([burn_out(:meat, :dairy, batch: 2)], 100, roster) == [hours(30, 32)]
  expect to_dairy([burn_out(:meat, :dairy, batch: 1)], 100, roster) == [hours(97, 99)]
}

test "a wait or a job that's longer than the calendar never fits" {
  ages = Duration.from_seconds(Int.max_value())
  usual = burn_out(:meat, :dairy)
  expect to_dairy([Procedure { ..usual, wait_before: ages }], 100) is none
  expect to_dairy([Procedure { ..usual, work: ages }], 100) is none
  expect to_dairy([Procedure { ..usual, wait_after: ages }], 100) is none
}

test "the first listed procedure that fits is used, even if another could go later" {
  usual = burn_out(:meat, :dairy, batch: 2)
  quick = Procedure { ..usual, work: 1h, wait_after: 0s }
  expect to_dairy([usual, quick], 100) == [hours(97, 99)]
  expect to_dairy([usual, quick], 26) == [hours(25, 26)]

  var roster = Roster.new()
  roster.add([Session { procedure: 0, supervisor: 0, span: hours(30, 32) }], 1)
  roster.add([Session { procedure: 1, supervisor: 0, span: hours(40, 41) }], 1)
  expect to_dairy([usual, quick], 100, roster) == [hours(30, 32)]
}
