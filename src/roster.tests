import ./kitchen { Supervisor }
import ./samples { burn_out, hours, kitchen_with }

fn kitchen_with_batches_of_three() -> Kitchen { kitchen_with([], [], [burn_out(:meat, :dairy, 3)]) }

fn session_at(start: Int, supervisor: Size = 0) -> Session {
  Session { procedure: 0, supervisor, span: hours(start, start + 2) }
}

test "a new session goes before other work and times of no work" {
  var kitchen = kitchen_with_batches_of_three(), roster = Roster.new()
  kitchen.rules.no_work = [hours(10, 17)]
  roster.add([session_at(18), session_at(7)], 1)
  expect roster.latest_to_open(kitchen, 0, hours(5, 21)) == session_at(5)
  expect roster.latest_to_open(kitchen, 0, hours(6, 21)) is none
}

test "a new session needs one supervisor for all of its work" {
  var kitchen = kitchen_with_batches_of_three()
  kitchen.supervisors = [
    Supervisor { name: "Levi", available: [hours(0, 2), hours(8, 9)] },
    Supervisor { name: "Stern", available: [hours(4, 6), hours(9, 10)] },
  ]
  expect Roster.new().latest_to_open(kitchen, 0, hours(0, 20)) == session_at(4, supervisor: 1)
  expect Roster.new().latest_to_open(kitchen, 0, hours(0, 5)) == session_at(0)
}

test "a session can be joined until it's full, and is canceled once it's empty" {
  kitchen = kitchen_with_batches_of_three()
  session = session_at(0)
  var roster = Roster.new()
  roster.add([session], 3)
  expect roster.latest_to_join(kitchen, 0, session.span) is none

  roster = roster.without([session], 1)
  expect roster.latest_to_join(kitchen, 0, session.span) == session
  expect roster.latest_to_open(kitchen, 0, session.span) is none

  roster = roster.without([session], 2)
  expect roster.latest_to_open(kitchen, 0, session.span) == session
}
