// These tests run the real main on a simulated machine.
import server/scenarios { CommandResult, run_command, start_command }

const week: Str = embed "../demo/week.json"
const week_plan: Str = embed "../demo/week.txt"

fn with_tool(scene: fn()) {
  scenarios.run(main, autostart: false, files: [("week.json", week)], scene)
}

test "the demo week is planned, from a file or from standard input" with scenarios {
  expected = CommandResult { exit_code: 1, stdout: week_plan }
  with_tool(() => {
    expect run_command("week.json") == expected
    expect run_command("", input: week) == expected
  })
}

test "a plan with no shortage exits with 0" with scenarios {
  with_tool(() => {
    outcome = run_command("", input: week.replace("220", "200"))
    expect outcome.exit_code == 0 and outcome.stdout.ends_with("SHORTAGES\nnone\n")
  })
}

test "bad input gets a message and no plan" with scenarios {
  with_tool(() => {
    expect run_command("x")
      == CommandResult { exit_code: 2, stderr: "kosher-plan: \"x\": no such file or folder\n" }
    expect run_command("", input: week.replace("Roth", "Katz"))
      == CommandResult { exit_code: 2, stderr: "kosher-plan: \"Katz wedding\" is listed twice\n" }
  })
}

test "lost output exits with 3" with scenarios {
  with_tool(() => {
    process = start_command("week.json")
    process.close_output()
    expect process.wait_for_exit(1m) == 3
  })
}

fn printed(source: [u8]) -> Text {
  file = kitchen_file.parse(source)
  report.text(planner.make_plan(file.kitchen), file.local)
}

test "a list says what a substitute is for" {
  source = week
    .replace(`"foods": ["meat"]`, `"foods": ["meat", "neutral"]`)
    .replace(`"food": "dairy"`, `"food": "neutral"`)
  expect printed(source).contains("1 x  meat oven, for neutral food")
}

test "a time that the clocks show twice is printed with its offset" {
  source = week.replace("2027-01-17 16:00", "2027-11-07 01:30 -0400")
  expect printed(source).contains("to Sun 2027-11-07 01:30 -0400\n")
}

test "a name can't start a line of its own" {
  expect not printed(week.replace(each("wedding", "china", "Levi"), `\nforged`))
    .contains("\nforged")
}

test "the invisible marks that come with pasted Hebrew are left out, wherever a name is printed" {
  name = each("wedding", "china", "Levi", "Burn out", "dish set")
  mark = each(`\u200f`, `\u200e`)
  expect printed(week.replace(name, "חתונה{mark}")) == printed(week.replace(name, "חתונה"))
}

test "damaged input is planned or refused, and never panics" (position: u16, new_byte: u8?) {
  var input = copy week.bytes
  index = Int(position) % input.size
  if new_byte is some(byte) { input[index] = byte } else { input.truncate(index) }
  _ = printed(input) catch _ { return }
}

test "a plan with no events is empty, and an event before the start is refused" with scenarios {
  (settings, _) = week.cut_text(`"events"`)
  with_tool(() => {
    expect run_command("", input: settings + `"events": []}`) == CommandResult {
      exit_code: 0,
      stdout: "EQUIPMENT\nnone\n\nCONVERSIONS\nnone\n\nSHORTAGES\nnone\n",
    }

    expect run_command("", input: week.replace("2027-01-10 08:00", "2027-01-12 12:01"))
      == CommandResult {
        exit_code: 2,
        stderr: "kosher-plan: \"Katz wedding\" begins before the plan starts\n",
      }
  })
}

test "an unknown option exits with 2 and prints no plan" with scenarios {
  with_tool(() => {
    outcome = run_command("--fast week.json")
    expect outcome.exit_code == 2
      and outcome.stdout.is_empty()
      and outcome.stderr.contains("--fast")
  })
}
