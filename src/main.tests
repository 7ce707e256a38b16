// The command itself: where its input comes from, and its exit codes. Other subjects have test
// files of their own, which run the command through the helpers here.
import server/scenarios { CommandResult, run_command, start_command, write_file }
import ./inputs { week }

pub const week_plan: Str = embed "../demo/week.txt"

// Runs the real main on a simulated machine, where week.json is the demo.
pub fn with_tool(scene: fn()) {
  scenarios.run(main, autostart: false, files: [("week.json", week)], scene)
}

// The page for an input, without the machine.
pub fn printed(source: [u8]) -> Text {
  file = kitchen_file.parse(source)
  report.text(planner.make_plan(file.kitchen), file.local)
}

pub fn printed_as_of(source: [u8], as_of: Str) -> Text {
  prepare(kitchen_file.parse(source), Options { file: none, as_of, save: none }).page
}

test "the demo week is planned, from a file or from standard input" with scenarios {
  expected = CommandResult { exit_code: 1, stdout: week_plan }
  with_tool(() => {
    expect run_command("week.json") == expected
    expect run_command("", input: week) == expected
  })
}

test "a plan with no shortage exits with 0" with scenarios {
  with_tool(() => {
    outcome = run_command("", input: week.replace("220", "200"))
    expect outcome.exit_code == 0 and outcome.stdout.ends_with("SHORTAGES\nnone\n")
  })
}

test "bad input gets a message and no plan" with scenarios {
  with_tool(() => {
    expect run_command("x")
      == CommandResult { exit_code: 2, stderr: "kosher-plan: \"x\": no such file or folder\n" }
    expect run_command("", input: week.replace("Roth", "Katz"))
      == CommandResult { exit_code: 2, stderr: "kosher-plan: \"Katz wedding\" is listed twice\n" }
  })
}

test "lost output exits with 3" with scenarios {
  with_tool(() => {
    process = start_command("week.json")
    process.close_output()
    expect process.wait_for_exit(1m) == 3
  })
}

test "a plan with no events is empty, and an event before the start is refused" with scenarios {
  (settings, _) = week.cut_text(`"events"`)
  with_tool(() => {
    expect run_command("", input: settings + `"events": []}`) == CommandResult {
      exit_code: 0,
      stdout: "EQUIPMENT\nnone\n\nCONVERSIONS\nnone\n\nSHORTAGES\nnone\n",
    }

    expect run_command("", input: week.replace("2027-01-10 08:00", "2027-01-12 12:01"))
      == CommandResult {
        exit_code: 2,
        stderr: "kosher-plan: \"Katz wedding\" begins before the plan starts\n",
      }
  })
}

test "an unknown option exits with 2 and prints no plan" with scenarios {
  with_tool(() => {
    outcome = run_command("--fast week.json")
    expect outcome.exit_code == 2
      and outcome.stdout.is_empty()
      and outcome.stderr.contains("--fast")
  })
}

const readme: Str = embed "../README.md"

// The first block of README.md that's marked as being in a language.
fn readme_block(language: Str) -> Str {
  (_, rest) = readme.cut_text("```{language}\n")
  (rest else panic("there's such a block")).cut_text("```").0
}

test "the first plan in README.md runs as shown" with scenarios {
  with_tool(() => {
    write_file("brunch.json", readme_block("json"))
    expect run_command("brunch.json")
      == CommandResult { exit_code: 1, stdout: readme_block("text") }
  })
}
