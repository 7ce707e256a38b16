// kosher-plan [FILE]
//
// Reads a kitchen from a file or standard input, and prints its plan.
import cli
import io
import system
import ./kitchen_file
import ./planner
import ./report

// Shares a kosher caterer's equipment among events. Exits with 1 if any event is left short.
data Options {
  file: cli.File?,  // the kitchen, in JSON (default: standard input)
}

Options is cli.Cli { file as "FILE" }

const exit_shortage: u8 = 1
const exit_bad_input: u8 = 2
const exit_output_lost: u8 = 3

fn main() -> u8 {
  options = cli.read<Options>("kosher-plan") catch e { return cli.report(e) }
  file = kitchen_file.parse(io.reader_or_stdin(options.file?.path()).read_all()) catch e {
    return complain(exit_bad_input, "{e}")
  }

  plan = planner.make_plan(file.kitchen) catch e { return complain(exit_bad_input, "{e}") }
  io.write_stdout(report.text(plan, file.local)) catch e {
    return complain(exit_output_lost, "the output is incomplete: {e}")
  }

  if plan.shortages.is_empty() { 0 } else { exit_shortage }
}

fn complain(exit_code: u8, message: Str) -> u8 {
  io.report(exit_code, "kosher-plan: {system.unquoted_line(message)}")
}
