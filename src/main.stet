// kosher-plan [FILE] [--as-of TIME [--save FILE]]
//
// Reads a kitchen from a file or standard input, and prints its plan. It can also print the stock
// at a later time, and save the input for a plan that starts then.
import cli
import io
import system
import ./handover
import ./kitchen_file { KitchenFile }
import ./losses
import ./plan { Plan }
import ./planner
import ./report

// Shares a kosher caterer's equipment among events. Exits with 1 if any event is left short.
data Options {
  file: cli.File?,  // the kitchen, in JSON (default: standard input)
  as_of: Text?,     // also print the stock at this time, such as "2027-01-15 12:00"
  save: cli.File?,  // also write the next input, which starts at that time, to a new file
} where save is none or as_of is not none, "--save needs --as-of"

Options is cli.Cli {
  file as "FILE", as_of as "--as-of TIME", save as "--save FILE"
}

const exit_shortage: u8 = 1
const exit_bad_input: u8 = 2
const exit_output_lost: u8 = 3

fn main() -> u8 {
  options = cli.read<Options>("kosher-plan") catch e { return cli.report(e) }
  file = kitchen_file.parse(io.reader_or_stdin(options.file?.path()).read_all()) catch e {
    return complain(exit_bad_input, "{e}")
  }

  output = prepare(file, options) catch e { return complain(exit_bad_input, "{e}") }
  if options.save is some(target) and output.next_input is some(text) {
    io.save_new(target.path(), text) catch e {
      return complain(if e.reason is :exists { exit_bad_input } else { exit_output_lost }, "{e}")
    }
  }

  io.write_stdout(output.page) catch e {
    return complain(exit_output_lost, "the output is incomplete: {e}")
  }

  if output.has_shortage { exit_shortage } else { 0 }
}

data Output { page: Text, has_shortage: Bool, next_input: Text? = none }

fn Output.of(plan: Plan, file: KitchenFile) -> Output {
  Output { page: report.text(plan, file.local), has_shortage: not plan.shortages.is_empty() }
}

// Works out all of the output before any is written, so that bad input writes nothing.
fn prepare(file: KitchenFile, options: Options) -> Output {
  as_of = options.as_of else return Output.of(planner.make_plan(file.kitchen), file)
  carried = handover.carry_forward(file.kitchen, file.parse_as_of(as_of))
  var output = Output.of(carried.plan, file)
  output.page.add("\n" + report.stock_text(carried.stock, file.local))
  if options.save is none { return output }

  next = file.input_for(carried.next)
  lost = losses.between(carried.plan, planner.make_plan(next.kitchen), next.kitchen)
  if not lost.is_empty() { output.page.add("\n" + report.losses_text(lost)) }
  output.next_input = next.text
  output
}

fn complain(exit_code: u8, message: Str) -> u8 {
  io.report(exit_code, "kosher-plan: {system.unquoted_line(message)}")
}
