// The command. It only copies its input until the library can make a plan.
import cli
import io

// Shares a kosher caterer's equipment among events.
data Options { file: cli.File? }

Options is cli.Cli { file as "FILE" }

fn main() -> u8 {
  options = cli.read<Options>("kosher-plan") catch e { return cli.report(e) }
  source = io.reader_or_stdin(options.file?.path()).read_all() catch e {
    return io.report(2, "kosher-plan: {e}")
  }

  io.write_stdout(source) catch e { return io.report(3, "kosher-plan: {e}") }
  0
}
