// The command line. Only this module reads files and prints.
import cli
import io
import system
import ./orders
import ./study

// Lists the orders that the trailers in a study file can be coupled in.
data Options { file: cli.File }

Options is cli.Cli { file as "FILE" }

fn report_error(exit_code: u8, message: Str) -> u8 {
  io.report(exit_code, "tailswing: {system.unquoted_line(message)}")
}

fn main() -> u8 {
  options = cli.read<Options>("tailswing") catch e { return cli.report(e) }
  source = io.read(options.file.path()) catch e { return report_error(2, "{e}") }
  given = study.parse(source) catch e { return report_error(2, e.message) }
  fleet = given.fleet()
  for order in orders.permitted(fleet) { Console.print(orders.spell(fleet, order)) }
  0
}
