// The command line. Only this module reads files and prints.
import cli
import io
import system
import ./study

// Lists the trailers in a study file.
data Options { file: cli.File }

Options is cli.Cli { file as "FILE" }

fn report_error(exit_code: u8, message: Str) -> u8 {
  io.report(exit_code, "tailswing: {system.unquoted_line(message)}")
}

fn main() -> u8 {
  options = cli.read<Options>("tailswing") catch e { return cli.report(e) }
  source = io.read(options.file.path()) catch e { return report_error(2, "{e}") }
  given = study.parse(source) catch e { return report_error(2, e.message) }
  for trailer in given.trailers { Console.print(trailer.name) }
  0
}
