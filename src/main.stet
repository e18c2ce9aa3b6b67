// The command: reads the arguments and the catalog, and writes the result.
import cli
import io
import system
import ./catalog { BadInput }

// Reads a catalog of parts.
data Options {
  file: cli.File?,  // the catalog as CSV, or else standard input
}

Options is cli.Cli { file as "CATALOG" }

fn read_text(file: cli.File?) -> Text {
  bytes = io.reader_or_stdin(file?.path()).read_all() catch e { fail BadInput { message: "{e}" } }
  bytes.into_text() else fail BadInput { message: "the catalog isn't UTF-8 text" }
}

fn report(exit_code: u8, message: Str) -> u8 {
  io.report(exit_code, "axes: {system.unquoted_line(message)}")
}

fn main() -> u8 {
  options = cli.read<Options>("axes") catch e { return cli.report(e) }
  stock = catalog.parse(read_text(options.file)) catch e { return report(2, e.message) }
  Console.print("{stock.parts.size} parts, {stock.attributes.size} attributes")
  0
}
