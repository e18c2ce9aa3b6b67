// The command: reads the arguments and the catalog, and writes the chart.
import cli
import io
import system
import ./catalog { BadInput }
import ./chart

// Draws a catalog of parts as a parallel coordinates chart, in SVG.
data Options {
  file: cli.File?,                         // the catalog as CSV, or else standard input
  title: Text = "Parts on parallel axes",  // the chart's title
  out: cli.File?,                          // where to save the SVG, or else standard output
}

Options is cli.Cli { file as "CATALOG", out as "-o --out FILE" }

fn read_text(file: cli.File?) -> Text {
  bytes = io.reader_or_stdin(file?.path()).read_all() catch e { fail BadInput { message: "{e}" } }
  bytes.into_text() else fail BadInput { message: "the catalog isn't UTF-8 text" }
}

fn run(options: Options) {
  if options.file is some(file) and options.out is some(out) {
    if io.is_same_file(file.path(), out.path()) {
      fail BadInput { message: "--out would overwrite the catalog" }
    }
  }

  stock = catalog.parse(read_text(options.file))
  svg = chart.draw(options.title, stock)
  io.save_or_print(options.out?.path(), add => add(svg))
}

fn report(exit_code: u8, message: Str) -> u8 {
  io.report(exit_code, "axes: {system.unquoted_line(message)}")
}

fn main() -> u8 {
  options = cli.read<Options>("axes") catch e { return cli.report(e) }
  run(options) catch e {
    return match e {
      BadInput(bad) => report(2, bad.message)
      io.Error(failure) => report(1, "the chart wasn't written: {failure}")
    }
  }

  0
}
