// The command: reads the arguments and the catalog, and writes the chart or the table.
import cli
import io
import system
import unicode
import ./bad_input { BadInput }
import ./brief
import ./catalog
import ./chart
import ./csv_rows
import ./plot { Plot }
import ./sheet
import ./study { Study }
import ./warnings

// Draws a catalog of parts as a parallel coordinates chart in SVG, and highlights the suitable
// parts that no other beats outright.
data Options {
  file: cli.File?,  // the catalog as CSV, or else standard input
  need: List<Text>,  // such as 'load>=20', 'bore=25..40' or 'material=steel|ceramic'
  must: List<Text>,  // the same, but a part that fails it is never a near miss
  high: List<Text>,  // a column in which more is better
  low: List<Text>,  // a column in which less is better
  rank: List<Text>,  // words from best to worst, as in 'material=ceramic>steel'
  missing: List<cli.AnyText>,  // a word that this catalog uses for no value, such as POA
  title: Text = "Parts on parallel axes",  // the chart's title
  better_up: Bool,  // put better at the top, unless more lines cross than in the catalog's order
  advise: Bool,  // show which near misses are worth a look, and what beats each beaten part
  csv: Bool,  // write a table of the verdicts in place of the chart
  out: cli.File?,  // where to save the SVG or the table, or else standard output
}

Options is cli.Cli {
  file as "CATALOG",
  need as "--need REQUIREMENT",
  must as "--must REQUIREMENT",
  high as "--high COLUMN",
  low as "--low COLUMN",
  rank as "--rank RANKING",
  missing as "--missing WORD",
  out as "-o --out FILE"
}

fn parse_mark(word: cli.AnyText) -> Text {
  mark = copy unicode.trim(word.text())
  if mark.is_empty() {
    fail BadInput { message: "--missing needs a word that isn't blank" }
  }

  mark
}

fn read_text(file: cli.File?) -> Text {
  bytes = io.reader_or_stdin(file?.path()).read_all() catch e { fail BadInput { message: "{e}" } }
  bytes.into_text() else fail BadInput { message: "the catalog isn't UTF-8 text" }
}

// This goes by the content, since a catalog that comes through a pipe has no name to compare.
fn file_holds(path: Path, text: Str) -> Bool {
  found = io.stat(path) else return false
  found.kind is :file and found.size == text.size and io.read(path) == text.bytes
}

fn warn(messages: [Text]) {
  for message in messages { Log.line("axes: warning: {system.unquoted_line(message)}") }
}

fn run(options: Options) {
  // What's shown is the catalog and the brief just as they were parsed. That those come from the
  // whole input and all the options is only tested.
  claim before chart.draw(_, facts, _, _) {
    any catalog.parse(_, _) returned stock { identical(facts.stock, stock) }
      and any brief.parse(_, _) returned asked { identical(facts.asked, asked) }
  }

  claim before sheet.write(facts) {
    any catalog.parse(_, _) returned stock { identical(facts.stock, stock) }
      and any brief.parse(_, _) returned asked { identical(facts.asked, asked) }
  }

  own_marks = options.missing.map(word => parse_mark(word))
  text = read_text(options.file)
  rows = csv_rows.read(text, own_marks)
  stock = catalog.parse(rows, own_marks)
  if options.out is some(out) and file_holds(out.path(), text) {
    fail BadInput { message: "--out would overwrite the catalog" }
  }

  // These come first, since merged rows or a mistyped mark may be why an option is refused.
  warn(warnings.about_rows(rows) + warnings.about_marks(stock, own_marks))

  request = brief.Request {
    must: options.must,
    need: options.need,
    high: options.high,
    low: options.low,
    rank: options.rank,
  }

  asked = brief.parse(stock, request)
  warn(warnings.about_brief(stock, asked))

  facts = Study(stock, asked)
  output = if options.csv {
    sheet.write(facts)
  } else {
    geometry = Plot(facts.stock, facts.asked, options.better_up)
    warn(warnings.about_plot(geometry))
    chart.draw(options.title, facts, geometry, options.advise)
  }

  io.save_or_print(options.out?.path(), add => add(output))
}

fn report(exit_code: u8, message: Str) -> u8 {
  io.report(exit_code, "axes: {system.unquoted_line(message)}")
}

fn main() -> u8 {
  options = cli.read<Options>("axes") catch e { return cli.report(e) }
  run(options) catch e {
    return match e {
      BadInput(bad) => report(2, bad.message)
      io.Error(failure) => report(1, "the chart wasn't written: {failure}")
    }
  }

  0
}
