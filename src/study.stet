// Everything that has been worked out about a catalog for one buyer, ready to be drawn.
import ./brief { Brief }
import ./catalog { Catalog }
import ./plot { Plot }
import ./verdict { Verdict }

// `verdicts` has one for each part.
pub data Study { stock: Catalog, asked: Brief, verdicts: List<Verdict>, geometry: Plot }

pub fn Study.new(take stock: Catalog, take asked: Brief) -> Study {
  verdicts = verdict.judge(stock.parts, asked.needs, asked.counts)
  geometry = Plot(stock, asked)
  Study { stock, asked, verdicts, geometry }
}

// Returns the indexes of the parts whose verdict passes a test, in the catalog's order.
pub fn Study.parts_where(self, matches: fn(Verdict) -> Bool) -> List<Size> {
  var found = List<Size>()
  for part, judged in @verdicts {
    if matches(judged) { found.push(part) }
  }

  found
}

// Returns the finalists in the order that they're numbered: the best on the first count leads.
pub fn Study.finalists(self) -> List<Size> {
  var found = @parts_where(judged => judged is :finalist)
  if @asked.counts.first() is some(count) {
    found.sort_with((a, b) => count.favors(@stock.parts[a], @stock.parts[b]))
  }

  found
}

// Returns a near miss's value where it fails, such as "18.5 kN".
pub fn Study.failing_value(self, part: Size, need: Size) -> Text {
  column = @asked.needs[need].column
  cell = @stock.parts[part].cells[column]
  if cell.value is :missing { cell.label() } else { @stock.attributes[column].with_unit(cell.text) }
}
