// The geometry of a chart: its axes from left to right, and where every line meets them.
import ./arrangement { Axis, Heights, chart_crossings, original }
import ./brief { Brief }
import ./catalog { Catalog }
import ./preference { place_in }
import ./scale { Scale }
import ./search

// `scales` and `columns` are in the catalog's order.
pub data Plot { scales: List<Scale>, columns: List<Heights>, axes: List<Axis> }

// Ranked words go up their axis from worst to best.
fn scale_for(stock: Catalog, asked: Brief, column: Size) -> Scale {
  fitted = scale.fit(stock.values(column))
  if fitted is :words(words) and asked.preference_for(column)?.better is some(:ranked(ranking)) {
    return :words(words.sorted_by(word => -place_in(ranking, word)))
  }

  fitted
}

fn measure(stock: Catalog, column: Size, column_scale: Scale) -> Heights {
  values = stock.values(column)
  Heights {
    upright: values.map(value => column_scale.height(value, flipped: false)),
    flipped: values.map(value => column_scale.height(value, flipped: true)),
  }
}

pub fn Plot.new(stock: Catalog, asked: Brief) -> Plot {
  claim chart_crossings(result.columns, result.axes)
    <= chart_crossings(result.columns, original(stock.attributes.size))
  claim result.axes.size == stock.attributes.size
  claim every column in 0..stock.attributes.size {
    any axis in result.axes { axis.column == column }
  }

  count = stock.attributes.size
  scales = List.filled_by(count, column => scale_for(stock, asked, column))
  columns = List.filled_by(count, column => measure(stock, column, scales[column]))
  axes = arrangement.choose(columns, search.propose(columns))
  Plot { scales, columns, axes }
}

// Returns the height of every part's line on the axis at this position from the left.
pub fn Plot.heights(self, position: Size) -> [Int] {
  arrangement.heights_on(@columns, @axes[position])
}
