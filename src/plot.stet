// The geometry of a chart: its axes from left to right, and where every line meets them.
part proofs/plot

import ./arrangement {
  Axis, Heights, Pin, all_free, chart_crossings, original, original_with, spec_heights,
}
import ./brief { Brief }
import ./catalog { Catalog, values_in }
import ./cells { Value }
import ./faithful { ranking_for }
import ./preference { Better, place_in }
import ./scale { Scale }
import ./search { Costs }
import ./spacing

// `scales` and `columns` are in the catalog's order, and `axes` and `xs` go from left to right.
pub data Plot {
  scales: List<Scale>,
  columns: List<Heights>,
  axes: List<Axis>,
  xs: List<Int>,
  gave_way: Bool,  // Better was asked to be at the top, and isn't.
}

// Each column's heights are true to its values in the catalog.
pub spec fn Plot.shows(self, stock: Catalog, asked: Brief) -> Bool {
  @scales.size == stock.attributes.size
    and @columns.size == stock.attributes.size
    and every column, heights in @columns {
      faithful.shows(heights, values_in(stock, column), @scales[column], ranking_for(asked, column))
    }
}

pub spec fn Plot.has_each_axis_once(self, column_count: Size) -> Bool {
  @axes.size == column_count and every column in 0..column_count {
    any axis in @axes { axis.column == column }
  }
}

// The lines cross no more often than they would in the catalog's order.
pub spec fn Plot.is_no_more_tangled(self, column_count: Size) -> Bool {
  chart_crossings(@columns, @axes) <= chart_crossings(@columns, original(column_count))
}

// Of the compared columns, just those where less is better are flipped.
pub spec fn Plot.is_better_up(self, asked: Brief) -> Bool {
  every axis in @axes {
    if asked.preferences.first_where(preference => preference.column == axis.column)
        is some(preference) {
      axis.flipped == (preference.better is :lower)
    }
  }
}

// Whatever draws on the axes requires this of the Plot that it's given.
pub spec fn Plot.is_right_for(self, stock: Catalog, asked: Brief) -> Bool {
  @shows(stock, asked)
    and @has_each_axis_once(stock.attributes.size)
    and @is_no_more_tangled(stock.attributes.size)
}

// Ranked words go up their axis from worst to best.
fn scale_for(stock: Catalog, asked: Brief, column: Size) -> Scale {
  claim suits(result, values_in(stock, column), ranking_for(asked, column))

  fitted = scale.fit(stock.values(column))
  if fitted is :words(words) and asked.preference_for(column)?.better is some(:ranked(ranking)) {
    return :words(words.sorted_by(word => -place_in(ranking, word)))
  }

  fitted
}

fn measure(values: [Value], column_scale: Scale) -> Heights {
  claim faithful.has_each_value(result, values)
  claim is_placed(result.upright, values, column_scale)

  Heights {
    upright: values.map(value => column_scale.height(value, flipped: false)),
    flipped: values.map(value => column_scale.height(value, flipped: true)),
  }
}

// Returns the direction that puts an axis's better end at the top. Upright, an axis has its highest
// number or best word there.
pub table pin_for(better: Better?) -> Pin {
  none                              => :free
  some(:higher) or some(:ranked(_)) => :upright
  some(:lower)                      => :flipped
}

// Returns the pins that put each compared column's better end at the top.
fn better_up_pins(asked: Brief, column_count: Size) -> List<Pin> {
  claim result.size == column_count
  claim every column, pin in result {
    match asked.preferences.first_where(preference => preference.column == column) {
      none => pin is :free
      some(preference) => if preference.better is :lower {
        pin is :flipped
      } else {
        pin is :upright
      }
    }
  }

  List.filled_by(column_count, column => pin_for(asked.preference_for(column)?.better))
}

// The pins give way if they would tangle the lines more than the catalog's order does.
fn arrange(columns: [Heights], pins: [Pin]) -> List<Axis> {
  costs = Costs(columns)
  if arrangement.choose(columns, pins, costs.propose(pins)) is some(axes) { return axes }
  free = all_free(columns.size)
  arrangement.choose(columns, free, costs.propose(free)) else panic("free pins never give way")
}

pub fn Plot.new(stock: Catalog, asked: Brief, better_up: Bool = false) -> Plot {
  claim result.shows(stock, asked)
  claim result.has_each_axis_once(stock.attributes.size)
  claim result.is_no_more_tangled(stock.attributes.size)

  // Better is up at least whenever the catalog's order can have it so with no more crossings.
  spec unmoved = original_with(better_up_pins(asked, stock.attributes.size))
  claim if better_up
      and Plot { ..result, axes: unmoved }.is_no_more_tangled(stock.attributes.size) {
    result.is_better_up(asked)
  }

  claim result.gave_way == (better_up and not result.is_better_up(asked))

  column_count = stock.attributes.size
  scales = List.filled_by(column_count, column => scale_for(stock, asked, column))
  columns = List.filled_by(column_count, column => measure(stock.values(column), scales[column]))
  prove every column, heights in columns {
    faithful.shows(heights, values_in(stock, column), scales[column], ranking_for(asked, column))
  } by {
    placing_is_faithful(
      heights.upright,
      values_in(stock, column),
      scales[column],
      ranking_for(asked, column),
    )
  }

  pins = if better_up { better_up_pins(asked, column_count) } else { all_free(column_count) }
  axes = arrange(columns, pins)

  // This goes by the axes, since a search without the pins may still happen to obey them.
  gave_way = not arrangement.obeys(axes, pins)
  Plot { scales, columns, axes, xs: spacing.axis_xs(axes, scales, asked), gave_way }
}

// Returns the height of every part's line on the axis at this position from the left.
pub fn Plot.heights(self, position: Size) -> [Int] {
  // What's drawn is what was counted.
  claim result == spec_heights(@columns, @axes, position)

  arrangement.heights_on(@columns, @axes[position])
}
