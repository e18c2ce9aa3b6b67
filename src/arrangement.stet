// The order and direction of the axes, and how often the lines between them cross.

// A flipped axis has its lowest value at the top.
pub data Axis { column: Size, flipped: Bool = false }

// Which way a column's axis has to point.
pub type Pin = free | upright | flipped

pub table Pin.allows(self, flipped: Bool) -> Bool {
  :free    | _     => true
  :upright | false => true
  :flipped | true  => true
  _        | _     => false
}

pub fn all_free(column_count: Size) -> List<Pin> { List.filled(column_count, Pin.free) }

// The height at which each part's line meets one column's axis, for both of its directions.
pub data Heights { upright: List<Int>, flipped: List<Int> }

pub fn heights_on(columns: [Heights], axis: Axis) -> [Int] {
  if axis.flipped { columns[axis.column].flipped } else { columns[axis.column].upright }
}

// Returns the axes in the catalog's own order, with none flipped.
pub fn original(column_count: Size) -> List<Axis> {
  claim result.size == column_count
  claim every i, axis in result { axis.column == i and not axis.flipped }

  List.filled_by(column_count, column => Axis { column })
}

// Returns the axes in the catalog's own order, with only those flipped that have to be.
pub fn original_with(pins: [Pin]) -> List<Axis> {
  claim result.size == pins.size
  claim every i, axis in result { axis.column == i and axis.flipped == (pins[i] is :flipped) }

  List.filled_by(pins.size, column => Axis { column, flipped: pins[column] is :flipped })
}

// Two lines cross if one is above the other on the left, and below it on the right. Lines that
// only meet on an axis don't cross.
spec fn cross(left: [Int], right: [Int], a: Int, b: Int) -> Bool {
  if not (0 <= a < left.size and 0 <= b < left.size and left.size == right.size) { return false }
  (left[a] > left[b] and right[a] < right[b]) or (left[a] < left[b] and right[a] > right[b])
}

spec fn crossings_with_earlier(left: [Int], right: [Int], a: Int) -> Int {
  range_list(0, a).count(b => cross(left, right, a, b))
}

spec fn crossing_pairs(left: [Int], right: [Int]) -> Int {
  range_list(0, left.size).sum(a => crossings_with_earlier(left, right, a))
}

pub spec fn spec_heights(columns: [Heights], axes: [Axis], position: Int) -> [Int] {
  axis = axes.get(position) else return []
  column = columns.get(axis.column) else return []
  if axis.flipped { column.flipped } else { column.upright }
}

// How often the lines cross in a chart with these axes.
pub spec fn chart_crossings(columns: [Heights], axes: [Axis]) -> Int {
  range_list(1, axes.size).sum(
    position => crossing_pairs(
      spec_heights(columns, axes, position - 1),
      spec_heights(columns, axes, position),
    )
  )
}

// Counts the pairs of lines that cross between two neighboring axes.
pub fn crossings_between(left: [Int], right: [Int]) -> Int {
  require left.size == right.size
  claim result == crossing_pairs(left, right)

  var total = 0
  for a in 0..left.size {
    var count = 0
    for b in 0..a {
      invariant count == range_list(0, b).count(done => cross(left, right, a, done))

      count += Int(
        if left[a] > left[b] {
          right[a] < right[b]
        } else {
          left[a] < left[b] and right[a] > right[b]
        }
      )
    }

    total += count
  }

  total
}

pub fn count_crossings(columns: [Heights], axes: [Axis]) -> Int {
  claim result == chart_crossings(columns, axes)

  var total = 0
  for position in 1..axes.size {
    total += crossings_between(
      heights_on(columns, axes[position - 1]),
      heights_on(columns, axes[position]),
    )
  }

  total
}

pub fn has_each_column_once(axes: [Axis], column_count: Size) -> Bool {
  axes.size == column_count
    and List
      .filled_by(column_count, column => column)
      .all(column => axes.any(axis => axis.column == column))
}

pub fn obeys(axes: [Axis], pins: [Pin]) -> Bool {
  axes.all(axis => pins.get(axis.column) is some(pin) and pin.allows(axis.flipped))
}

// Returns the proposed axes if they have fewer crossings than the catalog's order does with these
// pins, and else that order. Returns none if both have more than the original axes, as no chart
// may.
pub fn choose(columns: [Heights], pins: [Pin], take proposed: List<Axis>) -> List<Axis>? {
  require pins.size == columns.size
  require has_each_column_once(proposed, columns.size) and obeys(proposed, pins)
  spec limit = chart_crossings(columns, original(columns.size))
  claim (result is none)
    == (chart_crossings(columns, old proposed) > limit
      and chart_crossings(columns, original_with(pins)) > limit)
  claim if not pins.has(:flipped) { result is not none }
  claim if result is some(axes) {
    obeys(axes, pins)
      and chart_crossings(columns, axes) <= limit
      and chart_crossings(columns, axes) <= chart_crossings(columns, old proposed)
  }

  claim if result is some(axes) {
    axes.size == columns.size and every column in 0..columns.size {
      any axis in axes { axis.column == column }
    }
  }

  (unmoved, unchanged) = (original_with(pins), original(columns.size))
  (found, kept) = (count_crossings(columns, proposed), count_crossings(columns, unmoved))

  // Counting is slow, and unless a pin flips an axis, the original ones have just been counted.
  allowed = if pins.has(:flipped) { count_crossings(columns, unchanged) } else { kept }
  if min(found, kept) > allowed { return none }
  if found < kept { proposed } else { unmoved }
}
