// The order and direction of the axes.

// A flipped axis has its lowest value at the top.
pub data Axis { column: Size, flipped: Bool = false }

// The height at which each part's line meets one column's axis, for both of its directions.
pub data Heights { upright: List<Int>, flipped: List<Int> }

pub fn heights_on(columns: [Heights], axis: Axis) -> [Int] {
  if axis.flipped { columns[axis.column].flipped } else { columns[axis.column].upright }
}

// Returns the axes in the catalog's own order, with none flipped.
pub fn original(column_count: Size) -> List<Axis> {
  claim result.size == column_count
  claim every i, axis in result { axis.column == i and not axis.flipped }

  List.filled_by(column_count, column => Axis { column })
}
