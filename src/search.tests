import ./arrangement { count_crossings }

// 0 stands for a missing value, which stays at the bottom when its axis is flipped.
type Level = Int where 0 <= it <= 4

fn column_of(levels: [Int]) -> Heights {
  Heights {
    upright: levels,
    flipped: levels.map(level => if level == 0 { 0 } else { 100 - level }),
  }
}

// Tries every way to finish an arrangement, and returns the fewest crossings and then flips.
fn best_by_trying_all(columns: [Heights], start: [Axis]) -> (Int, Int) {
  if start.size == columns.size {
    return (count_crossings(columns, start), start.count(axis => axis.flipped))
  }

  var scores = List<(Int, Int)>()
  for column in 0..columns.size {
    if start.any(axis => axis.column == column) { continue }
    for flipped in [false, true] {
      scores.push(best_by_trying_all(columns, start + [Axis { column, flipped }]))
    }
  }

  scores.min() else panic("a column was left")
}

test "no arrangement has fewer crossings, or as few with fewer flips" (rows: [[Level; 4]; 7]) {
  columns = List.filled_by(each(1..=4), column => column_of(rows.map(row => Int(row[column]))))
  axes = propose(columns)
  expect axes.map(axis => Int(axis.column)).sorted()
    == List.filled_by(columns.size, column => Int(column))
  expect (count_crossings(columns, axes), axes.count(axis => axis.flipped))
    == best_by_trying_all(columns, [])
}

test "a column that runs against the others is flipped" {
  columns = [column_of([1, 2, 3]), column_of([3, 2, 1]), column_of([1, 2, 3])]
  expect propose(columns)
    == [Axis { column: 0 }, Axis { column: 1, flipped: true }, Axis { column: 2 }]
}
