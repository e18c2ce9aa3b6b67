import random
import ./arrangement { all_free, count_crossings }

// 0 stands for a missing value, which stays at the bottom when its axis is flipped.
type Level = Int where 0 <= it <= 4

fn column_of(levels: [Int]) -> Heights {
  Heights {
    upright: levels,
    flipped: levels.map(level => if level == 0 { 0 } else { 100 - level }),
  }
}

fn directions(pin: Pin) -> List<Bool> {
  match pin {
    :free => [false, true]
    :upright => [false]
    :flipped => [true]
  }
}

// Tries every way to finish an arrangement, and returns the fewest crossings and then flips.
fn best_by_trying_all(columns: [Heights], pins: [Pin], start: [Axis]) -> (Int, Int) {
  if start.size == columns.size {
    return (count_crossings(columns, start), start.count(axis => axis.flipped))
  }

  var scores = List<(Int, Int)>()
  for column in 0..columns.size {
    if start.any(axis => axis.column == column) { continue }
    for flipped in directions(pins[column]) {
      scores.push(best_by_trying_all(columns, pins, start + [Axis { column, flipped }]))
    }
  }

  scores.min() else panic("a column was left")
}

test "no arrangement has fewer crossings, or as few with fewer flips" (rows: [[Level; 4]; 7]) {
  columns = List.filled_by(each(1..=4), column => column_of(rows.map(row => Int(row[column]))))
  axes = Costs(columns).propose(all_free(columns.size))
  expect axes.map(axis => Int(axis.column)).sorted()
    == List.filled_by(columns.size, column => Int(column))
  expect (count_crossings(columns, axes), axes.count(axis => axis.flipped))
    == best_by_trying_all(columns, all_free(columns.size), [])
}

test "pinned axes point their way, and no such arrangement is better" (
  rows: [[Level; 4]; 7],
  pins: [Pin; 4],
) {
  columns = List.filled_by(each(1..=4), column => column_of(rows.map(row => Int(row[column]))))
  axes = Costs(columns).propose(pins[..columns.size])
  expect arrangement.has_each_column_once(axes, columns.size)
  expect axes.all(axis => directions(pins[axis.column]).has(axis.flipped))
  expect (count_crossings(columns, axes), axes.count(axis => axis.flipped))
    == best_by_trying_all(columns, pins, [])
}

test "a column that runs against the others is flipped" {
  columns = [column_of([1, 2, 3]), column_of([3, 2, 1]), column_of([1, 2, 3])]
  expect Costs(columns).propose(all_free(columns.size))
    == [Axis { column: 0 }, Axis { column: 1, flipped: true }, Axis { column: 2 }]
}

test "the quick search uses each column once, and no single flip improves on it" (
  rows: [[Level; 6]; 7],
) {
  columns = List.filled_by(6, column => column_of(rows.map(row => Int(row[column]))))
  axes = Costs(columns).cheap(all_free(6)).map(axis_of)
  expect arrangement.has_each_column_once(axes, 6)
  for position, axis in axes {
    var changed = copy axes
    changed[position].flipped = not axis.flipped
    expect count_crossings(columns, changed) >= count_crossings(columns, axes)
  }
}

test "the quick search obeys the pins, and no flip of a free axis improves on it" (
  rows: [[Level; 6]; 7],
  pins: [Pin; 6],
) {
  columns = List.filled_by(6, column => column_of(rows.map(row => Int(row[column]))))
  axes = Costs(columns).cheap(pins).map(axis_of)
  expect arrangement.has_each_column_once(axes, 6)
  for position, axis in axes {
    expect directions(pins[axis.column]).has(axis.flipped)
    for flipped in directions(pins[axis.column]) {
      var changed = copy axes
      changed[position].flipped = flipped
      expect count_crossings(columns, changed) >= count_crossings(columns, axes)
    }
  }
}

test "a wide catalog whose columns were shuffled and flipped is untangled" {
  // Each column swaps one more pair of lines than the one before, so 39 crossings is the least.
  var columns = List<Heights>(), levels = List.filled_by(80, part => part + 1)
  for step in 0..40 {
    levels.swap(2 * step, 2 * step + 1)
    columns.push(column_of(if step % 3 == 0 { levels.map(level => 81 - level) } else { levels }))
  }

  var rng = random.new(1)
  rng.shuffle(edit columns)
  expect count_crossings(columns, Costs(columns).propose(all_free(columns.size))) == 39
}

// Each column is much like the one before, so the catalog's own order is hard to match.
fn drifting_columns(seed: u64, count: Size) -> List<Heights> {
  var rng = random.new(seed), columns = List<Heights>()
  var levels = List.filled_by(14, _ => rng.between(30, 70))
  for _ in 0..count {
    for edit level in levels { level = (level + rng.between(-8, 8)).clamp(1, 99) }
    columns.push(column_of(levels))
  }

  columns
}

test "with no gaps, one flipped pin never costs a wide catalog more than its own order" {
  (seed, count) = (each(0..60), 20)
  columns = drifting_columns(u64(seed), count)
  var pins = all_free(count)
  pins[seed % count] = :flipped
  expect count_crossings(columns, Costs(columns).propose(pins))
    <= count_crossings(columns, arrangement.original(count))
}
