// Looks for the order and direction of the axes with the fewest crossings.
import ./arrangement { Axis, Heights, crossings_between, heights_on }

// The search works on choices, which number the axes: two for each column, upright and then
// flipped.
fn axis_of(choice: Size) -> Axis { Axis { column: choice / 2, flipped: choice % 2 == 1 } }

// `crossings[a][b]` is how often lines cross between the choices a and b.
data Costs { crossings: List<List<Int>> }

fn Costs.new(columns: [Heights]) -> Costs {
  count = 2 * columns.size
  var crossings = List.filled(count, List.filled(count, 0))
  for a in 0..count {
    for b in 0..a {
      crossings[a][b] =
        crossings_between(heights_on(columns, axis_of(a)), heights_on(columns, axis_of(b)))
      crossings[b][a] = crossings[a][b]
    }
  }

  Costs { crossings }
}

fn Costs.choice_count(self) -> Size { @crossings.size }

// The cost of putting `next` on the right of `last`, or first if that's none. A flipped axis is a
// little harder to read, so it costs 1, and a crossing costs more than flipping them all.
fn Costs.step(self, last: Size?, next: Size) -> Int {
  crossings = if last is some(left) { @crossings[left][next] } else { 0 }
  crossings * @choice_count() + next % 2
}

fn column_bit(choice: Size) -> Int { 1 << (choice / 2) }

// Returns the choice that best follows `last`, with the cost of it and all that comes after.
// `placed` has a bit for each column so far. `remaining[placed][last]` is the least cost of
// finishing from there, and has to be known for each larger set of columns.
fn Costs.best_next(self, remaining: [List<Int>], placed: Size, last: Size?) -> (Size, Int)? {
  var best: (Size, Int)? = none
  for next in 0..@choice_count() {
    if (placed & column_bit(next)) != 0 { continue }
    cost = @step(last, next) + remaining[placed | column_bit(next)][next]
    if best is some((_, lowest)) and lowest <= cost { continue }
    best = (next, cost)
  }

  best
}

// Finds the cheapest arrangement of all, by the Held-Karp method. Ties go to the earlier column.
fn Costs.cheapest(self) -> List<Size> {
  all_placed = (1 << (@choice_count() / 2)) - 1
  var remaining = List.filled(all_placed + 1, List.filled(@choice_count(), 0))
  for placed in reverse 1..all_placed {
    for last in 0..@choice_count() {
      if (placed & column_bit(last)) == 0 { continue }
      (_, cost) = @best_next(remaining, placed, last) else panic("a column is left to place")
      remaining[placed][last] = cost
    }
  }

  var choices = List<Size>(), placed = 0
  while @best_next(remaining, placed, choices.last()) is some((next, _)) {
    choices.push(next)
    placed |= column_bit(next)
  }

  choices
}

pub fn propose(columns: [Heights]) -> List<Axis> { Costs(columns).cheapest().map(axis_of) }
