// Looks for the order and direction of the axes with the fewest crossings.
import ./arrangement { Axis, Heights, Pin, crossings_between, heights_on }

// The exact search takes twice the time and memory with each column more.
const max_columns_for_exact_search = 16

// The search works on choices, which number the axes: two for each column, upright and then
// flipped.
fn axis_of(choice: Size) -> Axis { Axis { column: choice / 2, flipped: choice % 2 == 1 } }

fn is_allowed(pins: [Pin], choice: Size) -> Bool {
  pins[choice / 2].allows(axis_of(choice).flipped)
}

fn allowed_choices(pins: [Pin]) -> List<Size> {
  List.filled_by(2 * pins.size, choice => Size(choice)).filter(choice => is_allowed(pins, choice))
}

// Returns the choice, or its column's other one if a pin rules it out.
fn obeying(pins: [Pin], choice: Size) -> Size {
  if is_allowed(pins, choice) { choice } else { choice ^ 1 }
}

// `crossings[a][b]` is how often lines cross between the choices a and b. Counting them is the slow
// part, so searches with different pins can share one Costs.
pub type Costs { crossings: List<List<Int>> }

pub fn Costs.new(columns: [Heights]) -> Costs {
  count = 2 * columns.size
  var crossings = List.filled(count, List.filled(count, 0))
  for a in 0..count {
    for b in 0..a {
      crossings[a][b] =
        crossings_between(heights_on(columns, axis_of(a)), heights_on(columns, axis_of(b)))
      crossings[b][a] = crossings[a][b]
    }
  }

  Costs { crossings }
}

fn Costs.choice_count(self) -> Size { @crossings.size }

fn Costs.column_count(self) -> Size { @choice_count() / 2 }

// The cost of putting `next` on the right of `last`, or first if that's none. A flipped axis is a
// little harder to read, so it costs 1, and a crossing costs more than flipping them all.
fn Costs.step(self, last: Size?, next: Size) -> Int {
  crossings = if last is some(left) { @crossings[left][next] } else { 0 }
  crossings * @choice_count() + next % 2
}

fn column_bit(choice: Size) -> Int { 1 << (choice / 2) }

// Returns the choice that best follows `last`, with the cost of it and all that comes after.
// `placed` has a bit for each column so far. `remaining[placed][last]` is the least cost of
// finishing from there, and has to be known for each larger set of columns.
fn Costs.best_next(
  self,
  pins: [Pin],
  remaining: [List<Int>],
  placed: Size,
  last: Size?,
) -> (Size, Int)? {
  var best: (Size, Int)? = none
  for next in 0..@choice_count() {
    if (placed & column_bit(next)) != 0 or not is_allowed(pins, next) { continue }
    cost = @step(last, next) + remaining[placed | column_bit(next)][next]
    if best is some((_, lowest)) and lowest <= cost { continue }
    best = (next, cost)
  }

  best
}

// Finds the cheapest arrangement of all, by the Held-Karp method. Ties go to the earlier column.
fn Costs.cheapest(self, pins: [Pin]) -> List<Size> {
  all_placed = (1 << @column_count()) - 1
  var remaining = List.filled(all_placed + 1, List.filled(@choice_count(), 0))
  for placed in reverse 1..all_placed {
    for last in 0..@choice_count() {
      if (placed & column_bit(last)) == 0 { continue }
      (_, cost) = @best_next(pins, remaining, placed, last) else panic("a column is left to place")
      remaining[placed][last] = cost
    }
  }

  var choices = List<Size>(), placed = 0
  while @best_next(pins, remaining, placed, choices.last()) is some((next, _)) {
    choices.push(next)
    placed |= column_bit(next)
  }

  choices
}

fn Costs.total(self, choices: [Size]) -> Int {
  var total = 0
  for position, choice in choices { total += @step(choices[..position].last(), choice) }
  total
}

// Starts from one choice, and keeps adding whichever is cheapest to put next.
fn Costs.greedy(self, pins: [Pin], first: Size) -> List<Size> {
  var choices: List<Size> = [first]
  var unused = allowed_choices(pins)
  loop {
    last = choices[choices.size - 1]
    unused.retain(choice => choice / 2 != last / 2)
    next = unused.min_by(choice => @step(last, choice)) else return choices
    choices.push(next)
  }
}

// Ways to change a run of neighboring axes.
table Move | reverses: Bool | flips: Bool {
  reversal | true           | false
  flip     | false          | true
  both     | true           | true
}

fn Move.apply(self, edit run: [Size], pins: [Pin]) {
  if @reverses { run.reverse() }
  if @flips {
    for edit choice in run { choice = obeying(pins, choice ^ 1) }
  }
}

// Makes moves until none of them lowers the cost.
fn Costs.improve(self, pins: [Pin], take choices: List<Size>) -> List<Size> {
  var best = choices
  var lowest = @total(best)
  loop {
    before = lowest
    for start in 0..best.size {
      for end in start + 1..=best.size {
        for move in Move.all {
          var changed = best
          move.apply(edit changed[start..end], pins)
          cost = @total(changed)
          if cost >= lowest { continue }
          best = changed
          lowest = cost
        }
      }
    }

    if lowest == before { return best }
  }
}

// Finds a cheap arrangement, which may not be the cheapest.
fn Costs.cheap(self, pins: [Pin]) -> List<Size> {
  var starts = allowed_choices(pins).map(first => @greedy(pins, first))

  // Pins give way unless they can match the catalog's order, so try that too, both ways up.
  if pins.any(pin => pin is not :free) {
    for flip in 0..2 {
      starts.push(List.filled_by(@column_count(), column => obeying(pins, 2 * column + flip)))
    }
  }

  @improve(pins, starts.min_by(choices => @total(choices)) else [])
}

// Returns axes that obey the pins, of which there's one for each column.
pub fn Costs.propose(self, pins: [Pin]) -> List<Axis> {
  require pins.size == @column_count()

  is_exact = @column_count() <= max_columns_for_exact_search
  choices = if is_exact { @cheapest(pins) } else { @cheap(pins) }
  choices.map(axis_of)
}
