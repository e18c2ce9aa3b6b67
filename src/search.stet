// Looks for the order and direction of the axes with the fewest crossings.
import ./arrangement { Axis, Heights, Pin, crossings_between, heights_on }

// The exact search takes twice the time and memory with each column more.
const max_columns_for_exact_search = 16

// The search works on choices, which number the axes: two for each column, upright and then
// flipped.
fn axis_of(choice: Size) -> Axis { Axis { column: choice / 2, flipped: choice % 2 == 1 } }

// `crossings[a][b]` is how often lines cross between the choices a and b. Each column has a pin.
pub type Costs { crossings: List<List<Int>>, pins: List<Pin> }

pub fn Costs.new(columns: [Heights]) -> Costs {
  count = 2 * columns.size
  var crossings = List.filled(count, List.filled(count, 0))
  for a in 0..count {
    for b in 0..a {
      crossings[a][b] =
        crossings_between(heights_on(columns, axis_of(a)), heights_on(columns, axis_of(b)))
      crossings[b][a] = crossings[a][b]
    }
  }

  Costs { crossings, pins: List.filled(columns.size, Pin.free) }
}

// Counting the crossings is the slow part, so a search with pins shares the counts.
pub fn Costs.pinned(self, pins: [Pin]) -> Costs {
  require pins.size == @pins.size

  Costs { ..self, pins }
}

fn Costs.allows(self, choice: Size) -> Bool { @pins[choice / 2].allows(axis_of(choice).flipped) }

// Returns the choice, or its column's other one if a pin rules it out.
fn Costs.obeying_pin(self, choice: Size) -> Size {
  if @allows(choice) { choice } else { choice ^ 1 }
}

fn Costs.choice_count(self) -> Size { @crossings.size }

// The cost of putting `next` on the right of `last`, or first if that's none. A flipped axis is a
// little harder to read, so it costs 1, and a crossing costs more than flipping them all.
fn Costs.step(self, last: Size?, next: Size) -> Int {
  crossings = if last is some(left) { @crossings[left][next] } else { 0 }
  crossings * @choice_count() + next % 2
}

fn column_bit(choice: Size) -> Int { 1 << (choice / 2) }

// Returns the choice that best follows `last`, with the cost of it and all that comes after.
// `placed` has a bit for each column so far. `remaining[placed][last]` is the least cost of
// finishing from there, and has to be known for each larger set of columns.
fn Costs.best_next(self, remaining: [List<Int>], placed: Size, last: Size?) -> (Size, Int)? {
  var best: (Size, Int)? = none
  for next in 0..@choice_count() {
    if (placed & column_bit(next)) != 0 or not @allows(next) { continue }
    cost = @step(last, next) + remaining[placed | column_bit(next)][next]
    if best is some((_, lowest)) and lowest <= cost { continue }
    best = (next, cost)
  }

  best
}

// Finds the cheapest arrangement of all, by the Held-Karp method. Ties go to the earlier column.
fn Costs.cheapest(self) -> List<Size> {
  all_placed = (1 << (@choice_count() / 2)) - 1
  var remaining = List.filled(all_placed + 1, List.filled(@choice_count(), 0))
  for placed in reverse 1..all_placed {
    for last in 0..@choice_count() {
      if (placed & column_bit(last)) == 0 { continue }
      (_, cost) = @best_next(remaining, placed, last) else panic("a column is left to place")
      remaining[placed][last] = cost
    }
  }

  var choices = List<Size>(), placed = 0
  while @best_next(remaining, placed, choices.last()) is some((next, _)) {
    choices.push(next)
    placed |= column_bit(next)
  }

  choices
}

fn Costs.total(self, choices: [Size]) -> Int {
  var total = 0
  for position, choice in choices { total += @step(choices[..position].last(), choice) }
  total
}

fn Costs.allowed_choices(self) -> List<Size> {
  List.filled_by(@choice_count(), choice => Size(choice)).filter(choice => @allows(choice))
}

// Starts from one choice, and keeps adding whichever is cheapest to put next.
fn Costs.greedy(self, first: Size) -> List<Size> {
  var choices: List<Size> = [first]
  var unused = @allowed_choices()
  loop {
    last = choices[choices.size - 1]
    unused.retain(choice => choice / 2 != last / 2)
    next = unused.min_by(choice => @step(last, choice)) else return choices
    choices.push(next)
  }
}

// Ways to change a run of neighboring axes.
table Move | reverses: Bool | flips: Bool {
  reversal | true           | false
  flip     | false          | true
  both     | true           | true
}

fn Move.apply(self, edit run: [Size], costs: Costs) {
  if @reverses { run.reverse() }
  if @flips {
    for edit choice in run { choice = costs.obeying_pin(choice ^ 1) }
  }
}

// Makes moves until none of them lowers the cost.
fn Costs.improve(self, take choices: List<Size>) -> List<Size> {
  var best = choices
  var lowest = @total(best)
  loop {
    before = lowest
    for start in 0..best.size {
      for end in start + 1..=best.size {
        for move in Move.all {
          var changed = best
          move.apply(edit changed[start..end], self)
          cost = @total(changed)
          if cost >= lowest { continue }
          best = changed
          lowest = cost
        }
      }
    }

    if lowest == before { return best }
  }
}

// Finds a cheap arrangement, which may not be the cheapest.
fn Costs.cheap(self) -> List<Size> {
  var starts = @allowed_choices().map(first => @greedy(first))

  // Pins give way unless they can match the catalog's order, so try that too, both ways up.
  if @pins.any(pin => pin is not :free) {
    for flip in 0..2 {
      starts.push(List.filled_by(@pins.size, column => @obeying_pin(2 * column + flip)))
    }
  }

  @improve(starts.min_by(choices => @total(choices)) else [])
}

pub fn Costs.propose(self) -> List<Axis> {
  choices = if @pins.size <= max_columns_for_exact_search { @cheapest() } else { @cheap() }
  choices.map(axis_of)
}
