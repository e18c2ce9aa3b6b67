// Where the axes go across the picture. They move apart to fit long numbers. Rounding wouldn't
// always do, since two ends may differ only in their last digit.
import ./arrangement { Axis }
import ./brief { Brief }
import ./cells { parse_number }
import ./layout { min_width, tick_label_offset }
import ./scale { Scale }
import ./text_room
import ./ticks { Tick }

// A number stays this far from the picture's edge or the axis on its left, and further if that axis
// has a better label. In a narrow gap after that label, a part's line would look like a minus sign.
const clearance = 10
const clearance_for_better = 80

const min_first_x = 130
const min_axis_gap = 160
const room_on_right = 270

// A code counts, and so does a number in a column of words.
fn is_number(tick: Tick) -> Bool { parse_number(tick.value.label()) is not none }

// Returns how far to the left of their axis the labels reach.
fn reach(shown: [Tick]) -> Int {
  tick_label_offset + (shown.map(tick => text_room.for_tick(tick.label)).max() else 0)
}

// What an axis has written on it.
data Labels { shown: List<Tick>, has_better: Bool }

// Returns how far an axis has to be from the last of those on its left, or else from the edge.
fn room_for(labels: Labels, on_left: [Labels]) -> Int {
  gap = if on_left.last() is some(last) and last.has_better {
    clearance_for_better
  } else {
    clearance
  }

  for_numbers = reach(labels.shown.filter(is_number)) + gap

  // A word only gets room if it could otherwise cover a number.
  could_cover = on_left.any(other => other.shown.any(is_number))
  if could_cover { max(for_numbers, reach(labels.shown)) } else { for_numbers }
}

// Spaces the axes evenly. `rooms` says how far each has to be from the one before it, or for the
// first, from the picture's edge.
fn spread_evenly(rooms: [Int]) -> List<Int> {
  require not rooms.is_empty()
  claim result.size == rooms.size and result[0] >= rooms[0]
  claim every i in 1..rooms.size { result[i] - result[i - 1] >= rooms[i] }

  (first, last) = (max(min_first_x, rooms[0]), min_width - room_on_right)
  widest = rooms[1..].max() else return [max(first, (min_first_x + last) / 2)]
  gap = max(max(min_axis_gap, widest), (last - first) / (rooms.size - 1))
  List.filled_by(rooms.size, position => first + position * gap)
}

// Returns the x of each axis, from left to right.
pub fn axis_xs(axes: [Axis], scales: [Scale], asked: Brief) -> List<Int> {
  all = axes.map(axis => Labels {
    shown: ticks.shown(scales[axis.column], axis.flipped),
    has_better: asked.preference_for(axis.column) is not none,
  })

  spread_evenly(List.filled_by(all.size, position => room_for(all[position], all[..position])))
}

pub fn chart_width(last_axis_x: Int) -> Int { max(min_width, last_axis_x + room_on_right) }
