// The ticks that an axis shows.
import ./cells { Value }
import ./scale { Scale }
import ./text_room

// Ticks any closer than this would have labels that overlap.
const min_gap = 15_000

pub data Tick { value: Value, height: Int, label: Text }

fn label_for(value: Value, axis_scale: Scale) -> Text {
  if value is :word(word) and axis_scale is :words(words) {
    return text_room.shorten(word, words, text_room.tick_length)
  }

  value.label()
}

pub fn shown(axis_scale: Scale, flipped: Bool) -> List<Tick> {
  var found = List<Tick>()
  for value in axis_scale.ticks() {
    height = axis_scale.height(value, flipped)
    if found.any(other => (other.height - height).abs() < min_gap) { continue }
    found.push(Tick { value, height, label: label_for(value, axis_scale) })
  }

  found
}
