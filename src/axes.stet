// Draws the axes, with their headings and ticks.
import markup
import unicode
import ./catalog { Catalog, Value }
import ./layout { axis_foot, axis_top, y_at }
import ./plot { Plot }
import ./scale { Scale }

// Ticks any closer than this would have labels that overlap.
const min_tick_gap = 15_000

fn tick_label(value: Value) -> Text {
  if value is :word(word) { unicode.truncate(word, 16) } else { value.label() }
}

fn draw_ticks(x: Int, axis_scale: Scale, flipped: Bool) -> List<Html> {
  var ticks = List<Html>(), taken = List<Int>()
  for value in axis_scale.ticks() {
    height = axis_scale.height(value, flipped)
    if taken.any(other => (other - height).abs() < min_tick_gap) { continue }
    taken.push(height)
    y = y_at(height)
    ticks.push("""
      <line class="rule" x1="{x - 5}" y1="{y}" x2="{x}" y2="{y}"/>
      <text class="tick halo" x="{x - 8}" y="{y + 4}">{tick_label(value)}</text>

      """)
  }

  ticks
}

fn draw_missing_slot(x: Int) -> Html {
  y = y_at(scale.missing_height)
  """
    <circle class="slot" cx="{x}" cy="{y}" r="4"/>
    <text class="note halo" x="{x}" y="{y + 18}">{tick_label(:missing)}</text>

    """
}

fn subheading(unit: Str, axis_scale: Scale, flipped: Bool) -> Text {
  var notes = List<Text>()
  if not unit.is_empty() { notes.push(unit) }
  if axis_scale is :logarithmic(_) { notes.push("log") }
  if flipped { notes.push("flipped") }
  notes.join(" · ")
}

pub fn draw(stock: Catalog, geometry: Plot, position: Size) -> Html {
  axis = geometry.axes[position]
  attribute = stock.attributes[axis.column]
  axis_scale = geometry.scales[axis.column]
  x = layout.axis_x(position, geometry.axes.size)
  notes = subheading(attribute.unit, axis_scale, axis.flipped)
  has_gaps = stock.values(axis.column).has(:missing)
  slot: Html = if has_gaps { draw_missing_slot(x) } else { "" }
  """
    <g class="axis"><title>{attribute.heading}</title>
    <text class="heading" x="{x}" y="{axis_top - 50}">{unicode.truncate(attribute.name, 18)}</text>
    <text class="note" x="{x}" y="{axis_top - 34}">{unicode.truncate(notes, 26)}</text>
    <line class="rule" x1="{x}" y1="{axis_top}" x2="{x}" y2="{axis_foot}"/>
    {draw_ticks(x, axis_scale, axis.flipped)}{slot}</g>

    """
}
