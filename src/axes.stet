// Draws the axes, with their headings, ticks, bands and crosses.
import markup
import unicode
import ./arrangement { spec_heights }
import ./bands
import ./catalog { Attribute, Catalog, values_in }
import ./cells { Value }
import ./crosses
import ./faithful
import ./layout { axis_foot, axis_top, y_at }
import ./plot { Plot }
import ./scale { Scale }
import ./study { Study }
import ./text_room { shorten }
import ./ticks

fn draw_ticks(x: Int, axis_scale: Scale, flipped: Bool) -> List<Html> {
  var drawn = List<Html>()
  for tick in ticks.shown(axis_scale, flipped) {
    y = y_at(tick.height)
    drawn.push("""
      <line class="rule" x1="{x - 5}" y1="{y}" x2="{x}" y2="{y}"/>
      <text class="tick halo" x="{x - layout.tick_label_offset}" y="{y + 4}">{tick.label}</text>

      """)
  }

  drawn
}

fn draw_missing_slot(x: Int) -> Html {
  y = y_at(scale.missing_height)
  """
    <circle class="slot" cx="{x}" cy="{y}" r="4"/>
    <text class="note halo" x="{x}" y="{y + 18}">{Value.missing.label()}</text>

    """
}

// Only the unit is ever cut, since the other notes say how to read the axis.
fn subheading(stock: Catalog, attribute: Attribute, axis_scale: Scale, flipped: Bool) -> Text {
  var notes = ""
  if axis_scale is :logarithmic(_) { notes.add(" · log") }
  if flipped { notes.add(" · flipped") }
  if attribute.unit.is_empty() { return notes.trim_prefix(" · ") }
  units = stock.namesakes(attribute).map(other => other.unit)
  shorten(attribute.unit, units, text_room.subheading_length - notes.char_count()) + notes
}

// Returns none if the axis isn't compared.
fn is_better_on_top(facts: Study, geometry: Plot, position: Size) -> Bool? {
  proved require geometry.is_right_for(facts.stock, facts.asked)
  proved require position < geometry.axes.size

  // The end that's named really is the better one, going by the lines as they're drawn.
  spec column = geometry.axes[position].column
  claim (result is none) == facts.asked.preferences.all(preference => preference.column != column)
  claim if result is some(is_top)
      and facts.asked.preference_for(column) is some(preference)
      and geometry.scales.get(column) is some(fitted)
      and faithful.can_keep_order(values_in(facts.stock, column), fitted) {
    faithful.is_better_end(
      is_top,
      spec_heights(geometry.columns, geometry.axes, position),
      facts.stock.parts,
      preference,
    )
  }

  axis = geometry.axes[position]
  preference = try facts.asked.preference_for(axis.column)
  plot.pin_for(preference.better).allows(axis.flipped)
}

fn draw_better_end(x: Int, is_on_top: Bool) -> Html {
  (y, text) = if is_on_top { (axis_top + 4, "▲ better") } else { (axis_foot + 4, "▼ better") }
  "<text class=\"better halo\" x=\"{x + 12}\" y=\"{y}\">{text}</text>\n"
}

pub fn draw(facts: Study, geometry: Plot, position: Size) -> Html {
  proved require geometry.is_right_for(facts.stock, facts.asked)

  axis = geometry.axes[position]
  attribute = facts.stock.attributes[axis.column]
  axis_scale = geometry.scales[axis.column]
  x = geometry.xs[position]
  better: Html = if is_better_on_top(facts, geometry, position) is some(is_on_top) {
    draw_better_end(x, is_on_top)
  } else {
    ""
  }

  names = facts.stock.attributes.map(other => other.name)
  heading = shorten(attribute.name, names, text_room.heading_length)
  notes = subheading(facts.stock, attribute, axis_scale, axis.flipped)
  needs = facts.asked.needs_for(axis.column).map(need => need.condition.describe()).join(", ")
  has_gaps = facts.stock.values(axis.column).has(:missing)
  slot: Html = if has_gaps { draw_missing_slot(x) } else { "" }
  """
    <g class="axis"><title>{attribute.heading}</title>
    <text class="heading" x="{x}" y="{axis_top - 50}">{heading}</text>
    <text class="note" x="{x}" y="{axis_top - 34}">{notes}</text>
    <text class="need" x="{x}" y="{axis_top - 17}">{unicode.truncate(needs, text_room.needs_length)}</text>
    {bands.draw(facts, geometry, position)}<line class="rule" x1="{x}" y1="{axis_top}" x2="{x}" y2="{axis_foot}"/>
    {better}{slot}{crosses.draw(facts, geometry, position)}{draw_ticks(x, axis_scale, axis.flipped)}</g>

    """
}
