// Draws each part as a line, in a style that shows its verdict.
import markup
import ./layout { overhang, y_at }
import ./plot { Plot }
import ./study { Study }

// This many classes in style.html give a finalist its color.
const color_count = 10

// Returns the class for the finalist at this place in the list, counting from 0.
pub fn color_class(place: Size) -> Text { "color{place % color_count}" }

fn points(geometry: Plot, part: Size) -> Text {
  var corners = List<Text>()
  count = geometry.axes.size
  for position in 0..count {
    x = layout.axis_x(position, count)
    y = y_at(geometry.heights(position)[part])
    if position == 0 { corners.push("{x - overhang},{y}") }
    corners.push("{x},{y}")
    if position == count - 1 { corners.push("{x + overhang},{y}") }
  }

  corners.join(" ")
}

fn tooltip(facts: Study, part: Size) -> Text {
  name = facts.stock.parts[part].name
  :near_miss(need) = facts.verdicts[part] else return name
  "{name} fails {facts.asked.needs[need].describe(facts.stock)}, with {facts.failing_value(part, need)}"
}

fn draw_line(facts: Study, part: Size, class: Str) -> Html {
  """
    <polyline class="{class}" points="{points(facts.geometry, part)}"><title>{tooltip(facts, part)}</title></polyline>

    """
}

// The faintest lines come first, so that the finalists lie on top.
pub fn draw(facts: Study) -> List<Html> {
  var drawn = List<Html>()
  for part in facts.parts_where(judged => judged is :unsuitable) {
    drawn.push(draw_line(facts, part, "unsuitable"))
  }

  for part in facts.parts_where(judged => judged is :near_miss(_)) {
    drawn.push(draw_line(facts, part, "near-miss"))
  }

  for part in facts.parts_where(judged => judged is :beaten) {
    drawn.push(draw_line(facts, part, "beaten"))
  }

  for place, part in facts.finalists() {
    drawn.push(draw_line(facts, part, "finalist {color_class(place)}"))
  }

  drawn
}
