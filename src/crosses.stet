// Draws a cross where each near miss fails its requirement.
import markup
import ./layout { Pixels, y_at }
import ./plot { Plot }
import ./study { Study }

pub fn draw_at(x: Int, y: Pixels) -> Html {
  "<path class=\"cross\" d=\"M{x - 3},{y - 3} l6,6 m0,-6 l-6,6\"/>\n"
}

pub fn draw(facts: Study, geometry: Plot, position: Size) -> List<Html> {
  column = geometry.axes[position].column
  x = geometry.xs[position]
  var drawn = List<Html>()
  for part, height in geometry.heights(position) {
    if facts.verdicts[part] is :near_miss(need) and facts.asked.needs[need].column == column {
      drawn.push(draw_at(x, y_at(height)))
    }
  }

  drawn
}
