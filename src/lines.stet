// Draws each part as a line, in a style that shows its verdict.
import markup
import ./badges { color_class }
import ./layout { overhang, y_at }
import ./plot { Plot }
import ./study { Study, is_finalist, is_near_miss }
import ./verdict { Verdict, is_suitable }

fn points(geometry: Plot, part: Size) -> Text {
  var corners = List<Text>()
  count = geometry.axes.size
  for position in 0..count {
    x = geometry.xs[position]
    y = y_at(geometry.heights(position)[part])
    if position == 0 { corners.push("{x - overhang},{y}") }
    corners.push("{x},{y}")
    if position == count - 1 { corners.push("{x + overhang},{y}") }
  }

  corners.join(" ")
}

fn tooltip(facts: Study, part: Size) -> Text {
  name = facts.stock.parts[part].name
  :near_miss(need) = facts.verdicts[part] else return name
  "{name} fails {facts.asked.needs[need].describe(facts.stock)}, with {facts.failing_value(part, need)}"
}

// A finalist's place in the list gives it its color.
type Style = unsuitable | near_miss | beaten | worth_a_look | finalist(place: Size)
data Stroke { part: Size, style: Style }

fn Style.class(self) -> Text {
  match self {
    :unsuitable => "unsuitable"
    :near_miss => "near-miss"
    :beaten => "beaten"
    :worth_a_look => "near-miss worth-a-look"
    :finalist(place) => "finalist {color_class(place)}"
  }
}

// Returns none for a finalist, whose style depends on its place.
fn style_for(judged: Verdict, is_advised: Bool) -> Style? {
  match judged {
    :unsuitable => :unsuitable
    :near_miss(_) => if is_advised { :worth_a_look } else { :near_miss }
    :beaten => :beaten
    :finalist => none
  }
}

fn in_style(facts: Study, advised: Set<Size>, style: Style) -> List<Stroke> {
  claim every part, judged in facts.verdicts {
    result.count(stroke => stroke.part == part)
      == Int(style_for(judged, advised.has(part)) == style)
  }

  claim every stroke in result {
    stroke.part < facts.verdicts.size
      and style_for(facts.verdicts[stroke.part], advised.has(stroke.part)) == stroke.style
  }

  var found = List<Stroke>()
  for part, judged in facts.verdicts {
    if style_for(judged, advised.has(part)) == style { found.push(Stroke { part, style }) }
  }

  found
}

fn finalist_strokes(facts: Study) -> List<Stroke> {
  claim every part, judged in facts.verdicts {
    result.count(stroke => stroke.part == part) == Int(judged is :finalist)
  }

  claim every stroke in result {
    stroke.style is :finalist(_) and facts.verdicts.get(stroke.part) is some(:finalist)
  }

  var found = List<Stroke>()
  for place, part in facts.finalists() { found.push(Stroke { part, style: :finalist(place) }) }
  found
}

// Returns the lines to draw. The faintest come first, so that the finalists lie on top.
// `advised` has the near misses that should stand out.
fn strokes(facts: Study, advised: Set<Size>) -> List<Stroke> {
  // Every part is exactly one line.
  claim every part in 0..facts.stock.parts.size { result.count(stroke => stroke.part == part) == 1 }
  claim every stroke in result { stroke.part < facts.stock.parts.size }

  // Just the finalists are highlighted, and just the parts that fail a requirement are faded.
  claim every stroke in result {
    (stroke.style is :finalist(_)) == is_finalist(facts.stock, facts.asked, stroke.part)
  }

  claim every stroke in result {
    (stroke.style is :finalist(_) | :beaten)
      == is_suitable(facts.stock.parts[stroke.part], facts.asked.needs)
  }

  claim every stroke in result {
    (stroke.style is :near_miss | :worth_a_look) == any need in 0..facts.asked.needs.size {
      is_near_miss(facts.stock, facts.asked, stroke.part, need)
    }
  }

  claim every stroke in result {
    if stroke.style is :near_miss | :worth_a_look {
      (stroke.style is :worth_a_look) == advised.has(stroke.part)
    }
  }

  in_style(facts, advised, :unsuitable)
    + in_style(facts, advised, :near_miss)
    + in_style(facts, advised, :beaten)
    + in_style(facts, advised, :worth_a_look)
    + finalist_strokes(facts)
}

fn draw_line(facts: Study, geometry: Plot, stroke: Stroke) -> Html {
  """
    <polyline class="{stroke.style.class()}" points="{points(geometry, stroke.part)}"><title>{tooltip(facts, stroke.part)}</title></polyline>

    """
}

pub fn draw(facts: Study, geometry: Plot, advised: Set<Size>) -> List<Html> {
  proved require geometry.is_right_for(facts.stock, facts.asked)

  // No line is added, dropped or changed on its way into the picture.
  claim identical(result, strokes(facts, advised).map(stroke => draw_line(facts, geometry, stroke)))

  strokes(facts, advised).map(stroke => draw_line(facts, geometry, stroke))
}
