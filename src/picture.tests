// Helpers that read a finished SVG back, as someone who looks at it would.
import ./arial

// Returns each piece of the SVG that lies between `before` and the next `after`.
pub fn between(svg: Str, before: Str, after: Str) -> List<Text> {
  svg.split_text(before).list()[1..].map(rest => copy rest.cut_text(after).0)
}

fn unescape(text: Str) -> Text {
  text
    .replace("&lt;", "<")
    .replace("&gt;", ">")
    .replace("&#39;", "'")
    .replace("&quot;", "\"")
    .replace("&amp;", "&")
}

// Returns the content of each text element of one class.
pub fn texts(svg: Str, class: Str) -> List<Text> {
  between(svg, "<text class=\"{class}\"", "</text>")
    .map(element => unescape(element.cut('>').1 else ""))
}

// A part's line, with its coordinates on each axis from left to right.
pub data Line { class: Text, title: Text, xs: List<F64>, ys: List<F64> }

fn x_of(point: Str) -> F64 { point.cut(',').0.to_float() else panic("a point is x,y") }

fn y_of(point: Str) -> F64 { point.cut(',').1?.to_float() else panic("a point is x,y") }

pub fn lines(svg: Str) -> List<Line> {
  between(svg, "<polyline ", "</polyline>").map(element => {
    all_points = between(element, "points=\"", "\"")[0].split(' ').map(point => copy point)
    points = all_points[1..all_points.size - 1]
    Line {
      class: between(element, "class=\"", "\"")[0],
      title: unescape(between(element, "<title>", "</title>")[0]),
      xs: points.map(point => x_of(point)),
      ys: points.map(point => y_of(point)),
    }
  })
}

pub fn crossings(svg: Str) -> Int {
  all = lines(svg)
  var count = 0
  for i, a in all {
    for b in all[..i] {
      for gap in 1..a.ys.size {
        if (a.ys[gap - 1] - b.ys[gap - 1]) * (a.ys[gap] - b.ys[gap]) < 0.0 { count += 1 }
      }
    }
  }

  count
}

fn number_of(element: Str, attribute: Str) -> F64 {
  between(element, " {attribute}=\"", "\"")[0].to_float() else panic("{attribute} is a number")
}

// An axis, with the y coordinates of what's on it. A band runs from its top to its bottom.
pub data Axis {
  heading: Text,
  x: F64,
  notes: Text,
  needs: Text,
  has_slot: Bool,
  better: List<Text>,
  better_ys: List<F64>,
  ticks: List<(Text, F64)>,
  crosses: List<F64>,
  bands: List<(F64, F64)>,
}

// Returns the axes from left to right.
pub fn axes(svg: Str) -> List<Axis> {
  between(svg, `<g class="axis">`, "</g>").map(group => {
    rules = between(group, `<line class="rule"`, "/>")
    labels = texts(group, "tick halo")
    Axis {
      heading: unescape(between(group, "<title>", "</title>")[0]),
      x: number_of(rules[0], "x1"),
      notes: texts(group, "note")[0],
      needs: texts(group, "need")[0],
      has_slot: group.contains(`class="slot"`),
      better: texts(group, "better halo"),
      better_ys: between(group, `<text class="better halo"`, ">")
        .map(label => number_of(label, "y")),
      ticks: List.filled_by(labels.size, i => (labels[i], number_of(rules[i + 1], "y1"))),
      crosses: between(group, `class="cross" d="M`, " ").map(corner => y_of(corner) + 3.0),
      bands: between(group, `<rect class="band"`, "/>")
        .map(band => (number_of(band, "y"), number_of(band, "y") + number_of(band, "height"))),
    }
  })
}

// A finalist's name beside the chart, with the y coordinate at which its leader leaves the line.
pub data Label { name: Text, number: Text, color: Text, y: F64 }

pub fn labels(svg: Str) -> List<Label> {
  between(svg, `<path class="leader `, `<path class="leader `).map(rest => Label {
    name: texts(rest, "label")[0],
    number: texts(rest, "number")[0],
    color: rest.cut('"').0,
    y: y_of(between(rest, ` d="M`, " ")[0]),
  })
}

// Returns the page's width and height.
pub fn size(svg: Str) -> (F64, F64) { (number_of(svg, "width"), number_of(svg, "height")) }

// A line of text, with how far it reaches in Helvetica or Arial. `y` counts from the top of the
// page.
pub data Placed { text: Text, left: F64, right: F64, y: F64 }

fn Placed.is_clear_of(self, other: Placed) -> Bool {
  (@y - other.y).abs() >= 14.0 or @right + 2.0 <= other.left or other.right + 2.0 <= @left
}

fn content(element: Str) -> Text { unescape(element.cut('>').1 else panic("a tag ends")) }

// Returns the properties that the style sheets give to one class. They come before the paper.
pub fn style_of(svg: Str, class: Str) -> Map<Text, Text> {
  var properties = Map<Text, Text>()
  for rule in svg.cut_text(`<rect class="paper"`).0.lines() {
    (selectors, some(body)) = rule.cut('{') else continue
    if not selectors.split(',').any(selector => selector.trim() == ".{class}") { continue }
    for declaration in body.split(';') {
      (name, some(value)) = declaration.cut(':') else continue
      properties[name.trim()] = value.trim()
    }
  }

  properties
}

// An element's first class sets its font and its anchor.
fn place(svg: Str, element: Str, top: F64) -> Placed {
  text = content(element)
  style = style_of(svg, between(element, "class=\"", "\"")[0].cut(' ').0)
  font_size = style.get("font-size")?.trim_suffix("px").to_float() else 12.0
  width = arial.width(text, font_size, is_bold: style.get("font-weight") == "bold")
  is_ended = element.contains(`text-anchor="end"`) or style.get("text-anchor") == "end"
  share = if is_ended { 1.0 } else if style.get("text-anchor") == "middle" { 0.5 } else { 0.0 }
  left = number_of(element, "x") - share * width
  Placed { text, left, right: left + width, y: top + number_of(element, "y") }
}

fn sections(svg: Str) -> List<Text> {
  between(svg, `<g transform="translate(0,`, `<g transform=`)
    .map(group => copy group.cut_text(`<text class="footer"`).0)
}

fn section(svg: Str, title: Str) -> Text? {
  sections(svg).first_where(group => texts(group, "section") == [title])
}

fn top_of(group: Str) -> F64 {
  group.cut(')').0.to_float() else panic("a section has a top")
}

// Returns the headings and the cells of the table with this title.
pub fn placed(svg: Str, title: Str) -> List<Placed> {
  group = section(svg, title) else return []
  between(group, "<text", "</text>")
    .filter(element => element.contains("text-anchor"))
    .map(element => place(svg, element, top_of(group)))
}

// Returns all the text of the lists and the tables.
pub fn below_axes(svg: Str) -> List<Placed> {
  sections(svg).flat_map(group => {
    between(group, "<text", "</text>").map(element => place(svg, element, top_of(group)))
  })
}

// Returns the labels of one class on each axis, from left to right.
pub fn on_axes(svg: Str, class: Str) -> List<List<Placed>> {
  between(svg, `<g class="axis">`, "</g>").map(group => {
    between(group, "<text", "</text>")
      .filter(element => element.starts_with(" class=\"{class}\""))
      .map(element => place(svg, element, 0.0))
  })
}

// Returns every tick's label, and every better label.
pub fn axis_labels(svg: Str) -> List<Placed> {
  (on_axes(svg, "tick halo") + on_axes(svg, "better halo")).flat_map(labels => labels)
}

// Says which of these leave the picture, and which run into each other.
pub fn clashes(svg: Str, shown: [Placed]) -> List<Text> {
  (width, height) = size(svg)
  var found = List<Text>()
  for i, one in shown {
    if one.left < 0.0 or one.right > width or one.y > height { found.push("{one.text} is cut off") }
    for other in shown[..i] {
      if not one.is_clear_of(other) { found.push("{other.text} runs into {one.text}") }
    }
  }

  found
}

// Returns the rows below a table's headings, with the lines of a wrapped cell joined again. A
// finalist's row starts with its number.
pub fn rows(svg: Str, title: Str) -> List<List<Text>> {
  group = section(svg, title) else return []
  group.split_text("</text>\n").filter(row => row.contains(`class="cell"`)).map(row => {
    between("{row}</text>", "<text", "</text>")
      .chunks_by(element => number_of(element, "x"))
      .map(lines => lines.map(element => content(element)).join(" "))
  })
}
