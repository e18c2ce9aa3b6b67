// Puts the whole picture together, as SVG.
import markup
import ./arrangement { count_crossings, original }
import ./axes
import ./catalog { Catalog }
import ./layout { margin, overhang, y_at }
import ./plot { Plot }

const style: Html = embed "style.html"

fn line_points(geometry: Plot, part: Size) -> Text {
  var points = List<Text>()
  count = geometry.axes.size
  for position in 0..count {
    x = layout.axis_x(position, count)
    y = y_at(geometry.heights(position)[part])
    if position == 0 { points.push("{x - overhang},{y}") }
    points.push("{x},{y}")
    if position == count - 1 { points.push("{x + overhang},{y}") }
  }

  points.join(" ")
}

fn draw_lines(stock: Catalog, geometry: Plot) -> List<Html> {
  var lines = List<Html>()
  for index, part in stock.parts {
    lines.push("""
      <polyline class="part" points="{line_points(geometry, index)}"><title>{part.name}</title></polyline>

      """)
  }

  lines
}

fn describe_crossings(geometry: Plot) -> Text {
  chosen = count_crossings(geometry.columns, geometry.axes)
  unchanged = count_crossings(geometry.columns, original(geometry.axes.size))
  "Crossings: {chosen.with_commas()} as drawn, and {unchanged.with_commas()} in the catalog's order."
}

pub fn draw(title: Str, stock: Catalog) -> Text {
  geometry = Plot(stock)
  count = geometry.axes.size
  width = layout.chart_width(count)
  height = layout.chart_bottom + margin
  picture: Html = """
    <svg xmlns="http://www.w3.org/2000/svg" width="{width}" height="{height}" viewBox="0 0 {width} {height}">
    <title>{title}</title>
    {style}<rect class="paper" width="{width}" height="{height}"/>
    <text class="title" x="{margin}" y="50">{title}</text>
    <text class="summary" x="{margin}" y="76">{stock.parts.size.with_noun("part", "parts")}</text>
    {draw_lines(stock, geometry)}{List.filled_by(count, position => axes.draw(stock, geometry, position))}
    <text class="footer" x="{margin}" y="{height - 20}">{describe_crossings(geometry)}</text>
    </svg>

    """
  picture.xml()
}
