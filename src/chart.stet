// Puts the whole picture together, as SVG.
import markup
import ./arrangement { count_crossings, original }
import ./axes
import ./layout { margin }
import ./lines
import ./plot { Plot }
import ./study { Study }

const style: Html = embed "style.html"

fn describe_crossings(geometry: Plot) -> Text {
  chosen = count_crossings(geometry.columns, geometry.axes)
  unchanged = count_crossings(geometry.columns, original(geometry.axes.size))
  "Crossings: {chosen.with_commas()} as drawn, and {unchanged.with_commas()} in the catalog's order."
}

pub fn draw(title: Str, facts: Study) -> Text {
  stock = facts.stock
  geometry = facts.geometry
  count = geometry.axes.size
  width = layout.chart_width(count)
  height = layout.chart_bottom + margin
  picture: Html = """
    <svg xmlns="http://www.w3.org/2000/svg" width="{width}" height="{height}" viewBox="0 0 {width} {height}">
    <title>{title}</title>
    {style}<rect class="paper" width="{width}" height="{height}"/>
    <text class="title" x="{margin}" y="50">{title}</text>
    <text class="summary" x="{margin}" y="76">{stock.parts.size.with_noun("part", "parts")}</text>
    {lines.draw(facts)}{List.filled_by(count, position => axes.draw(facts, position))}
    <text class="footer" x="{margin}" y="{height - 20}">{describe_crossings(geometry)}</text>
    </svg>

    """
  picture.xml()
}
