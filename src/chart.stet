// Puts the whole picture together, as SVG.
import markup
import ./advice { is_worth_a_look }
import ./advice_tables
import ./arrangement { count_crossings, original }
import ./axes
import ./finalists
import ./layout { Section, margin }
import ./legend
import ./lines
import ./near_misses
import ./plot { Plot }
import ./spacing
import ./study { Study }
import ./text_room

const style: Html = embed "style.html"
const advice_style: Html = embed "advice_style.html"

// What --advise adds to the picture. Without it, all of these are empty.
data Extras {
  advised: Set<Size> = Set(),  // the near misses whose lines stand out
  key_entries: List<legend.Entry> = [],
  tables: List<Section> = [],
  styles: List<Html> = [],
}

fn extras_for_advice(facts: Study) -> Extras {
  claim every part in 0..facts.stock.parts.size {
    result.advised.has(part) == is_worth_a_look(facts.stock, facts.asked, part)
  }

  prospects = advice.prospects(facts)
  entry = legend.Entry { class: "near-miss worth-a-look", text: "{prospects.size} worth a look" }
  Extras {
    advised: advice.parts_of(prospects),
    key_entries: [entry],
    tables: advice_tables.draw(facts, prospects),
    styles: [advice_style],
  }
}

fn describe_crossings(geometry: Plot) -> Text {
  chosen = count_crossings(geometry.columns, geometry.axes)
  unchanged = count_crossings(geometry.columns, original(geometry.axes.size))
  "Crossings: {chosen.with_commas()} as drawn, and {unchanged.with_commas()} in the catalog's order."
}

// Puts each section under the one before, starting below the axes.
fn stack(sections: [Section]) -> Section {
  var all = Section { height: layout.chart_bottom }
  for section in sections {
    all.rows.push("<g transform=\"translate(0,{all.height})\">\n{section.rows}</g>\n")
    all.right = max(all.right, section.right)
    all.height += section.height
  }

  all
}

pub fn draw(title: Str, facts: Study, geometry: Plot, advises: Bool = false) -> Text {
  proved require geometry.is_right_for(facts.stock, facts.asked)

  // The lines that stand out are just those that are worth a look, and only if that's asked for.
  claim before lines.draw(_, _, advised) {
    every part in 0..facts.stock.parts.size {
      advised.has(part) == (advises and is_worth_a_look(facts.stock, facts.asked, part))
    }
  }

  count = geometry.axes.size
  extras = if advises { extras_for_advice(facts) } else { Extras {} }
  below = stack([finalists.draw_table(facts)] + extras.tables + [near_misses.draw(facts)])
  key = legend.draw(facts, extras.key_entries)
  title_right = margin + text_room.for_title(title)
  width = max(
    spacing.chart_width(geometry.xs[count - 1]),
    max(max(title_right, key.right), below.right) + margin,
  )
  height = below.height + 56
  density = if finalists.is_crowded(facts) { "crowded" } else { "sparse" }
  picture: Html = """
    <svg xmlns="http://www.w3.org/2000/svg" width="{width}" height="{height}" viewBox="0 0 {width} {height}" class="{density}">
    <title>{title}</title>
    {style}{extras.styles}<rect class="paper" width="{width}" height="{height}"/>
    <text class="title" x="{margin}" y="50">{title}</text>
    {key.rows}
    {lines.draw(facts, geometry, extras.advised)}{finalists.draw_labels(facts, geometry)}
    {List.filled_by(count, position => axes.draw(facts, geometry, position))}
    {below.rows}
    <text class="footer" x="{margin}" y="{height - 20}">{describe_crossings(geometry)}</text>
    </svg>

    """
  picture.xml()
}
