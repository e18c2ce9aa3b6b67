// Names the finalists: beside their lines, and in a table below the chart.
import markup
import ./badges
import ./layout { Section, overhang, y_at }
import ./plot { Plot }
import ./scale
import ./study { Study }
import ./tables
import ./text_room

const label_gap = 20_000
const max_labels = (scale.top - scale.missing_height) / label_gap + 1

// With this many, the labels wouldn't fit beside the chart, and only the table names them.
pub fn is_crowded(facts: Study) -> Bool { facts.finalists().size > max_labels }

// Moves rising heights apart, so that labels don't overlap and each cluster stays centered.
fn spread(heights: [Int]) -> List<Int> {
  require heights.size <= max_labels

  var raised = copy heights, lowered = copy heights
  for i in 1..heights.size { raised[i] = max(raised[i], raised[i - 1] + label_gap) }
  for i in reverse 1..heights.size { lowered[i - 1] = min(lowered[i - 1], lowered[i] - label_gap) }
  List.filled_by(heights.size, i => {
    lowest = scale.missing_height + i * label_gap
    highest = scale.top - (heights.size - 1 - i) * label_gap
    (raised[i] + lowered[i]).floor_div(2).clamp(lowest, highest)
  })
}

pub fn draw_labels(facts: Study, geometry: Plot) -> List<Html> {
  proved require geometry.is_right_for(facts.stock, facts.asked)

  if is_crowded(facts) { return [] }

  last = geometry.axes.size - 1
  x = geometry.xs[last] + overhang
  parts = facts.finalists()
  names = parts.map(part => facts.stock.parts[part].name)
  ends = parts.map(part => geometry.heights(last)[part])
  places = List.filled_by(parts.size, place => place).sorted_by(place => (ends[place], -place))
  var drawn = List<Html>()
  for i, height in spread(places.map(place => ends[place])) {
    place = places[i]
    (from, y) = (y_at(ends[place]), y_at(height))
    name = text_room.shorten(names[place], names, text_room.finalist_length)
    drawn.push("""
      <path class="leader {badges.color_class(place)}" d="M{x},{from} C{x + 36},{from} {x + 26},{y} {x + 62},{y}"/>
      {badges.draw(place, x + 62, y)}<text class="label" x="{x + 94}" y="{y + 4}">{name}</text>

      """)
  }

  drawn
}

fn table_rows(facts: Study) -> List<List<Text>> {
  // Each row starts with the full name of the finalist that has its number.
  claim result.size == facts.finalists().size
  claim every place, part in facts.finalists() {
    result[place].first() == facts.stock.parts[part].name
  }

  facts.finalists().map(part => tables.part_cells(facts.stock.parts[part]))
}

// Says what was asked for, so that the picture makes sense without its command line.
fn add_brief(edit section: Section, facts: Study) {
  needs = facts.asked.needs.map(
    need => need.describe(facts.stock) + if need.is_firm { " (firm)" } else { "" }
  )
  if not needs.is_empty() { section.add_remark("Required: {needs.join(" · ")}") }
  preferences = facts.asked.preferences.map(preference => preference.describe(facts.stock))
  if preferences.is_empty() {
    section.add_remark("No preference was given, so no part beats another.")
  } else {
    section.add_remark("Compared on: {preferences.join(" · ")}")
  }

  section.height += 6
}

pub fn draw_table(facts: Study) -> Section {
  var section = Section.titled("Finalists")
  add_brief(edit section, facts)
  rows = table_rows(facts)
  if rows.is_empty() {
    section.add_remark("No part meets every requirement.")
    return section
  }

  columns = tables.part_columns(facts.stock, "name")
  tables.add(edit section, columns, rows, has_badges: true)
  section
}
