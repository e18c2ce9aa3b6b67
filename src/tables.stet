// Lays out the tables below the chart.
import markup
import unicode/wrapping
import ./catalog { Catalog }
import ./layout { Section, margin, row_height }
import ./text_room

// Numbers line up on the right, and names and words on the left. A list wraps onto more lines.
pub type Kind = words | numbers | list
pub data Column { class: Text = "cell", kind: Kind }

const max_list_width = 260.0

// Returns a column for a part's name, and then one for each of its values.
pub fn part_columns(stock: Catalog, name_class: Str) -> List<Column> {
  [Column { class: name_class, kind: :words }]
    + List.filled_by(stock.attributes.size, column => Column {
      kind: if stock.has_numbers(column) { :numbers } else { :words },
    })
}

fn Column.lines(self, text: Str) -> List<Text> {
  if @kind is not :list { return [text] }
  wrapping.at_spaces(text, max_list_width, words => F64(text_room.for_body(words)))
}

// The first row has the headings. `badge` draws what goes to the left of each other row, given its
// place from 0 and its y.
pub fn add(
  edit section: Section,
  columns: [Column],
  rows: [List<Text>],
  badge: fn(Size, Int) -> Html,
) {
  cells = rows.map(row => List.filled_by(row.size, column => columns[column].lines(row[column])))
  var x = margin + 36, anchors = List<(Int, Text)>()
  for column, described in columns {
    var width = 0
    for row in cells {
      for line in row[column] { width = max(width, text_room.for_body(line)) }
    }

    anchors.push(if described.kind is :numbers { (x + width, "end") } else { (x, "start") })
    x += width + 32
  }

  for index, row in cells {
    y = section.height + row_height / 2
    height = row_height * (row.map(lines => lines.size).max() else panic("a row has a name"))
    var drawn = List<Html>()
    if index % 2 == 1 {
      drawn.push(
        "<rect class=\"stripe\" x=\"{margin - 6}\" y=\"{section.height}\" width=\"{x - margin - 16}\" height=\"{height}\"/>"
      )
    }

    if index > 0 { drawn.push(badge(index - 1, y)) }
    for column, lines in row {
      class = if index == 0 { "column" } else { columns[column].class }
      (cell_x, anchor) = anchors[column]
      for below, text in lines {
        drawn.push(
          "<text class=\"{class}\" x=\"{cell_x}\" y=\"{y + 4 + below * row_height}\" text-anchor=\"{anchor}\">{text}</text>"
        )
      }
    }

    section.add_row("{drawn}\n", right: x, height: height)
  }
}
