// Lays out the tables below the chart.
import markup
import unicode/wrapping
import ./badges
import ./catalog { Catalog, Part }
import ./layout { Pixels, Section, margin, row_height }
import ./text_room

// Numbers line up on the right, and names and words on the left. A list wraps onto more lines.
pub type Kind = words | numbers | list
pub data Column { heading: Text, class: Text = "cell", kind: Kind }

const max_list_width = 260.0

pub fn name_column(class: Str) -> Column { Column { heading: "Part", class, kind: :words } }

// Returns a column for a part's name, and then one for each of its values.
pub fn part_columns(stock: Catalog, name_class: Str) -> List<Column> {
  [name_column(name_class)] + List.filled_by(stock.attributes.size, column => Column {
    heading: stock.attributes[column].heading,
    kind: if stock.has_numbers(column) { :numbers } else { :words },
  })
}

// Returns what a part has in those columns.
pub fn part_cells(part: Part) -> List<Text> { [part.name] + part.cells.map(cell => cell.label()) }

fn Column.lines(self, text: Str) -> List<Text> {
  if @kind is not :list { return [text] }
  wrapping.at_spaces(text, max_list_width, words => F64(text_room.for_body(words)))
}

// Adds the headings and then the rows. With `has_badges`, the rows are the finalists in order.
pub fn add(edit section: Section, columns: [Column], rows: [List<Text>], has_badges: Bool = false) {
  cells = [columns.map(column => column.lines(column.heading))]
    + rows.map(row => List.filled_by(row.size, column => columns[column].lines(row[column])))
  var x = margin + 36, anchors = List<(Int, Text)>()
  for column, described in columns {
    var width = 0
    for row in cells {
      for line in row[column] { width = max(width, text_room.for_body(line)) }
    }

    anchors.push(if described.kind is :numbers { (x + width, "end") } else { (x, "start") })
    x += width + 32
  }

  for index, row in cells {
    y = section.height + row_height / 2
    height = row_height * (row.map(lines => lines.size).max() else panic("a row has a name"))
    var drawn = List<Html>()
    if index % 2 == 1 {
      drawn.push(
        "<rect class=\"stripe\" x=\"{margin - 6}\" y=\"{section.height}\" width=\"{x - margin - 16}\" height=\"{height}\"/>"
      )
    }

    if has_badges and index > 0 { drawn.push(badges.draw(index - 1, margin, Pixels(y))) }
    for column, lines in row {
      class = if index == 0 { "column" } else { columns[column].class }
      (cell_x, anchor) = anchors[column]
      for below, text in lines {
        drawn.push(
          "<text class=\"{class}\" x=\"{cell_x}\" y=\"{y + 4 + below * row_height}\" text-anchor=\"{anchor}\">{text}</text>"
        )
      }
    }

    section.add_row("{drawn}\n", right: x, height: height)
  }
}
