// Splits a catalog's text into rows of trimmed cells, and refuses it if they don't make a table.
import csv
import unicode
import ./bad_input { BadInput }
import ./cells { is_missing }

// A part's row, which starts on this line of the text. Its first cell is the part's name.
pub data Row { line: Size, cells: List<Text>, has_line_break: Bool }

// Only `read` can make one. Each row has a cell for each heading.
pub type Rows { pub readonly headings: List<Text>, pub readonly parts: List<Row> }

// Returns the trimmed cells of the next row that has anything in it.
fn next_row(edit reader: csv.Reader) -> List<Text>? {
  while reader.next() {
    row = reader.row.map(cell => copy unicode.trim(cell))
    if row.any(cell => not cell.is_empty()) { return row }
  }

  none
}

// The first heading is only over the names, so it may be blank.
fn read_headings(edit reader: csv.Reader) -> List<Text> {
  headings = next_row(edit reader) else []
  if headings.size < 2 {
    fail BadInput { message: "the first line needs two or more headings, separated by commas" }
  }

  for at in 1..headings.size {
    if headings[at].is_empty() { fail BadInput { message: "column {at + 1} has no heading" } }
    if headings[..at].has(headings[at]) {
      fail BadInput { message: "two columns have the heading \"{headings[at]}\"" }
    }
  }

  headings
}

fn read_parts(edit reader: csv.Reader, cell_count: Size, own_marks: [Text]) -> List<Row> {
  var parts = List<Row>()
  while next_row(edit reader) is some(row) {
    // Such a row would be empty if its marks were blank.
    if row[0].is_empty() and row.all(cell => is_missing(cell, own_marks)) { continue }

    if row.size != cell_count {
      fail csv.ParseError { line: reader.line, kind: :wrong_cell_count }
    }

    if row[0].is_empty() {
      fail BadInput { message: "line {reader.line}: the part has no name" }
    }

    // This looks at the untrimmed cells, since a break may be at either end of one.
    has_line_break = reader.row.any(cell => cell.has('\n') or cell.has('\r'))
    parts.push(Row { line: reader.line, cells: row, has_line_break })
  }

  if parts.is_empty() { fail BadInput { message: "the catalog has no parts" } }
  parts
}

pub fn read(text: Str, own_marks: [Text]) -> Rows {
  var reader = csv.reader(text, ',')
  {
    headings = read_headings(edit reader)
    Rows { parts: read_parts(edit reader, headings.size, own_marks), headings }
  } catch csv.ParseError(e) {
    fail BadInput { message: "{e}" }
  }
}
