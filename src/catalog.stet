// A catalog of parts, read from CSV. The first column names the part, and each of the others is an
// attribute, which holds either numbers or words.
import csv
import unicode
import ./bad_input { BadInput }
import ./cells { Cell, Value, is_code, is_missing, is_word, number_in_cell, parse_cell }

// A part has one cell for each attribute. A `column` is an index into both lists.
pub data Part { name: Text, cells: List<Cell> }

// The heading "Load (kN)" has the name "Load" and the unit "kN".
pub data Attribute { heading: Text, name: Text, unit: Text }

// Only `parse` can make one.
pub type Catalog {
  pub readonly attributes: List<Attribute>,
  pub readonly parts: List<Part>,

  // The line that starts the first part with a line break in it. Two ditto marks (") read as that.
  pub readonly first_multiline: Size?,
}
  claim every part in @parts { part.cells.size == @attributes.size }
  claim every part in @parts {
    every other in @parts { are_alike(part, other) }
  }

// In no column does one of them have a number and the other a word.
pub spec fn are_alike(part: Part, other: Part) -> Bool {
  every column in 0..part.cells.size {
    not (value_of(part, column) is :number(_) and value_of(other, column) is :word(_))
  }
}

// Returns where the parenthesis that ends a heading opens. A unit such as W/(m K) has more inside.
fn find_unit(heading: Str) -> Size? {
  if not heading.ends_with(")") { return none }
  var depth = 0
  for at, byte in reverse heading.bytes {
    if byte == ')' { depth += 1 }
    if byte == '(' { depth -= 1 }
    if depth == 0 { return at }
  }

  none
}

fn parse_heading(heading: Str) -> Attribute {
  if find_unit(heading) is some(at) and at > 0 {
    return Attribute {
      heading,
      name: heading[..at].trim(),
      unit: heading[at + 1..heading.size - 1].trim(),
    }
  }

  Attribute { heading, name: heading, unit: "" }
}

fn parse_header(header: [Text]) -> List<Attribute> {
  if header.size < 2 {
    fail BadInput { message: "the first line needs two or more headings, separated by commas" }
  }

  var attributes = List<Attribute>()
  for column, heading in header[1..] {
    if heading.is_empty() {
      fail BadInput { message: "column {column + 2} has no heading" }
    }

    if header[..column + 1].has(heading) {
      fail BadInput { message: "two columns have the heading \"{heading}\"" }
    }

    attributes.push(parse_heading(heading))
  }

  attributes
}

// Returns the trimmed cells of the next row that has anything in it.
fn next_row(edit reader: csv.Reader) -> List<Text>? {
  while reader.next() {
    row = reader.row.map(cell => copy unicode.trim(cell))
    if row.any(cell => not cell.is_empty()) { return row }
  }

  none
}

fn has_line_break(cell: Str) -> Bool { cell.has('\n') or cell.has('\r') }

// Returns the parts' rows, and the line that starts the first one with a line break in it.
fn read_rows(
  edit reader: csv.Reader,
  cell_count: Size,
  own_marks: [Text],
) -> (List<List<Text>>, Size?) {
  var rows = List<List<Text>>(), first_multiline: Size? = none
  while next_row(edit reader) is some(row) {
    // Such a row would be empty if its marks were blank.
    if row[0].is_empty() and row.all(cell => is_missing(cell, own_marks)) { continue }

    if row.size != cell_count {
      fail csv.ParseError { line: reader.line, kind: :wrong_cell_count }
    }

    if row[0].is_empty() {
      fail BadInput { message: "line {reader.line}: the part has no name" }
    }

    // This looks at the untrimmed cells, since a break may be at either end of one.
    if first_multiline is none and reader.row.any(cell => has_line_break(cell)) {
      first_multiline = reader.line
    }

    rows.push(row)
  }

  (rows, first_multiline)
}

fn parse_csv(text: Str, own_marks: [Text]) -> Catalog {
  var reader = csv.reader(text, ',')
  header = next_row(edit reader) else []
  attributes = parse_header(header)
  (rows, first_multiline) = read_rows(edit reader, header.size, own_marks)
  if rows.is_empty() { fail BadInput { message: "the catalog has no parts" } }

  has_words =
    List.filled_by(attributes.size, column => rows.any(row => is_word(row[column + 1], own_marks)))
  parts = rows.map(row => Part {
    name: row[0],
    cells: List.filled_by(
      attributes.size,
      column => parse_cell(row[column + 1], own_marks, has_words[column]),
    ),
  })

  Catalog { attributes, parts, first_multiline }
}

pub fn parse(text: Str, own_marks: [Text] = []) -> Catalog {
  // A mark is never read as a value, whatever else its column holds, and nothing else is missing.
  // That `is_missing` knows the right spellings is only tested.
  claim if succeeds {
    every part in result.parts {
      every cell in part.cells { (cell.value is :missing) == is_missing(cell.text, own_marks) }
    }
  }

  // A code that isn't a mark is a word, with all of its digits.
  claim if succeeds {
    every part in result.parts {
      every cell in part.cells {
        if is_code(cell.text) and cell.value is not :missing {
          cell.value is :word(word) and word == cell.text
        }
      }
    }
  }

  parse_csv(text, own_marks) catch csv.ParseError(e) { fail BadInput { message: "{e}" } }
}

pub fn Attribute.with_unit(self, amount: Str) -> Text {
  if @unit.is_empty() { amount } else { "{amount} {@unit}" }
}

// Returns each part's value in one column.
pub fn Catalog.values(self, column: Size) -> List<Value> {
  claim identical(result, values_in(self, column))

  @parts.map(part => part.cells[column].value)
}

// Returns the attributes that have this one's name, such as "Load (static)" and "Load (dynamic)".
pub fn Catalog.namesakes(self, attribute: Attribute) -> List<Attribute> {
  @attributes.filter(other => other.name == attribute.name)
}

pub fn Catalog.words_in(self, column: Size) -> Set<Text> {
  var words = Set<Text>()
  for part in @parts {
    if part.cells[column].value is :word(word) { _ = words.add(word) }
  }

  words
}

pub fn Catalog.has_numbers(self, column: Size) -> Bool {
  @parts.any(part => part.cells[column].value is :number(_))
}

// Fails if the column holds words, and names the cell that made it so, since that may be a typo.
pub fn Catalog.refuse_words(self, column: Size) {
  part = @parts.first_where(
    part => part.cells[column].value is :word(word) and number_in_cell(word) is none
  ) else return
  name = @attributes[column].name
  fail BadInput {
    message: "{name} isn't a column of numbers, since {part.name} has \"{part.cells[column].text}\"",
  }
}

// Returns a part's value. A spec function needs an answer even for a column that isn't there.
pub spec fn value_of(part: Part, column: Int) -> Value {
  cell = part.cells.get(column) else return :missing
  cell.value
}

pub spec fn values_in(stock: Catalog, column: Int) -> [Value] {
  stock.parts.map(part => value_of(part, column))
}
