// A catalog of parts. Its first column names the part, and each of the others is an attribute,
// which holds either numbers or words.
import ./bad_input { BadInput }
import ./cells { Cell, Value, is_code, is_missing, is_word, number_in_cell, parse_cell }
import ./csv_rows { Rows }

// A part has one cell for each attribute. A `column` is an index into both lists.
pub data Part { name: Text, cells: List<Cell> }

// The heading "Load (kN)" has the name "Load" and the unit "kN".
pub data Attribute { heading: Text, name: Text, unit: Text }

// Only `parse` can make one.
pub type Catalog { pub readonly attributes: List<Attribute>, pub readonly parts: List<Part> }
  claim every part in @parts { part.cells.size == @attributes.size }
  claim every part in @parts {
    every other in @parts { are_alike(part, other) }
  }

// In no column does one of them have a number and the other a word.
pub spec fn are_alike(part: Part, other: Part) -> Bool {
  every column in 0..part.cells.size {
    not (value_of(part, column) is :number(_) and value_of(other, column) is :word(_))
  }
}

// Returns where the parenthesis that ends a heading opens. A unit such as W/(m K) has more inside.
fn find_unit(heading: Str) -> Size? {
  if not heading.ends_with(")") { return none }
  var depth = 0
  for at, byte in reverse heading.bytes {
    if byte == ')' { depth += 1 }
    if byte == '(' { depth -= 1 }
    if depth == 0 { return at }
  }

  none
}

fn parse_heading(heading: Str) -> Attribute {
  if find_unit(heading) is some(at) and at > 0 {
    return Attribute {
      heading,
      name: heading[..at].trim(),
      unit: heading[at + 1..heading.size - 1].trim(),
    }
  }

  Attribute { heading, name: heading, unit: "" }
}

pub fn parse(rows: Rows, own_marks: [Text]) -> Catalog {
  // A mark is never read as a value, whatever else its column holds, and nothing else is missing.
  // That `is_missing` knows the right spellings is only tested.
  claim every part in result.parts {
    every cell in part.cells { (cell.value is :missing) == is_missing(cell.text, own_marks) }
  }

  // A code that isn't a mark is a word, with all of its digits.
  claim every part in result.parts {
    every cell in part.cells {
      if is_code(cell.text) and cell.value is not :missing {
        cell.value is :word(word) and word == cell.text
      }
    }
  }

  attributes = rows.headings[1..].map(heading => parse_heading(heading))
  has_words = List.filled_by(
    attributes.size,
    column => rows.parts.any(row => is_word(row.cells[column + 1], own_marks)),
  )
  parts = rows.parts.map(row => Part {
    name: row.cells[0],
    cells: List.filled_by(
      attributes.size,
      column => parse_cell(row.cells[column + 1], own_marks, has_words[column]),
    ),
  })

  Catalog { attributes, parts }
}

pub fn Attribute.with_unit(self, amount: Str) -> Text {
  if @unit.is_empty() { amount } else { "{amount} {@unit}" }
}

// Returns each part's value in one column.
pub fn Catalog.values(self, column: Size) -> List<Value> {
  claim identical(result, values_in(self, column))

  @parts.map(part => part.cells[column].value)
}

// Returns the attributes that have this one's name, such as "Load (static)" and "Load (dynamic)".
pub fn Catalog.namesakes(self, attribute: Attribute) -> List<Attribute> {
  @attributes.filter(other => other.name == attribute.name)
}

pub fn Catalog.words_in(self, column: Size) -> Set<Text> {
  var words = Set<Text>()
  for part in @parts {
    if part.cells[column].value is :word(word) { _ = words.add(word) }
  }

  words
}

pub fn Catalog.has_numbers(self, column: Size) -> Bool {
  @parts.any(part => part.cells[column].value is :number(_))
}

// Fails if the column holds words, and names the cell that made it so, since that may be a typo.
pub fn Catalog.refuse_words(self, column: Size) {
  part = @parts.first_where(
    part => part.cells[column].value is :word(word) and number_in_cell(word) is none
  ) else return
  name = @attributes[column].name
  fail BadInput {
    message: "{name} isn't a column of numbers, since {part.name} has \"{part.cells[column].text}\"",
  }
}

// Returns a part's value. A spec function needs an answer even for a column that isn't there.
pub spec fn value_of(part: Part, column: Int) -> Value {
  cell = part.cells.get(column) else return :missing
  cell.value
}

pub spec fn values_in(stock: Catalog, column: Int) -> [Value] {
  stock.parts.map(part => value_of(part, column))
}
