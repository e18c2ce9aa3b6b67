// All that the program warns of. None of it stops the chart or the table from being written.
import unicode
import ./brief { Brief }
import ./catalog { Catalog }
import ./cells
import ./csv_rows { Rows }
import ./plot { Plot }

// Two ditto marks (") read as the quotes around a line break. Only the first such row is named.
pub fn about_rows(rows: Rows) -> List<Text> {
  row = rows.parts.first_where(row => row.has_line_break) else return []
  ["line {row.line}: a cell runs over more than one line"]
}

fn uses_mark(stock: Catalog, mark: Str) -> Bool {
  stock.parts.any(
    part => part.cells.any(cell => cell.value is :missing and cells.reads_as(cell.text, mark))
  )
}

pub fn about_marks(stock: Catalog, own_marks: [Text]) -> List<Text> {
  unused = Set.of(own_marks).filter(mark => not uses_mark(stock, mark))
  unused.map(mark => "no cell is \"{mark}\"")
}

// Returns the words that the requirements and the ranking name in one column.
fn words_named(asked: Brief, column: Size) -> Set<Text> {
  var words = Set<Text>()
  for need in asked.needs_for(column) {
    if need.condition is :one_of(values) | :none_of(values) {
      for value in values {
        if value is :word(word) { _ = words.add(word) }
      }
    }
  }

  if asked.preference_for(column)?.better is some(:ranked(ranking)) { words.extend(ranking) }
  words
}

// Returns the same text for words that a person might take to be the same, such as "Steel" and
// "steel", or "20.0" and "20".
fn loose_spelling(word: Str) -> Text {
  var visible = ""
  for c in unicode.nfkc(word).chars {
    if not unicode.is_default_ignorable(c) { visible.push_char(c) }
  }

  plain = unicode.name_key(unicode.words(visible).join(" "))
  number = cells.parse_number(plain) else return plain
  if number == 0.0 { "0" } else { "{number}" }
}

// A cell such as "2RS|ZZ" resembles each word that it lists.
fn resembles(cell: Str, word: Str) -> Bool {
  cell.split('|').any(piece => loose_spelling(piece) == loose_spelling(word))
}

// Words match exactly, so "material!=plastc" bars nothing, and "material!=plastic" lets "Plastic"
// through. Either may be meant, so they're allowed.
pub fn about_brief(stock: Catalog, asked: Brief) -> List<Text> {
  var messages = List<Text>()
  for column, attribute in stock.attributes {
    (named, found) = (words_named(asked, column), stock.words_in(column))
    for word in named {
      if not found.has(word) {
        messages.push("no part has \"{word}\" as its {attribute.name}")
      }

      for other in found {
        if named.has(other) or not resembles(other, word) { continue }
        messages.push("{attribute.name} has \"{other}\", which doesn't count as \"{word}\"")
      }
    }
  }

  messages
}

pub fn about_plot(geometry: Plot) -> List<Text> {
  if not geometry.gave_way { return [] }
  ["--better-up is ignored, since it gave more crossings than the catalog's order"]
}
