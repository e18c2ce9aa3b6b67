// Finds the column that an option names.
import unicode
import ./bad_input { BadInput }
import ./catalog { Attribute }

fn is_called(attribute: Attribute, name: Str) -> Bool {
  unicode.equals_no_case(attribute.name, name) or unicode.equals_no_case(attribute.heading, name)
}

// Finds the column that a buyer means. Unless it's named exactly, that's in any case, and with or
// without its unit.
pub fn find(attributes: [Attribute], name: Str) -> Size {
  // An exact heading comes first. Next comes the one column that has exactly this name.
  claim if attributes.any(it => it.heading == name) {
    succeeds and attributes[result].heading == name
  } else if attributes.count(it => it.name == name) == 1 {
    succeeds and attributes[result].name == name
  }

  if attributes.find_where(attribute => attribute.heading == name) is some(column) { return column }

  if attributes.count(attribute => attribute.name == name) == 1
      and attributes.find_where(attribute => attribute.name == name) is some(column) {
    return column
  }

  var found = List<Size>()
  for column, attribute in attributes {
    if is_called(attribute, name) { found.push(column) }
  }

  if found is [column] { return column }
  if found.is_empty() {
    headings = attributes.map(attribute => attribute.heading).join(", ")
    fail BadInput { message: "no column is called \"{name}\". The catalog has {headings}" }
  }

  headings = found.map(column => attributes[column].heading).join(" or ")
  fail BadInput { message: "\"{name}\" could be {headings}" }
}

// Finds the column that an option starts with, and returns it with the rest of the option, or none
// if there's no operator. A heading may hold an operator too, as "Load (T=20)" does, so this takes
// the longest name that the catalog has.
pub fn cut(attributes: [Attribute], text: Str, operators: [Text]) -> (Size, Str)? {
  var ends = List<Size>()
  for (at, _) in unicode.char_indices(text) {
    if operators.any(operator => text[at..].starts_with(operator)) { ends.push(at) }
  }

  first = try ends.first()
  end = ends.last_where(at => attributes.any(it => is_called(it, unicode.trim(text[..at]))))
    else first
  (find(attributes, unicode.trim(text[..end])), text[end..])
}
