// What one cell of a catalog holds: a number, a word, which may be a code, or a mark for no value.
import unicode

pub type Number = F64 where it.is_finite()
pub type Value = missing | number(Number) | word(Text)

// The text is kept so that a price of 12.50 is shown as it was written.
pub data Cell { value: Value, text: Text }

// "NA" and "none" aren't among these, since they're a series of bearings and a kind of seal.
const missing_marks: List<Text> = ["", "?", "n/a", "#n/a", "null", "nan", "tbd", "unknown"]

pub fn parse_number(text: Str) -> Number? { Number.of(try text.to_float()) }

// As a number, a code would lose its leading zeros or its last digits, and so match another.
pub fn is_code(text: Str) -> Bool {
  text.bytes.all(byte => byte.is_digit())
    and (text.size > 15 or (text.size >= 2 and text[0] == '0'))
}

// Only a cell can be a code. In an option, 025 is still a number.
pub fn number_in_cell(text: Str) -> Number? {
  if is_code(text) { none } else { parse_number(text) }
}

// A hyphen, a dash of any length or a minus sign, which a reader can hardly tell apart.
fn is_dash(text: Str) -> Bool {
  text.char_list() is ['-' | '\u{2010}'..='\u{2015}' | '\u{2212}' | '\u{ff0d}']
}

// This ignores case and the spaces around either, but "0.00" doesn't read as "0".
pub fn reads_as(text: Str, mark: Str) -> Bool { unicode.name_key(text) == unicode.name_key(mark) }

// `own_marks` are the ways that this catalog marks a missing value, besides the usual ones.
pub fn is_missing(text: Str, own_marks: [Text]) -> Bool {
  is_dash(text)
    or missing_marks.any(mark => text.equals_no_case_ascii(mark))
    or own_marks.any(mark => reads_as(text, mark))
}

pub fn is_word(text: Str, own_marks: [Text]) -> Bool {
  number_in_cell(text) is none and not is_missing(text, own_marks)
}

pub fn parse_cell(text: Str, own_marks: [Text], column_has_words: Bool) -> Cell {
  value: Value = if is_missing(text, own_marks) {
    :missing
  } else if not column_has_words and number_in_cell(text) is some(number) {
    :number(number)
  } else {
    :word(text)
  }

  Cell { value, text }
}

pub fn Value.label(self) -> Text {
  match self {
    :number(number) => "{number}"
    :word(word) => word
    :missing => "no value"
  }
}

pub fn Cell.label(self) -> Text {
  if @value is :missing { @value.label() } else { @text }
}
