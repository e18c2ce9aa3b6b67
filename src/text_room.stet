// How much room text gets, in pixels, and where a long label is cut.
import unicode

// These are the font sizes in style.html.
const body_size = 12
const tick_size = 11
const title_size = 24

// Returns the room for text in the key, the lists and the tables. The usual width is generous for
// most text, since the viewer picks the font. Text that would overrun it gets all that it can take.
pub fn for_body(text: Str) -> Int {
  (usual, needed) = (text.char_list().sum(usual_width), max_width(text, body_size))
  if needed > usual + max_overrun { needed } else { usual }
}

pub fn for_title(text: Str) -> Int { for_body(text) * title_size / body_size }

// Returns the room for a tick's label, with none to spare, since it can push every axis apart.
pub fn for_tick(text: Str) -> Int { max_width(text, tick_size) }

// Body text may run this far past the room that it's given, so any gap after it has to be wider.
const max_overrun = 2

// In pixels, at the body's size.
fn usual_width(c: Char) -> Int {
  match c {
    'M' | 'W' | 'm' | 'w' => 11
    'A'..='Z' => 9
    ' ' | '-' | '.' | ',' => 4
    else => 7 * unicode.char_width(c)
  }
}

// The most that a character takes in Helvetica or Arial, bold or not, in hundredths of the font's
// size. Letters outside ASCII have room to spare, which covers kerning.
fn character_width(c: Char) -> Int {
  match c {
    ' ' | '\t' | '\n' | '\r' | '\'' | ',' | '.' | '/' | '\\' | '|' | 'I' | 'i' | 'j' | 'l' => 28
    '!' | '(' | ')' | '-' | ':' | ';' | '[' | ']' | 'f' | 't' => 34
    'r' => 39
    '0'..='9' | 'J' | 'a' | 'c' | 'e' | 'k' | 's' | 'v' | 'x' | 'y' | 'z' => 56
    'F' | 'L' | 'T' | 'Z' => 62
    'E' | 'P' | 'S' | 'V' | 'X' | 'Y' => 67
    'G' | 'O' | 'Q' | 'w' => 78
    'M' | 'm' | '%' => 89
    'W' => 95
    'A'..='Z' | '&' => 73
    'ď' | 'ŉ' | 'ŵ' | 'æ' | 'œ' | '©' | '®' | '¼'..='¾' => 100
    'π' | 'σ' | 'φ' | 'ψ' | 'ω' | 'ώ' => 100
    'ж' | 'м' | 'ф' | 'ш' | 'щ' | 'ъ' | 'ы' | 'ю' | 'љ' | 'њ' => 100
    '@' | 'Æ' | 'Œ' | 'Ŵ' | 'Έ' | 'Ή' | 'Ύ' | 'Ώ' | 'Ψ' => 112
    'Ж' | 'Ф' | 'Ш' | 'Щ' | 'Ъ' | 'Ы' | 'Ю' | 'Ђ' | 'Љ' | 'Њ' | 'Ћ' => 112
    '!'..='~' | '\u{a0}'..='¿' | '–' | '‘'..='„' | '€' | '−' | '≤' | '≥' => 62
    'À'..='ſ' | 'Ά'..='ώ' | 'Ѐ'..='џ' => if unicode.is_upper(c) { 84 } else { 67 }

    // An accent that's typed separately can widen its letter, as in Ύ and ď.
    '\u{300}'..='\u{36f}' => 20

    // A rare letter or sign gets the room of the widest, Ǆ. Any other script is only a guess.
    else => if unicode.script(c) is :latin | :greek | :cyrillic | :common {
      134
    } else {
      56 * unicode.char_width(c)
    }
  }
}

fn max_width(text: Str, size: Int) -> Int {
  (text.char_list().sum(character_width) * size).ceil_div(100)
}

// Labels around the axes are cut to these lengths, so that most fit between two axes, or to the
// right of the last. A length counts characters, and a wide one such as 軸 counts twice.
pub const tick_length = 16
pub const heading_length = 18
pub const needs_length = 24
pub const subheading_length = 26
pub const finalist_length = 18

fn cut_middle(text: Str, length: Int) -> Text {
  if unicode.display_width(text) <= length { return text }
  unicode.truncate(text, length / 2) + unicode.truncate_start(text, length - length / 2, "")
}

// Cuts one of `names` to a length, at its end or else in its middle. It stays whole if either cut
// would make it look like another of them.
pub fn shorten(name: Str, names: [Text], length: Int) -> Text {
  others = names.filter(other => other != name)
  start = unicode.truncate(name, length)
  if others.all(other => unicode.truncate(other, length) != start) { return start }
  ends = cut_middle(name, length)
  if others.all(other => cut_middle(other, length) != ends) { ends } else { name }
}
