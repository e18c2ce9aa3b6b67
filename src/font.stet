// How wide text can be in Helvetica or Arial, whether it's bold or not.
import unicode

// In hundredths of the font's size. Letters outside ASCII have room to spare, which covers kerning.
fn character_width(c: Char) -> Int {
  match c {
    ' ' | '\t' | '\n' | '\r' | '\'' | ',' | '.' | '/' | '\\' | '|' | 'I' | 'i' | 'j' | 'l' => 28
    '!' | '(' | ')' | '-' | ':' | ';' | '[' | ']' | 'f' | 't' => 34
    'r' => 39
    '0'..='9' | 'J' | 'a' | 'c' | 'e' | 'k' | 's' | 'v' | 'x' | 'y' | 'z' => 56
    'F' | 'L' | 'T' | 'Z' => 62
    'E' | 'P' | 'S' | 'V' | 'X' | 'Y' => 67
    'G' | 'O' | 'Q' | 'w' => 78
    'M' | 'm' | '%' => 89
    'W' => 95
    'A'..='Z' | '&' => 73
    'ď' | 'ŉ' | 'ŵ' | 'æ' | 'œ' | '©' | '®' | '¼'..='¾' => 100
    'π' | 'σ' | 'φ' | 'ψ' | 'ω' | 'ώ' => 100
    'ж' | 'м' | 'ф' | 'ш' | 'щ' | 'ъ' | 'ы' | 'ю' | 'љ' | 'њ' => 100
    '@' | 'Æ' | 'Œ' | 'Ŵ' | 'Έ' | 'Ή' | 'Ύ' | 'Ώ' | 'Ψ' => 112
    'Ж' | 'Ф' | 'Ш' | 'Щ' | 'Ъ' | 'Ы' | 'Ю' | 'Ђ' | 'Љ' | 'Њ' | 'Ћ' => 112
    '!'..='~' | '\u{a0}'..='¿' | '–' | '‘'..='„' | '€' | '−' | '≤' | '≥' => 62
    'À'..='ſ' | 'Ά'..='ώ' | 'Ѐ'..='џ' => if unicode.is_upper(c) { 84 } else { 67 }

    // An accent that's typed separately can widen its letter, as in Ύ and ď.
    '\u{300}'..='\u{36f}' => 20

    // A rare letter or sign gets the room of the widest, Ǆ. Any other script is only a guess.
    else => if unicode.script(c) is :latin | :greek | :cyrillic | :common {
      134
    } else {
      56 * unicode.char_width(c)
    }
  }
}

// The size and the result are in pixels.
pub fn max_width(text: Str, size: Int) -> Int {
  (text.char_list().sum(character_width) * size).ceil_div(100)
}
