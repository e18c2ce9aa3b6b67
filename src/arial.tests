// Measures text as a viewer does, by a font's own widths, and shares nothing with the program.

// These are from Liberation Sans, which has the widths of Helvetica and Arial. A line has a code
// point in hex, and then regular/bold for that character and those after it, in thousandths of the
// font's size.
const listed: [u8] = embed "arial_widths.txt"

data Widths { regular: Int, bold: Int }

fn parse_widths(text: Str) -> Map<Char, Widths> {
  var found = Map<Char, Widths>()
  for line in text.lines() {
    words = line.words().list()
    first = words[0].parse_digits(16) else panic("a line starts with a code point")
    for i, pair in words[1..] {
      [some(regular), some(bold)] = pair.split('/').map(it => it.to_int()) else panic("it's a pair")
      found[Char.of(u32(first + i)) else panic("it's a character")] = Widths { regular, bold }
    }
  }

  found
}

const widths: Map<Char, Widths> = parse_widths(listed.utf8_lossy())

pub fn characters() -> List<Char> { widths.keys() }

// Returns the width in pixels, with no kerning.
pub fn width(text: Str, size: F64, is_bold: Bool) -> F64 {
  thousandths = text.char_list().sum(c => {
    found = widths.get(c) else panic("the font has the character")
    if is_bold { found.bold } else { found.regular }
  })

  F64(thousandths) * size / 1000.0
}
