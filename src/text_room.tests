import ./arial

test "no character is wider than it's taken to be, even if its accents are typed separately" {
  for c in arial.characters() {
    widest =
      max(arial.width("{c}", 100.0, is_bold: false), arial.width("{c}", 100.0, is_bold: true))
    expect F64(max_width("{c}", 100)) >= widest
    if unicode.is_letter(c) { expect F64(max_width(unicode.nfd("{c}"), 100)) >= widest }
  }
}

// The test's font lacks these, so this only checks that they get more room than any that it has.
test "a Vietnamese, polytonic Greek or Kazakh letter gets the most room" {
  expect max_width(each("Ơ", "ậ", "Ǆ", "Ἧ", "ᾧ", "Җ", "ә"), 100) > max_width("Љ", 100)
}
