import ./helpers { catalog_of }

test "a column of numbers may have gaps" {
  stock = catalog_of("Part,Price\na, 12.50 \nb,\nc,-\nd,?\ne,N/A\nf,-1e2\n")
  expect stock.values(0) == [:number(12.5), :missing, :missing, :missing, :missing, :number(-100.0)]
  expect stock.parts[0].cells[0].text == "12.50"
}

test "a mark is missing only as the whole of an attribute's cell" {
  mark = each("?", "-", "n/a", "#N/A", "NULL", "null", "NaN", "nan", "TBD", "tbd", "Unknown")
  longer = each("{mark} alloy", "not {mark}", "{mark}s", "{mark}{mark}")
  stock = catalog_of("Part,{mark},Load\n{mark},{mark},{mark}\nb,{longer},20.0\n")
  expect stock.values(0) == [:missing, :word(longer)]
  expect stock.values(1) == [:missing, :number(20.0)]
  expect stock.attributes[0].heading == mark and stock.parts[0].name == mark
}

test "a named mark is taken whole, in any case, and only in an attribute's column" {
  (mark, cell) = each(
    ("POA", "poa"),
    (" on request\u{a0}", "On Request"),
    ("gemäß Liste", "GEMÄSS LISTE"),
    ("a\u{300} voir", "À VOIR"),
    ("ask, or call", "Ask, or call"),
    ("x|y", "X|Y"),
    ("-999", "-999"),
  )
  others: List<Text> = ["{cell}0", "on", "ask", "x", "-999.0"]
  rows = ([cell] + others).map(text => "\"{cell}\",\" {text} \"\n")
  stock = catalog_of("Part,\"{cell}\"\n" + rows.join(""), [mark])
  expect stock.values(0) == [Value.missing] + others.map(text => Value.word(text))
  expect stock.attributes[0].heading == cell and stock.parts.all(part => part.name == cell)
}

test "one word makes it a column of words" {
  other = each("NA", "none", "-nan", "inf", "1e999", "12 kN")
  expect catalog_of("Part,Series\na,62\nb,{other}\nc,\n").values(0)
    == [:word("62"), :word(other), :missing]
}

test "digits are a code if there are over 15, or two or more that start with 0" {
  code = each("00", "0402", "1234567890123456", "1000000000000000", "9".repeat(400))
  expect catalog_of("Part,Size\na,62\nb, {code} \n").values(0) == [:word("62"), :word(code)]
  number = each("0", "0.05", "00.5", "1e20", "-05", "+05", "123456789012345", "1234567890123456.0")
  expect catalog_of("Part,Size\na,{number}\n").has_numbers(0)
}
