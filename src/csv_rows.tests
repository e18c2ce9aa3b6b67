import ./helpers { catalog_of }

fn refusal(text: Str) -> Text {
  _ = read(text, []) catch e { return e.message }
  "accepted"
}

test "a spreadsheet's byte-order mark, quotes and empty rows are understood" {
  stock = catalog_of("\u{feff}Part,Load\r\n\"6204, sealed\",3\r\n,\r\n\r\n")
  expect stock.parts.map(part => part.name) == ["6204, sealed"]
}

expect refusal("Part,Load\na,1\n \nb,2\n") == "accepted"

test "an empty row changes nothing, wherever it is and however many cells it has" {
  rows: List<Text> = ["Part,Load,Kind", "a,1,x", "b,,y"]
  var padded = copy rows
  padded.insert(each(0..=3), each("", " ", "\t", "\u{a0}", "\"\"", ",", ", ,", ",,,,"))
  expect catalog_of(padded.join(each("\n", "\r\n"))) == catalog_of(rows.join("\n"))
}

test "below the headings, a row with no name and only marks is skipped like an empty one" {
  rows: List<Text> = ["Part,Load,Kind", "a,1,x", "b,,y"]
  var padded = copy rows
  padded.insert(each(1..=3), each(",NULL,n/a", " , poa ,", ",0,-", ",?", ",,TBD,POA,"))
  expect catalog_of(padded.join("\n"), ["POA", "0"]) == catalog_of(rows.join("\n"))
}

test "a row of marks isn't skipped if it has a name or a value, or is the headings" {
  expect catalog_of("Part,Load\nn/a,n/a\n").parts.map(part => part.name) == ["n/a"]
  expect refusal("Part,Load,Kind\na,1,x\n,n/a,{each("x", "POA")}\n")
    == "line 3: the part has no name"
  expect catalog_of(",n/a,?\na,1,2\n").attributes.map(it => it.heading) == ["n/a", "?"]
  expect refusal("Part,Load\n,n/a\n") == "the catalog has no parts"
}

test "a damaged catalog is refused with the reason" {
  expect refusal(each("", "Part;Load\na;1\n"))
    == "the first line needs two or more headings, separated by commas"
  expect refusal("Part,Load\n") == "the catalog has no parts"
  expect refusal("Part,Load,\na,1,\n") == "column 3 has no heading"
  expect refusal(each("Part,Load, Load\na,1,2\n", "Part,Load,Load\na,1,2\n", "Load,Load\na,1\n"))
    == "two columns have the heading \"Load\""
  expect refusal("Part,Load\na,1\n,2\n") == "line 3: the part has no name"
  expect refusal("Part,Load\na,1,2\n")
    == "a row has a different number of cells than the header, on line 2"
}

test "a stray quote or a short row can't make a part vanish" {
  damaged = each("a,\"1\nb,2\n", "a,1/2\"\nb,3/4\"\n", "a,1\nb\n", "a,1\rb,2\r")
  expect catalog_of("Part,Bore\n{damaged}") fails BadInput { .. }
}
