fn refusal(text: Str) -> Text {
  _ = parse(text) catch e { return e.message }
  "accepted"
}

test "a heading is split into a name and a unit" {
  attributes = parse("Part, Load (kN) ,Material,(x)\n6204,1,steel,2\n").attributes
  expect attributes.map(it => (it.name, it.unit)) == [("Load", "kN"), ("Material", ""), ("(x)", "")]
}

expect parse_heading("Conductivity (W/(m K))").name == "Conductivity"

test "a heading gives back the name and the unit that it was made of" {
  name = each("k", "Load rating", "Load (static)", "a) Größe", "f(x) max")
  unit = each("kN", "°C", "W/(m K)", "(N m)/rad", "(a)/(b)", "J/(kg (K))")
  heading = "{name}{each(" ", "")}({unit})"
  expect parse_heading(heading) == Attribute { heading, name, unit }
}

test "a heading with no name before a whole pair of parentheses has no unit" {
  heading = each("(x)", "((x))", "(a (b))", "a)", "a (b))", "a (b")
  expect parse_heading(heading) == Attribute { heading, name: heading, unit: "" }
}

test "the cell that's blamed for a column of words is never a named mark" {
  expect parse("Part,Price\na,1\nb,POA\nc,ask\n", ["poa"]).refuse_words(0) fails BadInput {
    message: "Price isn't a column of numbers, since c has \"ask\"",
  }
}

test "a spreadsheet's byte-order mark, quotes and empty rows are understood" {
  stock = parse("\u{feff}Part,Load\r\n\"6204, sealed\",3\r\n,\r\n\r\n")
  expect stock.parts.map(part => part.name) == ["6204, sealed"]
}

expect refusal("Part,Load\na,1\n \nb,2\n") == "accepted"

test "an empty row changes nothing, wherever it is and however many cells it has" {
  rows: List<Text> = ["Part,Load,Kind", "a,1,x", "b,,y"]
  var padded = copy rows
  padded.insert(each(0..=3), each("", " ", "\t", "\u{a0}", "\"\"", ",", ", ,", ",,,,"))
  expect parse(padded.join(each("\n", "\r\n"))) == parse(rows.join("\n"))
}

test "below the headings, a row with no name and only marks is skipped like an empty one" {
  rows: List<Text> = ["Part,Load,Kind", "a,1,x", "b,,y"]
  var padded = copy rows
  padded.insert(each(1..=3), each(",NULL,n/a", " , poa ,", ",0,-", ",?", ",,TBD,POA,"))
  expect parse(padded.join("\n"), ["POA", "0"]) == parse(rows.join("\n"))
}

test "a row of marks isn't skipped if it has a name or a value, or is the headings" {
  expect parse("Part,Load\nn/a,n/a\n").parts.map(part => part.name) == ["n/a"]
  expect refusal("Part,Load,Kind\na,1,x\n,n/a,{each("x", "POA")}\n")
    == "line 3: the part has no name"
  expect parse(",n/a,?\na,1,2\n").attributes.map(it => it.heading) == ["n/a", "?"]
  expect refusal("Part,Load\n,n/a\n") == "the catalog has no parts"
}

test "a damaged catalog is refused with the reason" {
  expect refusal(each("", "Part;Load\na;1\n"))
    == "the first line needs two or more headings, separated by commas"
  expect refusal("Part,Load\n") == "the catalog has no parts"
  expect refusal("Part,Load,\na,1,\n") == "column 3 has no heading"
  expect refusal(each("Part,Load, Load\na,1,2\n", "Part,Load,Load\na,1,2\n", "Load,Load\na,1\n"))
    == "two columns have the heading \"Load\""
  expect refusal("Part,Load\na,1\n,2\n") == "line 3: the part has no name"
  expect refusal("Part,Load\na,1,2\n")
    == "a row has a different number of cells than the header, on line 2"
}

test "a stray quote or a short row can't make a part vanish" {
  damaged = each("a,\"1\nb,2\n", "a,1/2\"\nb,3/4\"\n", "a,1\nb\n", "a,1\rb,2\r")
  expect parse("Part,Bore\n{damaged}") fails BadInput { .. }
}
