import ./helpers { catalog_of }

test "a heading is split into a name and a unit" {
  attributes = catalog_of("Part, Load (kN) ,Material,(x)\n6204,1,steel,2\n").attributes
  expect attributes.map(it => (it.name, it.unit)) == [("Load", "kN"), ("Material", ""), ("(x)", "")]
}

expect parse_heading("Conductivity (W/(m K))").name == "Conductivity"

test "a heading gives back the name and the unit that it was made of" {
  name = each("k", "Load rating", "Load (static)", "a) Größe", "f(x) max")
  unit = each("kN", "°C", "W/(m K)", "(N m)/rad", "(a)/(b)", "J/(kg (K))")
  heading = "{name}{each(" ", "")}({unit})"
  expect parse_heading(heading) == Attribute { heading, name, unit }
}

test "a heading with no name before a whole pair of parentheses has no unit" {
  heading = each("(x)", "((x))", "(a (b))", "a)", "a (b))", "a (b")
  expect parse_heading(heading) == Attribute { heading, name: heading, unit: "" }
}

test "the cell that's blamed for a column of words is never a named mark" {
  expect catalog_of("Part,Price\na,1\nb,POA\nc,ask\n", ["poa"]).refuse_words(0) fails BadInput {
    message: "Price isn't a column of numbers, since c has \"ask\"",
  }
}
