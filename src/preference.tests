import ./helpers { catalog_of }

// Says whether the first row beats the second, on high load, low price and a ranking of materials.
fn wins(part: Str, rival: Str) -> Bool {
  stock = catalog_of("Part,Load,Price,Material,Bore\na,{part}\nb,{rival}\n")
  preferences = [
    parse_direction(stock, "load", :higher),
    parse_direction(stock, "price", :lower),
    parse_ranking(stock, "material = ceramic > steel"),
  ]
  beats(preferences, stock.parts[0], stock.parts[1])
}

test "one better value is enough, if none is worse" {
  better = each("11,5,steel,1", "10,4,steel,1", "10,5,ceramic,1")
  expect wins(better, "10,5,steel,1") and not wins("10,5,steel,1", better)
}

test "neither side of a trade-off or a tie wins" {
  other = each("11,6,steel,1", "9,5,ceramic,1", "10,5,steel,1", "10,5,steel,99")
  expect not wins(other, "10,5,steel,1") and not wins("10,5,steel,1", other)
}

test "a missing value is the worst, and ties with another" {
  expect wins("10,999,steel,1", "10,,steel,1") and not wins("99,,steel,1", "10,999,steel,1")
  expect wins("11,,steel,1", "10,,steel,1") and not wins("10,,steel,1", "10,,steel,1")
}

test "words that aren't ranked tie below those that are" {
  expect wins("1,1,steel,1", "1,1,brass,1") and wins("1,1,brass,1", "1,1,,1")
  expect not wins("1,1,brass,1", "1,1,wood,1") and wins("2,1,brass,1", "1,1,wood,1")
}

fn refusal(ranking: Str) -> Text {
  _ = parse_ranking(catalog_of("Part,Load,Material\na,1,steel\n"), ranking) catch e {
    return e.message
  }

  "accepted"
}

expect refusal("material") == "expected COLUMN=BEST>NEXT>…"
expect refusal("load=2>1") == "Load holds numbers, so use --high or --low"
expect refusal("material=steel>") == "a value is missing"
expect refusal("material=steel>brass>steel") == "\"steel\" is ranked twice"

expect parse_direction(catalog_of("Part,Price\na,1\nb,POA\n"), "price", :lower) fails BadInput {
  message: "Price isn't a column of numbers, since b has \"POA\"",
}
