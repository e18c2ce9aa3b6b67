import ./helpers { any_punctuation, catalog_of }

test "a requirement can list a word of the catalog, whatever is in it but a bar" {
  word = "{each("", "-40", "a")}{any_punctuation()}{each("120", "b")}".trim()
  stock = catalog_of("Part,Temp\na,{word}\nb,other\nc,third\n")
  (typed, passing) =
    each(("={word}", "a"), ("={word}|other", "a b"), ("=other|{word}", "a b"), ("!={word}", "b c"))
  need = parse(stock, Request { need: ["temp{typed}"] }).needs[0]
  expect stock.parts.filter(part => need.is_met_by(part)).map(part => part.name).join(" ")
    == passing
}
