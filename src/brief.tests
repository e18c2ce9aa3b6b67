const punctuation: List<Text> = ["", "=", "!=", "<", "<=", ">", ">=", "..", "...", " ", "(", ")"]

fn any_punctuation() -> Text { punctuation[each(0..punctuation.size)] }

test "every option can name a column by its heading, whatever is in it" {
  // The first column's heading is the start of the others'.
  mark = any_punctuation()
  (life, grade) = ("L{mark}5y", "L (T{mark}20)")
  stock = catalog.parse("Part,L,{life},{grade}\na,1,2,x\n")
  gap = each("", " ")
  asked = parse(stock, Request {
    need: ["{life}{gap}>=2", "{life}{gap}<3", "{grade}{gap}=x", "{grade}{gap}!=y", "L{gap}<=4"],
    high: [life],
    rank: ["{grade}{gap}=x>y"],
  })

  expect asked.needs.map(need => (need.column, need.condition)) == [
    (1, :at_least(2.0)),
    (1, :below(3.0)),
    (2, :one_of([:word("x")])),
    (2, :none_of([:word("y")])),
    (0, :at_most(4.0)),
  ]
  expect asked.counts.map(count => (count.column, count.better))
    == [(1, :higher), (2, :ranked(["x", "y"]))]
}

test "a requirement can list a word of the catalog, whatever is in it but a bar" {
  word = "{each("", "-40", "a")}{any_punctuation()}{each("120", "b")}".trim()
  stock = catalog.parse("Part,Temp\na,{word}\nb,other\nc,third\n")
  (typed, passing) =
    each(("={word}", "a"), ("={word}|other", "a b"), ("=other|{word}", "a b"), ("!={word}", "b c"))
  need = parse(stock, Request { need: ["temp{typed}"] }).needs[0]
  expect stock.parts.filter(part => need.is_met_by(part)).map(part => part.name).join(" ")
    == passing
}
