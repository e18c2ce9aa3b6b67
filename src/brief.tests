const punctuation: List<Text> = ["", "=", "!=", "<", "<=", ">", ">=", "..", "...", " ", "(", ")"]

fn any_punctuation() -> Text { punctuation[each(0..punctuation.size)] }

test "every option can name a column by its heading, whatever is in it" {
  // The first column's heading is the start of the others'.
  mark = any_punctuation()
  (life, grade) = ("L{mark}5y", "L (T{mark}20)")
  stock = catalog.parse("Part,L,{life},{grade}\na,1,2,x\n")
  gap = each("", " ")
  asked = parse(stock, Request {
    need: ["{life}{gap}>=2", "{life}{gap}<3", "{grade}{gap}=x", "{grade}{gap}!=y", "L{gap}<=4"],
    high: [life],
    rank: ["{grade}{gap}=x>y"],
  })

  expect asked.needs.map(need => (need.column, need.condition)) == [
    (1, :at_least(2.0)),
    (1, :below(3.0)),
    (2, :one_of([:word("x")])),
    (2, :none_of([:word("y")])),
    (0, :at_most(4.0)),
  ]
  expect asked.counts.map(count => (count.column, count.better))
    == [(1, :higher), (2, :ranked(["x", "y"]))]
}

test "a requirement can list a word of the catalog, whatever is in it but a bar" {
  word = "{each("", "-40", "a")}{any_punctuation()}{each("120", "b")}".trim()
  stock = catalog.parse("Part,Temp\na,{word}\nb,other\nc,third\n")
  (typed, passing) =
    each(("={word}", "a"), ("={word}|other", "a b"), ("=other|{word}", "a b"), ("!={word}", "b c"))
  need = parse(stock, Request { need: ["temp{typed}"] }).needs[0]
  expect stock.parts.filter(part => need.is_met_by(part)).map(part => part.name).join(" ")
    == passing
}

// Each list has ways to write, or to mention, the same thing.
const spellings: List<List<Text>> = [
  ["cast iron", "Cast Iron", "CAST IRON", "cast  iron", "cast\u{a0}iron", "cast iron\u{200b}"],
  ["émail", "e\u{301}mail", "Émail"],
  ["20", "20.0", "+20", "2e1", "020"],
  ["0", "-0", "0.00"],
  ["2RS", "２ＲＳ", "2rs"],
  ["2RS1"],
]

fn warnings_for(words: [Text], named: Str) -> List<Text> {
  stock = catalog.parse("Part,Kind\nz,other\n" + words.map(word => "p,{word}\n").join(""))
  request = each(
    Request { need: ["kind={named}"] },
    Request { need: ["kind!={named}"] },
    Request { rank: ["kind={named.replace("|", ">")}"] },
  )
  parse(stock, request).warnings(stock)
}

test "a word is warned of once if it's another spelling of one that was named, and else never" {
  group = spellings[each(0..spellings.size)]
  named = group[each(0..group.size)]
  all = spellings.flat_map(words => words)
  expect warnings_for(all + all, named) == group
    .filter(word => word != named)
    .map(word => "Kind has \"{word}\", which doesn't count as \"{named}\"")
}

test "naming every spelling leaves nothing to warn of" {
  group = spellings[each(0..spellings.size)]
  expect warnings_for(group, group.join("|")) == []
}

test "a cell that lists a named word among others is warned of" {
  expect warnings_for(["2RS", "ZZ", "ZZ | 2RS"], "2RS")
    == ["Kind has \"ZZ | 2RS\", which doesn't count as \"2RS\""]
}

test "every option can name a column by its exact name, whatever differs from it only in case" {
  names: List<Text> = each(["d", "D"], ["Da", "da", "DA"], ["Δ=1", "δ=1"], ["м", "М"])
  units = each([" (mm)", " (mm)", " (mm)"], ["(in)", "", " (mm)"])
  headings = List.filled_by(names.size, i => names[i] + units[i])
  stock = catalog.parse("Part,{headings.join(",")}\na{",".repeat(names.size)}\n")
  for column, name in names {
    asked = parse(stock, Request { must: ["{name}>=1"], need: ["{name} != x"] })
    expect asked.needs.map(need => need.column) == [column, column]
    for request in [
      Request { high: [name] },
      Request { low: [name] },
      Request { rank: ["{name}=x"] },
    ] {
      expect parse(stock, request).counts.map(count => count.column) == [column]
    }
  }
}
