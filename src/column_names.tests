import ./brief { Request }
import ./helpers { any_punctuation, catalog_of }

fn lookup(name: Str) -> Text {
  stock = catalog_of("Part,Load (kN),Load (lbf),Speed (rpm),d,D\na,1,2,3,4,5\n")
  column = find(stock.attributes, name) catch e { return e.message }
  stock.attributes[column].heading
}

expect lookup("speed") == "Speed (rpm)"
expect lookup("load (KN)") == "Load (kN)"
expect lookup("d") == "d" and lookup("D") == "D"
expect lookup("Load") == "\"Load\" could be Load (kN) or Load (lbf)"
expect lookup("load") == "\"load\" could be Load (kN) or Load (lbf)"

expect lookup("mass")
  == "no column is called \"mass\". The catalog has Load (kN), Load (lbf), Speed (rpm), d, D"

test "an exact heading comes before an exact name" {
  stock = catalog_of("Part,d (mm),d,D (mm)\na,1,2,3\n")
  expect find(stock.attributes, "d") == 1 and find(stock.attributes, "D") == 2
}

test "every option can name a column by its heading, whatever is in it" {
  // The first column's heading is the start of the others'.
  sign = any_punctuation()
  (life, grade) = ("L{sign}5y", "L (T{sign}20)")
  stock = catalog_of("Part,L,{life},{grade}\na,1,2,x\n")
  gap = each("", " ")
  asked = brief.parse(stock, Request {
    need: ["{life}{gap}>=2", "{life}{gap}<3", "{grade}{gap}=x", "{grade}{gap}!=y", "L{gap}<=4"],
    high: [life],
    rank: ["{grade}{gap}=x>y"],
  })

  expect asked.needs.map(need => (need.column, need.condition)) == [
    (1, :at_least(2.0)),
    (1, :below(3.0)),
    (2, :one_of([:word("x")])),
    (2, :none_of([:word("y")])),
    (0, :at_most(4.0)),
  ]
  expect asked.preferences.map(preference => (preference.column, preference.better))
    == [(1, :higher), (2, :ranked(["x", "y"]))]
}

test "every option can name a column by its exact name, whatever differs from it only in case" {
  names: List<Text> = each(["d", "D"], ["Da", "da", "DA"], ["Δ=1", "δ=1"], ["м", "М"])
  units = each([" (mm)", " (mm)", " (mm)"], ["(in)", "", " (mm)"])
  headings = List.filled_by(names.size, i => names[i] + units[i])
  stock = catalog_of("Part,{headings.join(",")}\na{",".repeat(names.size)}\n")
  for column, name in names {
    asked = brief.parse(stock, Request { must: ["{name}>=1"], need: ["{name} != x"] })
    expect asked.needs.map(need => need.column) == [column, column]
    for request in [
      Request { high: [name] },
      Request { low: [name] },
      Request { rank: ["{name}=x"] },
    ] {
      expect brief.parse(stock, request).preferences.map(preference => preference.column)
        == [column]
    }
  }
}
