import ./helpers { catalog_of }

// A row has a load, a price and a bore, where 0 is a missing value.
type Sample = Int where 0 <= it <= 4
type Row = [Sample; 3]
type Rows = List<Row> where it.size > 0

fn verdicts(rows: [Row]) -> List<Verdict> {
  lines = rows.map(row => "p," + row.map(n => if n == 0 { "" } else { "{n}" }).join(","))
  stock = catalog_of("Part,Load,Price,Bore\n" + lines.join("\n"))
  needs = [requirement.parse(stock, "load>=2"), requirement.parse(stock, "bore!=3")]
  preferences = [
    preference.parse_direction(stock, "load", :higher),
    preference.parse_direction(stock, "price", :lower),
  ]
  judge(stock.parts, needs, preferences)
}

fn model(row: Row, rows: [Row]) -> Verdict {
  match (row[0] >= 2, row[2] is 1 | 2 | 4) {
    (false, false) => return :unsuitable
    (false, true) => return :near_miss(0)
    (true, false) => return :near_miss(1)
    (true, true) => {}
  }

  price = if row[1] == 0 { 99 } else { row[1] }
  for rival in rows {
    if rival[0] < 2 or rival[2] is 0 | 3 { continue }
    rival_price = if rival[1] == 0 { 99 } else { rival[1] }
    if rival[0] >= row[0] and rival_price <= price and (rival[0] > row[0] or rival_price < price) {
      return :beaten
    }
  }

  :finalist
}

test "the verdicts match a plain model" (rows: Rows) {
  expect verdicts(rows) == rows.map(row => model(row, rows))
}

test "if any part is suitable, there's a finalist" (rows: Rows) {
  all = verdicts(rows)
  if all.has(:beaten) { expect all.has(:finalist) }
}

test "twins are both finalists, and an unsuitable part beats nobody" {
  expect verdicts([[3, 2, 1], [3, 2, 1], [2, 2, 1], [4, 1, 3], [4, 1, 0], [0, 1, 0]])
    == [:finalist, :finalist, :beaten, :near_miss(1), :near_miss(1), :unsuitable]
}

test "with nothing asked, every part is a finalist" {
  expect judge(catalog_of("Part,Load\na,1\nb,\n").parts, [], []) == [:finalist, :finalist]
}
