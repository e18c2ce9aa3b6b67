// The table for purchasing, as CSV: a row for each part, with its verdict and its values.
import ./advice { is_worth_a_look, wins_over }
import ./badges
import ./near_misses
import ./study { Study }

type Standing =
  | finalist(place: Size)
  | beaten(winner: Size)
  | worth_a_look(outdone: List<Size>)
  | near_miss
  | unsuitable

data Row { part: Size, standing: Standing }

fn Standing.label(self) -> Text {
  match self {
    :finalist(_) => "finalist"
    :beaten(_) => "beaten"
    :worth_a_look(_) => "worth a look"
    :near_miss => "near miss"
    :unsuitable => "unsuitable"
  }
}

// What a row says of its part is so, by the same verdicts and numbers as the chart has.
spec fn is_true(row: Row, facts: Study, finalists: [Size]) -> Bool {
  judged = facts.verdicts.get(row.part) else return false
  match row.standing {
    :finalist(place) => judged is :finalist and finalists.get(place) == some(row.part)
    :beaten(winner) => judged is :beaten
      and finalists.get(winner) is some(finalist)
      and wins_over(facts, finalist, row.part)
    :worth_a_look(outdone) => is_worth_a_look(facts.stock, facts.asked, row.part)
      and every place in outdone {
        finalists.get(place) is some(finalist) and wins_over(facts, row.part, finalist)
      }
    :near_miss =>
      judged is :near_miss(_) and not is_worth_a_look(facts.stock, facts.asked, row.part)
    :unsuitable => judged is :unsuitable
  }
}

spec fn count_for(rows: [Row], part: Int) -> Int { rows.count(row => row.part == part) }

fn finalist_rows(facts: Study) -> List<Row> {
  claim every part, judged in facts.verdicts { count_for(result, part) == Int(judged is :finalist) }
  claim every row in result { is_true(row, facts, facts.finalists()) }

  var found = List<Row>()
  for place, part in facts.finalists() { found.push(Row { part, standing: :finalist(place) }) }
  found
}

fn beaten_rows(facts: Study) -> List<Row> {
  claim every part, judged in facts.verdicts { count_for(result, part) == Int(judged is :beaten) }
  claim every row in result { is_true(row, facts, facts.finalists()) }

  advice.losses(facts).map(loss => Row { part: loss.part, standing: :beaten(loss.winner) })
}

// Those that are worth a look come first.
fn near_miss_rows(facts: Study) -> List<Row> {
  claim every part, judged in facts.verdicts {
    count_for(result, part) == Int(judged is :near_miss(_))
  }

  claim every row in result { is_true(row, facts, facts.finalists()) }

  prospects = advice.prospects(facts)
  first = prospects.map(prospect => Row {
    part: prospect.part,
    standing: :worth_a_look(prospect.outdone),
  })

  prove every part in 0..facts.stock.parts.size {
    count_for(first, part) == Int(is_worth_a_look(facts.stock, facts.asked, part))
  }

  advised = advice.parts_of(prospects)
  prove every part in 0..facts.stock.parts.size {
    advised.has(part) == is_worth_a_look(facts.stock, facts.asked, part)
  }

  others = near_misses.in_order(facts).filter(part => not advised.has(part))
  prove every part, judged in facts.verdicts {
    others.count_of(part) == Int(judged is :near_miss(_) and not advised.has(part))
  }

  rest = others.map(part => Row { part, standing: :near_miss })

  first + rest
}

fn unsuitable_rows(facts: Study) -> List<Row> {
  claim every part, judged in facts.verdicts {
    count_for(result, part) == Int(judged is :unsuitable)
  }

  claim every row in result { is_true(row, facts, facts.finalists()) }

  facts
    .parts_where(judged => judged is :unsuitable)
    .map(part => Row { part, standing: :unsuitable })
}

fn rows(facts: Study) -> List<Row> {
  // Every part has exactly one row, and what it says is true.
  claim every part in 0..facts.stock.parts.size { count_for(result, part) == 1 }
  claim every row in result { is_true(row, facts, facts.finalists()) }

  finalist_rows(facts) + beaten_rows(facts) + near_miss_rows(facts) + unsuitable_rows(facts)
}

const headings: List<Text> = ["Part", "Verdict", "Number", "Fails", "Beaten by", "Beats"]

fn fields(facts: Study, row: Row) -> List<Text> {
  part = facts.stock.parts[row.part]
  failed = facts.asked.needs.filter(need => not need.is_met_by(part))
  own: List<Text> = [
    part.name,
    row.standing.label(),
    if row.standing is :finalist(place) { badges.number(place) } else { "" },
    failed.map(need => need.describe(facts.stock)).join("; "),
    if row.standing is :beaten(winner) { badges.number(winner) } else { "" },
    if row.standing is :worth_a_look(outdone) { badges.numbers(outdone) } else { "" },
  ]
  own + part.cells.map(cell => if cell.value is :missing { "" } else { cell.text })
}

// The csv library would also quote a field that starts with a byte-order mark.
fn escape(field: Str) -> Text {
  if field.bytes.any(byte => byte is ',' | '"' | '\n' | '\r') {
    "\"{field.replace("\"", "\"\"")}\""
  } else {
    field
  }
}

fn line(texts: [Text]) -> Text { texts.map(text => escape(text)).join(",") + "\n" }

pub fn write(facts: Study) -> Text {
  line(headings + facts.stock.attributes.map(attribute => attribute.heading))
    + rows(facts).map(row => line(fields(facts, row))).join("")
}
