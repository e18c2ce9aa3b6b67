// Compares the finished SVG with a plain model, for every kind of column, requirement and
// preference.
import ./brief
import ./catalog
import ./chart
import ./picture { between, texts }
import ./study { Study }
import ./survey { Need, Survey, name_of }

fn drawn(asked: Survey) -> Text {
  stock = catalog.parse(asked.csv())
  chart.draw("Parts", Study(stock, brief.parse(stock, asked.request())))
}

fn Survey.wording(self, need: Need) -> Text {
  column = @columns[need.column]
  "{column.name} {need.wording}{column.unit}"
}

fn Survey.failing_value(self, part: Int, need: Need) -> Text {
  (column, level) = (@columns[need.column], @rows[part][need.column])
  "{column.kind.cell(level)}{if level == 0 { "" } else { column.unit }}"
}

// Returns the class and the tooltip that a part's line should have.
fn Survey.line(self, part: Int) -> (Text, Text) {
  name = name_of(part)
  if @finalists().find(part) is some(place) { return ("finalist color{place % 10}", name) }
  match @failures(part) {
    [] => ("beaten", name)
    [need] => ("near-miss", "{name} fails {@wording(need)}, with {@failing_value(part, need)}")
    else => ("unsuitable", name)
  }
}

test "each part is one line, in the style that the rules call for" (seed: u64) {
  asked = Survey(seed)
  svg = drawn(asked)
  wanted = asked.parts().map(part => asked.line(part))
  shown = picture.lines(svg).map(line => (line.class, line.title))
  expect shown.sorted() == wanted.sorted()

  // Nothing is drawn over a finalist, and the key counts each kind.
  kinds = ["finalist", "beaten", "near-miss", "unsuitable"]
  expect shown
    .map(line => kinds.find_where(kind => line.0.starts_with(kind)) else -1)
    .reversed()
    .is_sorted()
  expect texts(svg, "key")[..4].map(key => copy key.cut(' ').0)
    == kinds.map(kind => "{wanted.count(line => line.0.starts_with(kind))}")
}

test "the table has the finalists and no others, numbered from the best" (seed: u64) {
  asked = Survey(seed)
  best = asked.finalists()
  table_rows = between(drawn(asked), ">Finalists</text>", ">Near misses</text>")[0]
  expect texts(table_rows, "name") == best.map(name_of)
  expect texts(table_rows, "number") == List.filled_by(best.size, place => "{place + 1}")
  expect texts(table_rows, "cell") == best.flat_map(part => {
    List.filled_by(asked.columns.size, i => asked.columns[i].kind.cell(asked.rows[part][i]))
  })

  expect texts(table_rows, "remark").has("No part meets every requirement.")
    == asked.parts().all(part => not asked.failures(part).is_empty())
}

// A heading in the list of near misses, with the name and the value of each part under it.
data Misses { heading: Text, parts: List<(Text, Text)> }

fn near_misses_in(svg: Str) -> List<Misses> {
  between(svg, `<text class="failed"`, `<text class="failed"`).map(group => {
    (names, values) = (texts(group, "miss"), texts(group, "shortfall"))
    Misses {
      heading: texts(`<text class="failed"` + group, "failed")[0],
      parts: List.filled_by(names.size, i => (names[i], values[i])).sorted(),
    }
  })
}

test "each near miss is listed once, under the requirement that it fails" (seed: u64) {
  asked = Survey(seed)
  wanted = asked.needs.map(need => Misses {
    heading: "Fails {asked.wording(need)}",
    parts: asked.parts()
      .filter(part => asked.failures(part) == [need])
      .map(part => (name_of(part), asked.failing_value(part, need)))
      .sorted(),
  })

  expect near_misses_in(drawn(asked)) == wanted.filter(group => not group.parts.is_empty())
}

test "the surveys ask about every kind of thing, and have every kind of answer" {
  all = List.filled_by(200, seed => Survey(u64(seed)))
  for sign in ["≥ ", "> ", "≤ ", "< ", " to ", " or ", " and not "] {
    expect all.count(asked => asked.parts().any(part => {
      asked.failures(part) is [need] and need.wording.contains(sign)
    })) >= 10
  }

  contested = all.filter(asked => asked.parts().any(part => asked.line(part).0 == "beaten"))
  expect contested.count(asked => asked.wishes.any(wish => wish.way is :high)) >= 20
  expect contested.count(asked => asked.wishes.any(wish => wish.way is :low)) >= 20
  expect contested.count(asked => asked.wishes.any(wish => wish.way is :rank(_))) >= 20
}
