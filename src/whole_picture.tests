// Compares the finished SVG with a plain model, for every kind of column, requirement and
// preference.
import ./helpers { chart_of, study_of }
import ./picture { between, texts }
import ./survey { Need, Survey, any_survey, name_of }

// Tries the chart both with --better-up and without it.
fn drawn_either_way(survey: Survey) -> Text {
  chart_of(study_of(survey), better_up: each(false, true))
}

fn Survey.failing_value(self, part: Int, need: Need) -> Text {
  (column, level) = (@columns[need.column], @rows[part][need.column])
  "{column.kind.cell(level)}{if level == 0 { "" } else { column.unit }}"
}

// Returns the class and the tooltip that a part's line should have.
fn Survey.line(self, part: Int) -> (Text, Text) {
  name = name_of(part)
  if @finalists().find(part) is some(place) { return ("finalist color{place % 10}", name) }
  match @failures(part) {
    [] => ("beaten", name)
    [need] if not need.is_firm =>
      ("near-miss", "{name} fails {@wording(need)}, with {@failing_value(part, need)}")
    else => ("unsuitable", name)
  }
}

test "each part is one line, in the style that the rules call for" (seed: u64) {
  survey = any_survey(seed)
  svg = drawn_either_way(survey)
  wanted = survey.parts().map(part => survey.line(part))
  shown = picture.lines(svg).map(line => (line.class, line.title))
  expect shown.sorted() == wanted.sorted()

  // Nothing is drawn over a finalist, and the key counts each kind.
  kinds = ["finalist", "beaten", "near-miss", "unsuitable"]
  expect shown
    .map(line => kinds.find_where(kind => line.0.starts_with(kind)) else -1)
    .reversed()
    .is_sorted()
  expect texts(svg, "key")[..4].map(key => copy key.cut(' ').0)
    == kinds.map(kind => "{wanted.count(line => line.0.starts_with(kind))}")
}

test "advice makes the lines that are worth a look stand out, and the key counts them" (seed: u64) {
  survey = any_survey(seed)
  (plain, svg) = (chart_of(study_of(survey)), chart_of(study_of(survey), advises: true))
  advised = survey.worth_a_look()
  wanted = survey.parts().map(part => {
    (class, title) = survey.line(part)
    (if advised.has(part) { "near-miss worth-a-look" } else { class }, title)
  })

  lines = picture.lines(svg)
  expect lines.map(line => (line.class, line.title)).sorted() == wanted.sorted()

  // Only the finalists are drawn over them, and no line moves.
  expect lines
    .map(line => (line.class.starts_with("finalist"), line.class.ends_with("look")))
    .is_sorted()
  for part in survey.parts() {
    expect line_of(lines, part).ys == line_of(picture.lines(plain), part).ys
  }

  var keys = texts(plain, "key")
  keys.insert(3, "{advised.size} worth a look")
  expect texts(svg, "key") == keys
  expect svg.contains(`<line class="near-miss worth-a-look sample"`)
  expect not plain.contains("worth")
}

test "the table has the finalists and no others, numbered from the best" (seed: u64) {
  survey = any_survey(seed)
  best = survey.finalists()
  table_rows = between(drawn_either_way(survey), ">Finalists</text>", ">Near misses</text>")[0]
  expect texts(table_rows, "name") == best.map(name_of)
  expect texts(table_rows, "number") == List.filled_by(best.size, place => "{place + 1}")
  expect texts(table_rows, "cell") == best.flat_map(part => {
    List.filled_by(survey.columns.size, i => survey.columns[i].kind.cell(survey.rows[part][i]))
  })

  expect texts(table_rows, "remark").has("No part meets every requirement.")
    == survey.parts().all(part => not survey.failures(part).is_empty())
}

test "the list of requirements says which are firm, and the key allows for them" (seed: u64) {
  survey = any_survey(seed)
  svg = chart_of(study_of(survey))
  wanted = survey.firm_first()
    .map(need => survey.wording(need) + if need.is_firm { " (firm)" } else { "" })
  expect texts(svg, "remark").filter(remark => remark.starts_with("Required"))
    == if wanted.is_empty() { [] } else { ["Required: {wanted.join(" · ")}"] }
  expect texts(svg, "key")[3].cut(' ').1
    == if survey.needs.any(need => need.is_firm) { "unsuitable" } else { "failing two or more" }
}

// A heading in the list of near misses, with the name and the value of each part under it.
data Misses { heading: Text, parts: List<(Text, Text)> }

fn near_misses_in(svg: Str) -> List<Misses> {
  between(svg, `<text class="failed"`, `<text class="failed"`).map(group => {
    (names, values) = (texts(group, "miss"), texts(group, "shortfall"))
    Misses {
      heading: texts(`<text class="failed"` + group, "failed")[0],
      parts: List.filled_by(names.size, i => (names[i], values[i])).sorted(),
    }
  })
}

test "each near miss is listed once, under the requirement that it fails" (seed: u64) {
  survey = any_survey(seed)
  wanted = survey.needs.map(need => Misses {
    heading: "Fails {survey.wording(need)}",
    parts: survey.parts()
      .filter(part => survey.near_miss(part) == need)
      .map(part => (name_of(part), survey.failing_value(part, need)))
      .sorted(),
  })

  expect near_misses_in(drawn_either_way(survey))
    == wanted.filter(group => not group.parts.is_empty())
}

test "the near misses of a limit are listed closest first, and those with no value last" (
  seed: u64,
) {
  survey = any_survey(seed)
  listed = texts(chart_of(study_of(survey)), "miss")
  for need in survey.needs {
    if need.limits.is_empty() { continue }
    kind = survey.columns[need.column].kind
    gaps = listed
      .filter_map(name => survey.parts().find_where(part => name_of(part) == name))
      .filter(part => survey.near_miss(part) == need)
      .map(part => survey.rows[part][need.column])
      .map(level => if level == 0 {
        1e9
      } else {
        need.limits.map(limit => (kind.number(level) - kind.number(limit)).abs()).min()
          else panic("there's a limit")
      })

    expect gaps.is_sorted()
  }
}

fn Survey.column_of(self, axis: picture.Axis) -> Int {
  @columns.find_where(column => column.heading() == axis.heading) else panic("an axis is a column")
}

fn line_of(lines: [picture.Line], part: Int) -> picture.Line {
  lines.first_where(line => line.title.cut(' ').0 == name_of(part)) else panic("a part has a line")
}

fn is_near(y: F64, wanted: F64) -> Bool { (y - wanted).abs() <= 0.00051 }

test "each column is one axis, and each line meets it at the part's value" (seed: u64) {
  survey = any_survey(seed)
  svg = drawn_either_way(survey)
  (axes, lines) = (picture.axes(svg), picture.lines(svg))
  expect axes.map(axis => axis.heading).sorted() == survey.columns.map(it => it.heading()).sorted()
  expect axes.map(axis => axis.x).is_sorted()
    and lines.all(line => line.xs == axes.map(axis => axis.x))
  for position, axis in axes {
    (column, flipped) = (survey.column_of(axis), axis.notes.contains("flipped"))
    expect axis.notes.contains("log") == survey.is_logarithmic(column)
    for part, row in survey.rows {
      expect is_near(line_of(lines, part).ys[position], survey.y(column, row[column], flipped))
    }
  }
}

test "the ticks and the better end agree with the lines" (seed: u64) {
  survey = any_survey(seed)
  for axis in picture.axes(drawn_either_way(survey)) {
    (column, flipped) = (survey.column_of(axis), axis.notes.contains("flipped"))
    kind = survey.columns[column].kind
    for (label, y) in axis.ticks {
      level = [1, 2, 3, 4, 5].first_where(level => kind.word(level) == label) else continue
      expect is_near(y, survey.y(column, level, flipped))
    }

    match survey.way(column) {
      none => expect axis.better == []
      some(way) =>
        expect axis.better == [if (way is :low) == flipped { "▲ better" } else { "▼ better" }]
    }
  }
}

test "an axis has its own requirements, and a slot if a value is missing" (seed: u64) {
  survey = any_survey(seed)
  for axis in picture.axes(chart_of(study_of(survey))) {
    column = survey.column_of(axis)
    needs =
      survey.firm_first().filter(need => need.column == column).map(need => need.wording).join(", ")
    if needs.char_count() <= 24 {
      expect axis.needs == needs
    } else {
      expect axis.needs.strip_suffix("…") is some(start) and needs.starts_with(start)
    }

    expect axis.has_slot == survey.rows.any(row => row[column] == 0)
  }
}

test "a band covers the values that pass, and a cross is where a near miss fails" (seed: u64) {
  survey = any_survey(seed)
  svg = drawn_either_way(survey)
  lines = picture.lines(svg)
  for position, axis in picture.axes(svg) {
    column = survey.column_of(axis)
    needs = survey.needs.filter(need => need.column == column)
    var crosses = List<F64>()
    for part, row in survey.rows {
      y = line_of(lines, part).ys[position]
      passes = not needs.is_empty() and needs.all(need => need.passing.has(row[column]))
      expect axis.bands.any(((top, bottom)) => top <= y <= bottom) == passes
      if survey.near_miss(part) is some(need) and need.column == column { crosses.push(y) }
    }

    expect axis.crosses.size == crosses.size
    for i, y in axis.crosses.sorted() { expect is_near(y, crosses.sorted()[i]) }
  }
}

test "each finalist's label leads to its own line, with its number and color" (seed: u64) {
  survey = any_survey(seed)
  svg = drawn_either_way(survey)
  labels = picture.labels(svg)
  expect labels.size == survey.finalists().size
  for place, part in survey.finalists() {
    line = line_of(picture.lines(svg), part)
    expect labels.has(picture.Label {
      name: name_of(part),
      number: "{place + 1}",
      color: line.class.trim_prefix("finalist "),
      y: line.ys[line.ys.size - 1],
    })
  }
}

test "the lines cross no more than in the catalog's order, which stays if they tie" (seed: u64) {
  survey = any_survey(seed)
  svg = chart_of(study_of(survey))
  (shown, unchanged) = (picture.crossings(svg), survey.crossings_in_column_order())
  expect shown <= unchanged
  expect texts(svg, "footer")
    == ["Crossings: {shown} as drawn, and {unchanged} in the catalog's order."]
  if shown == unchanged {
    expect picture.axes(svg).map(axis => (axis.heading, axis.notes.contains("flipped")))
      == survey.columns.map(column => (column.heading(), false))
  }
}

test "no known value is nearer to a better label than one that's better" (seed: u64) {
  survey = any_survey(seed)
  svg = drawn_either_way(survey)
  lines = picture.lines(svg)
  for position, axis in picture.axes(svg) {
    column = survey.column_of(axis)
    way = survey.way(column) else continue
    known = survey.parts().filter(part => survey.rows[part][column] != 0)
    label_y = axis.better_ys[0]
    for part in known {
      for rival in known {
        if way.merit(survey.rows[part][column]) <= way.merit(survey.rows[rival][column]) {
          continue
        }

        (y, rival_y) = (line_of(lines, part).ys[position], line_of(lines, rival).ys[position])
        expect if label_y < 420.0 { y < rival_y } else { y > rival_y }
      }
    }
  }
}

test "--better-up gets the best axes with better on top, unless the catalog's order is less tangled" (
  seed: u64,
) {
  survey = Survey(seed)
  svg = chart_of(study_of(survey), better_up: true)
  (shown, unchanged) = (picture.crossings(svg), survey.crossings_in_column_order())
  expect shown <= unchanged
  expect texts(svg, "footer")
    == ["Crossings: {shown} as drawn, and {unchanged} in the catalog's order."]

  (fewest, wanted) = survey.best_with_better_up()
  if fewest > unchanged {
    expect svg == chart_of(study_of(survey))
  } else {
    expect picture.axes(svg).map(axis => (survey.column_of(axis), axis.notes.contains("flipped")))
      == wanted
    expect texts(svg, "better halo") == List.filled(survey.wishes.size, "▲ better")
  }
}

test "the surveys ask about every kind of thing, and have every kind of answer" {
  all = List.filled_by(200, seed => Survey(u64(seed)))
  for sign in ["≥ ", "> ", "≤ ", "< ", " to ", " or ", " and not "] {
    expect all.count(survey => survey.parts().any(part => {
      survey.near_miss(part) is some(need) and need.wording.contains(sign)
    })) >= 10
  }

  with_firm = List.filled_by(200, seed => Survey(u64(seed), has_firm: true))
  expect with_firm.count(
    survey => survey.parts().any(part => survey.failures(part) is [need] and need.is_firm)
  ) >= 20

  contested = all.filter(survey => survey.parts().any(part => survey.line(part).0 == "beaten"))
  expect contested.count(survey => survey.wishes.any(wish => wish.way is :high)) >= 20
  expect contested.count(survey => survey.wishes.any(wish => wish.way is :low)) >= 20
  expect contested.count(survey => survey.wishes.any(wish => wish.way is :rank(_))) >= 20
  expect all.count(survey => survey.is_logarithmic(0)) >= 20

  // --better-up sometimes has to give way, and sometimes only just holds.
  spare = all.map(survey => survey.crossings_in_column_order() - survey.best_with_better_up().0)
  expect [-1, 0, 1].all(sign => spare.count(count => count.sign() == sign) >= 10)
}
