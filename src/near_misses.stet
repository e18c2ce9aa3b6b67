// Lists the near misses under the one requirement that each of them fails.
import markup
import ./cells { Value }
import ./crosses
import ./layout { Pixels, Section, margin }
import ./requirement { Condition }
import ./study { Study, is_near_miss }
import ./text_room

// How far a failing value is from passing. Words are all equally far, and a missing value is
// further.
fn shortfall(condition: Condition, value: Value) -> F64 {
  match (condition, value) {
    (_, :missing) => F64.infinity()
    (_, :word(_)) | (:none_of(_), _) => 0.0
    (:at_least(limit) | :above(limit) | :at_most(limit) | :below(limit), :number(x)) =>
      (x - limit).abs()
    (:between(low, high), :number(x)) => max(low - x, x - high)
    (:one_of(allowed), :number(x)) => {
      var least = F64.infinity()
      for choice in allowed {
        if choice is :number(wanted) { least = min(least, (x - wanted).abs()) }
      }

      least
    }
  }
}

// Returns the parts that fail only this requirement, closest first.
fn failing_only(facts: Study, need: Size) -> List<Size> {
  claim every part in result { is_near_miss(facts.stock, facts.asked, part, need) }
  claim every part in 0..facts.stock.parts.size {
    result.count_of(part) == Int(is_near_miss(facts.stock, facts.asked, part, need))
  }

  failed = facts.asked.needs[need]
  parts = facts.stock.parts
  facts
    .parts_where(judged => judged == :near_miss(need))
    .sorted_by(part => shortfall(failed.condition, parts[part].cells[failed.column].value))
}

// Returns all the near misses, in the order that they're listed.
pub fn in_order(facts: Study) -> List<Size> {
  claim every part in result { part < facts.stock.parts.size }
  claim every part, judged in facts.verdicts {
    result.count_of(part) == Int(judged is :near_miss(_))
  }

  var found = List<Size>()
  for need in 0..facts.asked.needs.size {
    invariant every part, judged in facts.verdicts {
      found.count_of(part) == Int(judged is :near_miss(failed) and failed < need)
    }

    found.append(failing_only(facts, need))
  }

  found
}

data Entry { name: Text, value: Text }

fn entries(facts: Study, need: Size) -> List<Entry> {
  claim result.map(entry => entry.name)
    == failing_only(facts, need).map(part => facts.stock.parts[part].name)

  failing_only(facts, need).map(part => Entry {
    name: facts.stock.parts[part].name,
    value: facts.failing_value(part, need),
  })
}

fn add_heading(edit section: Section, text: Str) {
  section.height += 6
  y = section.height + 10
  row: Html = """
    {crosses.draw_at(margin + 4, Pixels(y))}<text class="failed" x="{margin + 14}" y="{y + 4}">{text}</text>

    """
  section.add_row(row, right: margin + 14 + text_room.for_body(text))
}

// Fills rows from left to right, with as many entries in each as fit across the page.
fn add_grid(edit section: Section, group: [Entry], name_width: Int, value_width: Int) {
  pitch = name_width + value_width + 24
  for row in group.chunks(max(1, (layout.min_width - 2 * margin) / pitch)) {
    y = section.height + 14
    var drawn = List<Html>()
    for index, entry in row {
      x = margin + 14 + index * pitch
      drawn.push("""
        <text class="miss" x="{x}" y="{y}">{entry.name}</text><text class="shortfall" x="{x + name_width + 4}" y="{y}">{entry.value}</text>

        """)
    }

    section.add_row("{drawn}", right: margin + row.size * pitch - 10)
  }
}

pub fn draw(facts: Study) -> Section {
  groups = List.filled_by(facts.asked.needs.size, need => entries(facts, need))
  all = groups.flat_map(group => group)
  name_width = all.map(entry => text_room.for_body(entry.name)).max() else return Section {}
  value_width = all.map(entry => text_room.for_body(entry.value)).max() else return Section {}
  var section = Section.titled("Near misses")
  section.add_remark("Each fails just one requirement. The closest come first.")
  for need, group in groups {
    if group.is_empty() { continue }
    add_heading(edit section, "Fails {facts.asked.needs[need].describe(facts.stock)}")
    add_grid(edit section, group, name_width, value_width)
  }

  section
}
