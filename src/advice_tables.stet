// The tables that --advise adds: the near misses that are worth a look, and the beaten parts.
import ./advice { Loss, Prospect }
import ./layout { Section }
import ./study { Study }
import ./tables { Column }

fn prospect_row(facts: Study, prospect: Prospect) -> List<Text> {
  part = facts.stock.parts[prospect.part]
  :near_miss(need) = facts.verdicts[prospect.part] else panic("a prospect is a near miss")
  failed = facts.asked.needs[need].describe(facts.stock)
  outdone = if prospect.outdone.is_empty() { "none" } else { advice.numbers(prospect.outdone) }
  [part.name] + part.cells.map(cell => cell.label()) + [failed, outdone]
}

fn draw_prospects(facts: Study, prospects: [Prospect]) -> Section {
  var section = Section.titled("Worth a look")
  section.add_remark(
    "Each would be a finalist, were the requirement that it fails eased just enough to let it in. The numbers are the finalists that it beats outright."
  )
  section.height += 6
  headings =
    ["Part"] + facts.stock.attributes.map(attribute => attribute.heading) + ["Fails", "Beats"]
  columns =
    tables.part_columns(facts.stock, "part") + [Column { kind: :list }, Column { kind: :list }]
  rows = [headings] + prospects.map(prospect => prospect_row(facts, prospect))
  tables.add(edit section, columns, rows, (_, _) => "")
  section
}

fn draw_losses(facts: Study, losses: [Loss]) -> Section {
  var section = Section.titled("Beaten")
  section.add_remark(
    "Each meets every requirement, but the finalist with this number beats it outright."
  )
  section.height += 6
  var rows: List<List<Text>> = [["Part", "Beaten by"]]
  for loss in losses {
    rows.push([facts.stock.parts[loss.part].name, advice.numbers([loss.winner])])
  }

  columns = [Column { class: "part", kind: :words }, Column { kind: :numbers }]
  tables.add(edit section, columns, rows, (_, _) => "")
  section
}

// A table that would be empty is left out.
pub fn draw(facts: Study, prospects: [Prospect]) -> List<Section> {
  var sections = List<Section>()
  if not prospects.is_empty() { sections.push(draw_prospects(facts, prospects)) }
  losses = advice.losses(facts)
  if not losses.is_empty() { sections.push(draw_losses(facts, losses)) }
  sections
}
