// The tables that --advise adds: the near misses that are worth a look, and the beaten parts.
import ./advice { Loss, Prospect }
import ./badges
import ./layout { Section }
import ./study { Study }
import ./tables { Column }

fn prospect_row(facts: Study, prospect: Prospect) -> List<Text> {
  :near_miss(need) = facts.verdicts[prospect.part] else panic("a prospect is a near miss")
  failed = facts.asked.needs[need].describe(facts.stock)
  outdone = if prospect.outdone.is_empty() { "none" } else { badges.numbers(prospect.outdone) }
  tables.part_cells(facts.stock.parts[prospect.part]) + [failed, outdone]
}

fn draw_prospects(facts: Study, prospects: [Prospect]) -> Section {
  var section = Section.titled("Worth a look")
  section.add_remark(
    "Each would be a finalist, were the requirement that it fails eased just enough to let it in. The numbers are the finalists that it beats outright."
  )
  section.height += 6
  columns = tables.part_columns(facts.stock, "part")
    + [Column { heading: "Fails", kind: :list }, Column { heading: "Beats", kind: :list }]
  tables.add(edit section, columns, prospects.map(prospect => prospect_row(facts, prospect)))
  section
}

fn loss_row(facts: Study, loss: Loss) -> List<Text> {
  [facts.stock.parts[loss.part].name, badges.number(loss.winner)]
}

fn draw_losses(facts: Study, losses: [Loss]) -> Section {
  var section = Section.titled("Beaten")
  section.add_remark(
    "Each meets every requirement, but the finalist with this number beats it outright."
  )
  section.height += 6
  columns = [tables.name_column("part"), Column { heading: "Beaten by", kind: :numbers }]
  tables.add(edit section, columns, losses.map(loss => loss_row(facts, loss)))
  section
}

// A table that would be empty is left out.
pub fn draw(facts: Study, prospects: [Prospect]) -> List<Section> {
  var sections = List<Section>()
  if not prospects.is_empty() { sections.push(draw_prospects(facts, prospects)) }
  losses = advice.losses(facts)
  if not losses.is_empty() { sections.push(draw_losses(facts, losses)) }
  sections
}
