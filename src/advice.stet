// Which near misses are worth giving way for, and how parts compare with the finalists.
import ./brief { Brief }
import ./catalog { Catalog, Part, value_of }
import ./near_misses
import ./preference { beats, dominates }
import ./requirement { meets, meets_eased }
import ./study { Study, is_near_miss }
import ./verdict { is_outdone }

// The rival would be suitable, were the requirement at this index eased just enough for the part.
spec fn is_let_in(rival: Part, asked: Brief, eased: Int, part: Part) -> Bool {
  every index, need in asked.needs {
    if index == eased { meets_eased(rival, need, part) } else { meets(rival, need) }
  }
}

// The part at this index would be a finalist, were the requirement at that one eased for it.
spec fn wins_if_eased(stock: Catalog, asked: Brief, index: Int, eased: Int) -> Bool {
  part = stock.parts.get(index) else return false
  is_let_in(part, asked, eased, part) and not any rival in stock.parts {
    is_let_in(rival, asked, eased, part) and dominates(asked.preferences, rival, part)
  }
}

pub spec fn is_worth_a_look(stock: Catalog, asked: Brief, index: Int) -> Bool {
  any need in 0..asked.needs.size {
    is_near_miss(stock, asked, index, need) and wins_if_eased(stock, asked, index, need)
  }
}

fn would_win(facts: Study, index: Size, need: Size) -> Bool {
  proved require is_near_miss(facts.stock, facts.asked, index, need)
  claim result == wins_if_eased(facts.stock, facts.asked, index, need)

  part = facts.stock.parts[index]
  eased = facts.asked.needs[need].eased_for(part) else return false
  for other, rival in facts.stock.parts {
    is_in = match facts.verdicts[other] {
      :finalist | :beaten => true
      :near_miss(failed) => failed == need and eased.is_met_by(rival)
      :unsuitable => false
    }

    if is_in and beats(facts.asked.preferences, rival, part) { return false }
  }

  true
}

// Returns the near misses that are worth a look, in the order of the near-miss lists.
fn worth_a_look(facts: Study) -> List<Size> {
  claim every part in result { is_worth_a_look(facts.stock, facts.asked, part) }
  claim every part in 0..facts.stock.parts.size {
    result.count_of(part) == Int(is_worth_a_look(facts.stock, facts.asked, part))
  }

  // Nobody is advised to give way on a firm requirement, for a value that's unknown, or for a part
  // that's worse than one they could have as it is.
  claim every index in result {
    spec part = facts.stock.parts[index]
    not is_outdone(part, facts.stock.parts, facts.asked.needs, facts.asked.preferences)
      and every need in facts.asked.needs {
        value_of(part, need.column) is not :missing and if need.is_firm { meets(part, need) }
      }
  }

  near_misses.in_order(facts)
    .filter(part => facts.verdicts[part] is :near_miss(need) and would_win(facts, part, need))
}

// A part that's worth a look. `outdone` has the places of the finalists that it beats, rising. A
// place counts from 0, so it's one less than the finalist's number.
pub data Prospect { part: Size, outdone: List<Size> }

// A beaten part, with the place of the first finalist that beats it.
pub data Loss { part: Size, winner: Size }

// The part at one index beats the part at the other.
pub spec fn wins_over(facts: Study, index: Int, other: Int) -> Bool {
  part = facts.stock.parts.get(index) else return false
  rival = facts.stock.parts.get(other) else return false
  dominates(facts.asked.preferences, part, rival)
}

fn places_beaten_by(facts: Study, finalists: [Size], part: Size) -> List<Size> {
  claim every place in result { place < finalists.size }
  claim every place, finalist in finalists { result.has(place) == wins_over(facts, part, finalist) }

  parts = facts.stock.parts
  var places = List<Size>()
  for place, finalist in finalists {
    if beats(facts.asked.preferences, parts[part], parts[finalist]) { places.push(place) }
  }

  places
}

pub fn prospects(facts: Study) -> List<Prospect> {
  claim every prospect in result { is_worth_a_look(facts.stock, facts.asked, prospect.part) }
  claim every part in 0..facts.stock.parts.size {
    result.count(prospect => prospect.part == part)
      == Int(is_worth_a_look(facts.stock, facts.asked, part))
  }

  // Each is said to beat just the finalists that it does.
  claim every prospect in result {
    (every place in prospect.outdone { place < facts.finalists().size })
      and every place, finalist in facts.finalists() {
        prospect.outdone.has(place) == wins_over(facts, prospect.part, finalist)
      }
  }

  finalists = facts.finalists()
  worth_a_look(facts)
    .map(part => Prospect { part, outdone: places_beaten_by(facts, finalists, part) })
}

pub fn parts_of(all: [Prospect]) -> Set<Size> {
  claim every part: Size {
    result.has(part) == (all.count(prospect => prospect.part == part) > 0)
  }

  Set.of(all.map(prospect => prospect.part))
}

// So `losses` always has a finalist to name.
pub proof fn a_finalist_beats_each_beaten_part(facts: Study, part: Size) {
  require facts.verdicts.get(part) is some(:beaten)
  claim any other, judged in facts.verdicts {
    judged is :finalist and wins_over(facts, other, part)
  }

  verdict.some_finalist_beats(facts.stock, facts.asked.needs, facts.asked.preferences, part)
}

// Returns the beaten parts in the catalog's order.
pub fn losses(facts: Study) -> List<Loss> {
  claim every loss in result { loss.part < facts.stock.parts.size }
  claim every part, judged in facts.verdicts {
    result.count(loss => loss.part == part) == Int(judged is :beaten)
  }

  // The finalist that's named beats the part, and none before it does.
  claim every loss in result {
    loss.winner < facts.finalists().size
      and wins_over(facts, facts.finalists()[loss.winner], loss.part)
      and every place in 0..loss.winner {
        not wins_over(facts, facts.finalists()[place], loss.part)
      }
  }

  (parts, finalists) = (facts.stock.parts, facts.finalists())
  facts.parts_where(judged => judged is :beaten).map(part => {
    winner = finalists.find_where(
      finalist => beats(facts.asked.preferences, parts[finalist], parts[part])
    ) else panic("some finalist beats each beaten part")
    Loss { part, winner }
  })
}
