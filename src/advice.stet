// Which near misses are worth giving way for.
import ./brief { Brief }
import ./catalog { Catalog, Part, value_of }
import ./near_misses
import ./preference { beats, dominates }
import ./requirement { meets, meets_eased }
import ./study { Study, is_near_miss }
import ./verdict { is_outdone }

// The rival would be suitable, were the requirement at this index eased just enough for the part.
spec fn is_let_in(rival: Part, asked: Brief, eased: Int, part: Part) -> Bool {
  every index, need in asked.needs {
    if index == eased { meets_eased(rival, need, part) } else { meets(rival, need) }
  }
}

// The part at this index would be a finalist, were the requirement at that one eased for it.
spec fn wins_if_eased(stock: Catalog, asked: Brief, index: Int, eased: Int) -> Bool {
  part = stock.parts.get(index) else return false
  is_let_in(part, asked, eased, part) and not any rival in stock.parts {
    is_let_in(rival, asked, eased, part) and dominates(asked.counts, rival, part)
  }
}

pub spec fn is_worth_a_look(stock: Catalog, asked: Brief, index: Int) -> Bool {
  any need in 0..asked.needs.size {
    is_near_miss(stock, asked, index, need) and wins_if_eased(stock, asked, index, need)
  }
}

fn would_win(facts: Study, index: Size, need: Size) -> Bool {
  proved require is_near_miss(facts.stock, facts.asked, index, need)
  claim result == wins_if_eased(facts.stock, facts.asked, index, need)

  part = facts.stock.parts[index]
  eased = facts.asked.needs[need].eased_for(part) else return false
  for other, rival in facts.stock.parts {
    is_in = match facts.verdicts[other] {
      :finalist | :beaten => true
      :near_miss(failed) => failed == need and eased.is_met_by(rival)
      :unsuitable => false
    }

    if is_in and beats(facts.asked.counts, rival, part) { return false }
  }

  true
}

// Returns the near misses that are worth a look, in the order of the near-miss lists.
pub fn worth_a_look(facts: Study) -> List<Size> {
  claim every part in result { is_worth_a_look(facts.stock, facts.asked, part) }
  claim every part in 0..facts.stock.parts.size {
    result.count_of(part) == Int(is_worth_a_look(facts.stock, facts.asked, part))
  }

  // Nobody is advised to give way on a firm requirement, for a value that's unknown, or for a part
  // that's worse than one they could have as it is.
  claim every index in result {
    spec part = facts.stock.parts[index]
    not is_outdone(part, facts.stock.parts, facts.asked.needs, facts.asked.counts)
      and every need in facts.asked.needs {
        value_of(part, need.column) is not :missing and if need.is_firm { meets(part, need) }
      }
  }

  near_misses.in_order(facts)
    .filter(part => facts.verdicts[part] is :near_miss(need) and would_win(facts, part, need))
}
