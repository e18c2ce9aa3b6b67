// The verdict on each part of a catalog, for one buyer.
import ./brief { Brief }
import ./catalog { Catalog }
import ./verdict { Verdict, fails_only, is_outdone, is_suitable }

// The part at this index meets every requirement, and no other part that does beats it.
pub spec fn is_finalist(stock: Catalog, asked: Brief, index: Int) -> Bool {
  part = stock.parts.get(index) else return false
  is_suitable(part, asked.needs)
    and not is_outdone(part, stock.parts, asked.needs, asked.preferences)
}

// The part at this index fails the requirement at that one, which isn't firm, and no other.
pub spec fn is_near_miss(stock: Catalog, asked: Brief, index: Int, need: Int) -> Bool {
  part = stock.parts.get(index) else return false
  fails_only(part, asked.needs, need)
}

// Only `new` can make one, so whatever shows a Study can rely on these claims.
pub type Study {
  pub readonly stock: Catalog,
  pub readonly asked: Brief,
  pub readonly verdicts: List<Verdict>,
}
  claim @verdicts.size == @stock.parts.size
  claim every part, judged in @verdicts {
    (judged is :finalist) == is_finalist(@stock, @asked, part)
  }
  claim every part, judged in @verdicts {
    (judged is :finalist | :beaten) == is_suitable(@stock.parts[part], @asked.needs)
  }
  claim every part, judged in @verdicts {
    if judged is :near_miss(need) { is_near_miss(@stock, @asked, part, need) }
  }
  claim every part, judged in @verdicts {
    every need in 0..@asked.needs.size {
      if is_near_miss(@stock, @asked, part, need) { judged is :near_miss(named) and named == need }
    }
  }

pub fn Study.new(take stock: Catalog, take asked: Brief) -> Study {
  claim identical(result.stock, old stock) and identical(result.asked, old asked)

  verdicts = verdict.judge(stock.parts, asked.needs, asked.preferences)
  Study { stock, asked, verdicts }
}

// Returns the indexes of the parts whose verdict passes a test, in the catalog's order.
pub fn Study.parts_where(self, matches: fn(Verdict) -> Bool) -> List<Size> {
  claim every part in result { part < @verdicts.size }
  claim every part, judged in @verdicts { result.count_of(part) == Int(matches(judged)) }

  var found = List<Size>()
  for part, judged in @verdicts {
    if matches(judged) { found.push(part) }
  }

  found
}

// Returns the finalists in the order that they're numbered: the best by the first preference
// leads.
pub fn Study.finalists(self) -> List<Size> {
  claim every part in result { is_finalist(@stock, @asked, part) }
  claim every part in 0..@stock.parts.size {
    result.count_of(part) == Int(is_finalist(@stock, @asked, part))
  }

  var found = @parts_where(judged => judged is :finalist)
  if @asked.preferences.first() is some(preference) {
    found.sort_with((a, b) => preference.favors(@stock.parts[a], @stock.parts[b]))
  }

  found
}

// Returns a near miss's value where it fails, such as "18.5 kN".
pub fn Study.failing_value(self, part: Size, need: Size) -> Text {
  column = @asked.needs[need].column
  cell = @stock.parts[part].cells[column]
  if cell.value is :missing { cell.label() } else { @stock.attributes[column].with_unit(cell.text) }
}
