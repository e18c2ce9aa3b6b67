// Sorts the parts into finalists, beaten parts, near misses and the rest.
part proofs/verdict

import ./catalog { Catalog, Part, are_alike, value_of }
import ./preference { Preference, beats, dominates, is_better_at }
import ./requirement { Requirement, meets }

pub type Verdict =
  | finalist               // meets every requirement, and no other part that does beats it
  | beaten                 // meets every requirement
  | near_miss(need: Size)  // fails only the requirement with this index, which isn't firm
  | unsuitable             // fails a firm one, or two or more

pub spec fn is_suitable(part: Part, needs: [Requirement]) -> Bool {
  every need in needs { meets(part, need) }
}

// The part fails the requirement at this index, which isn't firm, and no other.
pub spec fn fails_only(part: Part, needs: [Requirement], failed: Int) -> Bool {
  0 <= failed < needs.size
    and not needs[failed].is_firm
    and every index, need in needs { meets(part, need) == (index != failed) }
}

pub spec fn is_outdone(
  part: Part,
  parts: [Part],
  needs: [Requirement],
  preferences: [Preference],
) -> Bool {
  any rival in parts {
    is_suitable(rival, needs) and dominates(preferences, rival, part)
  }
}

// Returns the verdict on a part that fails a requirement, or none if it's suitable.
fn rejection(part: Part, needs: [Requirement]) -> Verdict? {
  claim (result is none) == is_suitable(part, needs)
  claim result is none | some(:near_miss(_)) | some(:unsuitable)
  claim if result is some(:near_miss(failed)) { fails_only(part, needs, failed) }
  claim every failed in 0..needs.size {
    if fails_only(part, needs, failed) { result is some(:near_miss(_)) }
  }

  first = try needs.find_where(need => not need.is_met_by(part))
  last = try needs.find_last_where(need => not need.is_met_by(part))
  if first == last and not needs[first].is_firm { :near_miss(first) } else { :unsuitable }
}

// Returns a verdict for each part.
pub fn judge(parts: [Part], needs: [Requirement], preferences: [Preference]) -> List<Verdict> {
  claim result.size == parts.size

  // The finalists are exactly the suitable parts that no suitable part beats.
  claim every i, part in parts {
    (result[i] is :finalist)
      == (is_suitable(part, needs) and not is_outdone(part, parts, needs, preferences))
  }

  claim every i, part in parts {
    (result[i] is :finalist | :beaten) == is_suitable(part, needs)
  }

  // The near misses are exactly the parts that fail one requirement, which isn't firm, and each
  // names that one.
  claim every i, part in parts {
    if result[i] is :near_miss(failed) { fails_only(part, needs, failed) }
  }

  claim every i, part in parts {
    every failed in 0..needs.size {
      if fails_only(part, needs, failed) { result[i] is :near_miss(_) }
    }
  }

  // Nobody is offered a part whose value is unknown where they have a requirement.
  claim every i, part in parts {
    if result[i] is :finalist | :beaten {
      every need in needs { value_of(part, need.column) is not :missing }
    }
  }

  // A part that fails a firm requirement is never offered, even as a near miss.
  claim every i, part in parts {
    every need in needs {
      if need.is_firm and not meets(part, need) { result[i] is :unsuitable }
    }
  }

  suitable = parts.filter(part => rejection(part, needs) is none)
  parts.map(part => {
    if rejection(part, needs) is some(rejected) { return rejected }
    if suitable.any(rival => beats(preferences, rival, part)) {
      Verdict.beaten
    } else {
      Verdict.finalist
    }
  })
}
