// Proves that a buyer who only looks at the finalists misses nothing. That would be false if parts
// could beat each other in a circle.
part of verdict

spec fn is_as_good(preferences: [Preference], part: Part, rival: Part) -> Bool {
  every preference in preferences { not is_better_at(preference, rival, part) }
}

spec fn are_all_alike(parts: [Part]) -> Bool {
  every part in parts {
    every other in parts { are_alike(part, other) }
  }
}

proof fn beating_carries_over(preferences: [Preference], a: Part, b: Part, c: Part) {
  require are_all_alike([a, b, c])
  require is_as_good(preferences, a, b), is_as_good(preferences, b, c)
  claim is_as_good(preferences, a, c)
  claim if dominates(preferences, a, b) { dominates(preferences, a, c) }
}

// Goes through the first `seen` parts, and moves to each suitable one that beats the best so far.
spec fn best_from(
  start: Int,
  seen: Int,
  parts: [Part],
  needs: [Requirement],
  preferences: [Preference],
) -> Int {
  claim if 0 <= start < parts.size { 0 <= result < parts.size }

  if not (0 < seen <= parts.size and 0 <= start < parts.size) { return start }
  best = best_from(start, seen - 1, parts, needs, preferences)
  rival = parts[seen - 1]
  if is_suitable(rival, needs) and dominates(preferences, rival, parts[best]) {
    seen - 1
  } else {
    best
  }
}

proof fn best_is_unbeaten(
  start: Int,
  seen: Int,
  parts: [Part],
  needs: [Requirement],
  preferences: [Preference],
) {
  require 0 <= start < parts.size, 0 <= seen <= parts.size
  require are_all_alike(parts), is_suitable(parts[start], needs)

  spec best = parts[best_from(start, seen, parts, needs, preferences)]
  claim is_suitable(best, needs) and is_as_good(preferences, best, parts[start])
  claim every i in 0..seen {
    not (is_suitable(parts[i], needs) and dominates(preferences, parts[i], best))
  }

  if seen == 0 { return }
  best_is_unbeaten(start, seen - 1, parts, needs, preferences)
  (before, rival) = (parts[best_from(start, seen - 1, parts, needs, preferences)], parts[seen - 1])
  if is_suitable(rival, needs) and dominates(preferences, rival, before) {
    beating_carries_over(preferences, rival, before, parts[start])
    prove every i in 0..seen {
      if dominates(preferences, parts[i], rival) { dominates(preferences, parts[i], before) }
    } by {
      beating_carries_over(preferences, parts[i], rival, before)
    }
  }
}

// For each suitable part, some finalist is at least as good by every preference.
pub proof fn no_good_buy_is_missed(
  stock: Catalog,
  needs: [Requirement],
  preferences: [Preference],
  index: Size,
) {
  require index < stock.parts.size, is_suitable(stock.parts[index], needs)
  claim any best in stock.parts {
    is_suitable(best, needs)
      and not is_outdone(best, stock.parts, needs, preferences)
      and is_as_good(preferences, best, stock.parts[index])
  }

  best_is_unbeaten(index, stock.parts.size, stock.parts, needs, preferences)
}

// If any suitable part beats this one, then a finalist does.
pub proof fn some_finalist_beats(
  stock: Catalog,
  needs: [Requirement],
  preferences: [Preference],
  index: Size,
) {
  require index < stock.parts.size, is_suitable(stock.parts[index], needs)
  require is_outdone(stock.parts[index], stock.parts, needs, preferences)
  claim any best in stock.parts {
    is_suitable(best, needs)
      and not is_outdone(best, stock.parts, needs, preferences)
      and dominates(preferences, best, stock.parts[index])
  }

  best_is_unbeaten(index, stock.parts.size, stock.parts, needs, preferences)
  (part, best) = (
    stock.parts[index],
    stock.parts[best_from(index, stock.parts.size, stock.parts, needs, preferences)],
  )
  prove every rival in stock.parts {
    if is_as_good(preferences, part, best) and dominates(preferences, rival, part) {
      dominates(preferences, rival, best)
    }
  } by {
    beating_carries_over(preferences, rival, part, best)
  }
}
