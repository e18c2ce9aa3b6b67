// What it means for the heights on an axis to be true to a column of the catalog. Only claims use
// this module.
import ./arrangement { Heights }
import ./brief { Brief }
import ./catalog { Part, value_of }
import ./cells { Value }
import ./preference { Preference, is_better_at, ranks_above }
import ./scale { Scale, is_in_proportion, missing_height, top }

// Missing values are in the slot below the axis. The others are on it, and a flip mirrors them.
pub spec fn has_each_value(heights: Heights, values: [Value]) -> Bool {
  heights.upright.size == values.size
    and heights.flipped.size == values.size
    and every part, value in values {
      (upright, flipped) = (heights.upright[part], heights.flipped[part])
      if value is :missing {
        upright < 0 and upright == missing_height and flipped == missing_height
      } else {
        0 <= upright <= top and flipped == top - upright
      }
    }
}

// A larger number is never lower, and equal ones are level.
pub spec fn has_numbers_in_order(upright: [Int], values: [Value], fitted: Scale) -> Bool {
  upright.size == values.size and every a in 0..values.size {
    every b in 0..values.size {
      if values[a] is :number(x)
          and values[b] is :number(y)
          and fitted.reading(x) <= fitted.reading(y) {
        upright[a] <= upright[b]
      }
    }
  }
}

// The least number is at the foot, the greatest is at the top, and the rest are in proportion.
pub spec fn has_numbers_spread_out(upright: [Int], values: [Value], fitted: Scale) -> Bool {
  upright.size == values.size and every part, value in values {
    if value is :number(x) {
      fitted is :linear(span) | :logarithmic(span)
        and span.is_range_of(values)
        and is_in_proportion(
          upright[part],
          fitted.reading(x),
          fitted.reading(span.low),
          fitted.reading(span.high),
        )
    }
  }
}

// Words go up from worst to best, and in Unicode order where the ranking doesn't decide.
pub spec fn goes_below(ranking: [Text], word: Text, other: Text) -> Bool {
  ranks_above(ranking, other, word) or (not ranks_above(ranking, word, other) and word < other)
}

// An axis has too few heights to keep more than `top` words apart.
pub spec fn has_words_in_order(upright: [Int], values: [Value], ranking: [Text]) -> Bool {
  upright.size == values.size and every a in 0..values.size {
    every b in 0..values.size {
      if values[a] is :word(x) and values[b] is :word(y) {
        (if x == y { upright[a] == upright[b] })
          and if goes_below(ranking, x, y) and values.size <= top { upright[a] < upright[b] }
      }
    }
  }
}

pub spec fn ranking_for(asked: Brief, column: Int) -> [Text] {
  preference =
    asked.preferences.first_where(preference => preference.column == column) else return []
  if preference.better is :ranked(ranking) { ranking } else { [] }
}

pub spec fn shows(heights: Heights, values: [Value], fitted: Scale, ranking: [Text]) -> Bool {
  has_each_value(heights, values)
    and has_numbers_in_order(heights.upright, values, fitted)
    and has_numbers_spread_out(heights.upright, values, fitted)
    and has_words_in_order(heights.upright, values, ranking)
}

// The axis has room to keep its words apart, and its logarithms, if any, rise with its numbers.
pub spec fn can_keep_order(values: [Value], fitted: Scale) -> Bool {
  values.size <= top and every a in 0..values.size {
    every b in 0..values.size {
      if values[a] is :number(x) and values[b] is :number(y) and x < y {
        fitted.reading(x) <= fitted.reading(y)
      }
    }
  }
}

// Of two parts with known values, the better one is never further from this end of the axis.
pub spec fn is_better_end(
  is_top: Bool,
  heights: [Int],
  parts: [Part],
  preference: Preference,
) -> Bool {
  heights.size == parts.size and every a in 0..parts.size {
    every b in 0..parts.size {
      if is_better_at(preference, parts[a], parts[b])
          and value_of(parts[b], preference.column) is not :missing {
        if is_top { heights[a] >= heights[b] } else { heights[a] <= heights[b] }
      }
    }
  }
}
