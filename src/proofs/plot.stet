// Proves that values which are placed on a scale that suits them are true to the catalog.
part of plot

spec fn suits(fitted: Scale, values: [Value], ranking: [Text]) -> Bool {
  match fitted {
    :linear(span) | :logarithmic(span) => span.is_range_of(values)
    :words(words) => words.size <= values.size and every i in 0..words.size {
      every j in 0..words.size {
        if faithful.goes_below(ranking, words[i], words[j]) { i < j }
      }
    }
  }
}

// Each known value is where the scale puts it.
spec fn is_placed(upright: [Int], values: [Value], fitted: Scale) -> Bool {
  upright.size == values.size and every part, value in values {
    value is :missing or fitted.place(value) == some(upright[part])
  }
}

proof fn placing_is_faithful(upright: [Int], values: [Value], fitted: Scale, ranking: [Text]) {
  require suits(fitted, values, ranking), is_placed(upright, values, fitted)
  claim faithful.has_numbers_in_order(upright, values, fitted)
  claim faithful.has_numbers_spread_out(upright, values, fitted)
  claim faithful.has_words_in_order(upright, values, ranking)

  prove every a in 0..values.size {
    every b in 0..values.size {
      if values[a] is :number(x)
          and values[b] is :number(y)
          and fitted.reading(x) <= fitted.reading(y) {
        upright[a] <= upright[b]
      }
    }
  } by {
    scale.numbers_rise(fitted, values[a], values[b])
  }
}
