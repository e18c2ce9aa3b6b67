// Proves that a scale keeps its numbers in order, despite rounding.
part of scale

proof fn rounding_keeps_order(a: F64, b: F64) {
  require not (a > b)
  claim if nearest_height(a) is some(lower) and nearest_height(b) is some(higher) {
    lower <= higher
  }

  if nearest_height(a) is not none and nearest_height(b) is not none {
    prove -1.0 <= a <= b <= F64(top + 1)
    prove a.round() <= b.round()
  }
}

proof fn number_heights_rise(a: F64, b: F64, low: F64, high: F64) {
  require a <= b
  claim if number_height(a, low, high) is some(lower)
      and number_height(b, low, high) is some(higher) {
    lower <= higher
  }

  if low <= high {
    rounding_keeps_order(fraction(a, low, high) * F64(top), fraction(b, low, high) * F64(top))
  }
}

// A larger number is never lower on an upright axis, and equal ones are level.
pub proof fn numbers_rise(scale: Scale, a: Value, b: Value) {
  claim if a is :number(x) and b is :number(y) and scale.reading(x) <= scale.reading(y) {
    if scale.place(a) is some(lower) and scale.place(b) is some(higher) { lower <= higher }
  }

  if a is :number(x) and b is :number(y) and scale.reading(x) <= scale.reading(y) {
    if scale is :linear(span) | :logarithmic(span) {
      (low, high) = (scale.reading(span.low), scale.reading(span.high))
      number_heights_rise(scale.reading(x), scale.reading(y), low, high)
    }
  }
}
