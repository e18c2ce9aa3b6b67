// Where each value goes on its axis, and which values are labeled.
part proofs/scale

import ./cells { Number, Value, parse_number }

// A height counts thousandths of a pixel, up from the foot of an axis.
pub const top = 460_000

// Missing values meet in a slot below the axis, whichever way the axis points.
pub const missing_height = -46_000

pub data Span { low: Number, high: Number } where low <= high
pub type Scale = linear(Span) | logarithmic(Span) | words(List<Text>)

// On a linear axis, values that differ by this factor would bunch up at the low end.
const logarithmic_ratio = 30.0
const max_round_ticks = 7

// The span runs from the least of the numbers to the greatest.
pub spec fn Span.is_range_of(self, values: [Value]) -> Bool {
  (any value in values { value is :number(x) and x == @low })
    and (any value in values { value is :number(x) and x == @high })
    and every value in values {
      if value is :number(x) { @low <= x <= @high }
    }
}

// Returns the scale that holds a column's values. Words go up the axis in sorted order.
pub fn fit(values: [Value]) -> Scale {
  claim if result is :linear(span) | :logarithmic(span) { span.is_range_of(values) }
  claim if result is :words(listed) {
    listed.size <= values.size and every i in 0..listed.size {
      every j in 0..i { listed[j] < listed[i] }
    }
  }

  var numbers = List<Number>(), words = Set<Text>()
  for at, value in values {
    invariant every x in numbers {
      any seen in values { seen is :number(y) and y == x }
    }

    invariant every seen in values[..at] {
      if seen is :number(y) {
        any x in numbers { x == y }
      }
    }

    match value {
      :number(number) => numbers.push(number)
      :word(word) => _ = words.add(word)
      :missing => {}
    }
  }

  numbers.sort_by(number => number)
  (some(low), some(high)) =
    (numbers.first(), numbers.last()) else return :words(words.keys().sorted())
  span = Span { low, high }
  if low > 0.0 and high / low >= logarithmic_ratio { :logarithmic(span) } else { :linear(span) }
}

// Returns how far `x` is along the way from `low` to `high`, or the middle if they're the same.
fn fraction(x: F64, low: F64, high: F64) -> F64 {
  if low == high { return 0.5 }
  if (high - low).is_finite() { return (x - low) / (high - low) }
  (x / 2.0 - low / 2.0) / (high / 2.0 - low / 2.0)
}

fn nearest_height(exact: F64) -> Int? { exact.round().to_int(0, top) }

// The height is as far up the axis as `x` is from `low` to `high`, to the nearest whole number.
// This says nothing of a span that's empty, or too wide for a float.
pub spec fn is_in_proportion(height: Int, x: F64, low: F64, high: F64) -> Bool {
  opaque
  if not (low < high and (high - low).is_finite()) { return true }
  0 <= height <= top and (F64(height) - (x - low) / (high - low) * F64(top)).abs() <= 0.501
}

fn number_height(x: F64, low: F64, high: F64) -> Int? {
  claim if result is some(height) { is_in_proportion(height, x, low, high) }

  if low <= high { nearest_height(fraction(x, low, high) * F64(top)) } else { none }
}

// Each word is in the middle of an equal share of the axis.
fn word_height(position: Size, count: Size) -> Int? {
  if position < count { top.mul_div(2 * position + 1, 2 * count, :half_up) } else { none }
}

// Returns a known value's height on an upright axis, or none if the scale has no place for it.
pub fn Scale.place(self, value: Value) -> Int? {
  claim if result is some(height) { 0 <= height <= top }
  claim if result is some(height) and value is :number(x) {
    self is :linear(span) | :logarithmic(span)
      and is_in_proportion(height, @reading(x), @reading(span.low), @reading(span.high))
  }

  match (self, value) {
    (:linear(span), :number(x)) => number_height(x, span.low, span.high)
    (:logarithmic(span), :number(x)) => number_height(x.ln(), span.low.ln(), span.high.ln())
    (:words(words), :word(word)) => word_height(try words.find(word), words.size)
    else => none
  }
}

// What a numeric scale spaces evenly: a number, or else its logarithm.
pub spec fn Scale.reading(self, x: F64) -> F64 {
  if self is :logarithmic(_) { x.ln() } else { x }
}

// Returns the height of a value from the column that this scale was fitted to.
pub fn Scale.height(self, value: Value, flipped: Bool) -> Int {
  if value is :missing { return missing_height }
  height = @place(value) else panic("a scale has a place for each of its column's values")
  if flipped { top - height } else { height }
}

// Going through text gives the float that prints as 0.3, where 3 * 0.1 doesn't.
fn scientific(digits: Int, exponent: Int) -> Number? { parse_number("{digits}e{exponent}") }

fn power_of_ten_below(x: F64) -> Int? { x.log10().floor().to_int() }

// Returns the multiples of a round step, or none if the span is too narrow or too wide for one.
fn linear_ticks(span: Span) -> List<Number>? {
  width = span.high - span.low
  exponent = (try power_of_ten_below(width)) - 1
  for digits in [2, 5, 10, 20] {
    step = try scientific(digits, exponent)
    if width / step >= F64(max_round_ticks) { continue }
    first = try (span.low / step).ceil().to_int()
    ticks = List.filled_by(max_round_ticks, i => scientific((first + i) * digits, exponent))
    return ticks.filter_map(tick => tick)
  }

  none
}

fn logarithmic_ticks(span: Span) -> List<Number>? {
  first = try power_of_ten_below(span.low)
  last = try power_of_ten_below(span.high)
  leading_digits: List<Int> = if last - first <= 3 { [1, 2, 5] } else { [1] }
  var ticks = List<Number>()
  for exponent in first..=last {
    ticks.extend(leading_digits.filter_map(digit => scientific(digit, exponent)))
  }

  ticks
}

fn with_ends(span: Span, round: List<Number>?) -> List<Value> {
  var ticks: List<Value> = [:number(span.low)]
  if span.high > span.low { ticks.push(:number(span.high)) }
  for tick in round else [] {
    if span.low < tick < span.high { ticks.push(:number(tick)) }
  }

  ticks
}

// Returns the values to label, most useful first, since there may not be room for them all.
pub fn Scale.ticks(self) -> List<Value> {
  match self {
    :linear(span) => with_ends(span, linear_ticks(span))
    :logarithmic(span) => with_ends(span, logarithmic_ticks(span))
    :words(words) => words.map(word => Value.word(word))
  }
}
