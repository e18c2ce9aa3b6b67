// Where each value goes on its axis, and which values are labeled.
import ./catalog { Number, Value, parse_number }

// A height counts thousandths of a pixel, up from the foot of an axis.
pub const top = 460_000

// Missing values meet in a slot below the axis, whichever way the axis points.
pub const missing_height = -46_000

pub data Span { low: Number, high: Number } where low <= high
pub type Scale = linear(Span) | logarithmic(Span) | words(List<Text>)

// On a linear axis, values that differ by this factor would bunch up at the low end.
const logarithmic_ratio = 30.0
const max_round_ticks = 7

// Returns the scale that holds a column's values. Words go up the axis in sorted order.
pub fn fit(values: [Value]) -> Scale {
  var numbers = List<Number>(), words = Set<Text>()
  for value in values {
    match value {
      :number(number) => numbers.push(number)
      :word(word) => _ = words.add(word)
      :missing => {}
    }
  }

  numbers.sort_by(number => number)
  (some(low), some(high)) =
    (numbers.first(), numbers.last()) else return :words(words.keys().sorted())
  span = Span { low, high }
  if low > 0.0 and high / low >= logarithmic_ratio { :logarithmic(span) } else { :linear(span) }
}

// Returns how far `x` is along the way from `low` to `high`, or the middle if they're the same.
fn fraction(x: F64, low: F64, high: F64) -> F64 {
  if low == high { return 0.5 }
  if (high - low).is_finite() { return (x - low) / (high - low) }
  (x / 2.0 - low / 2.0) / (high / 2.0 - low / 2.0)
}

// Returns the height of a value from the column that this scale was fitted to.
pub fn Scale.height(self, value: Value, flipped: Bool) -> Int {
  along = match (self, value) {
    (_, :missing) => return missing_height
    (:linear(span), :number(x)) => fraction(x, span.low, span.high)
    (:logarithmic(span), :number(x)) => fraction(x.ln(), span.low.ln(), span.high.ln())
    (:words(words), :word(word)) => {
      position = words.find(word) else panic("a scale has all of its column's words")
      (F64(position) + 0.5) / F64(words.size)
    }
    else => panic("a column has numbers or words, and not both")
  }

  height = (along * F64(top)).round().to_int(0, top) else panic("a scale spans its column's values")
  if flipped { top - height } else { height }
}

// Going through text gives the float that prints as 0.3, where 3 * 0.1 doesn't.
fn scientific(digits: Int, exponent: Int) -> Number? { parse_number("{digits}e{exponent}") }

fn power_of_ten_below(x: F64) -> Int? { x.log10().floor().to_int() }

// Returns the multiples of a round step, or none if the span is too narrow or too wide for one.
fn linear_ticks(span: Span) -> List<Number>? {
  width = span.high - span.low
  exponent = (try power_of_ten_below(width)) - 1
  for digits in [2, 5, 10, 20] {
    step = try scientific(digits, exponent)
    if width / step >= F64(max_round_ticks) { continue }
    first = try (span.low / step).ceil().to_int()
    ticks = List.filled_by(max_round_ticks, i => scientific((first + i) * digits, exponent))
    return ticks.filter_map(tick => tick)
  }

  none
}

fn logarithmic_ticks(span: Span) -> List<Number>? {
  first = try power_of_ten_below(span.low)
  last = try power_of_ten_below(span.high)
  leading_digits: List<Int> = if last - first <= 3 { [1, 2, 5] } else { [1] }
  var ticks = List<Number>()
  for exponent in first..=last {
    ticks.extend(leading_digits.filter_map(digit => scientific(digit, exponent)))
  }

  ticks
}

fn with_ends(span: Span, round: List<Number>?) -> List<Value> {
  var ticks: List<Value> = [:number(span.low)]
  if span.high > span.low { ticks.push(:number(span.high)) }
  for tick in round else [] {
    if span.low < tick < span.high { ticks.push(:number(tick)) }
  }

  ticks
}

// Returns the values to label, most useful first, since there may not be room for them all.
pub fn Scale.ticks(self) -> List<Value> {
  match self {
    :linear(span) => with_ends(span, linear_ticks(span))
    :logarithmic(span) => with_ends(span, logarithmic_ticks(span))
    :words(words) => words.map(word => Value.word(word))
  }
}
