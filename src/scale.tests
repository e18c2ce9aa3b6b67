fn numbers(xs: [Number]) -> List<Value> { xs.map(x => Value.number(x)) }

fn heights(values: [Value], flipped: Bool = false) -> List<Int> {
  scale = fit(values)
  values.map(value => scale.height(value, flipped))
}

expect heights(numbers([10.0, 30.0, 15.0])) == [0, top, top / 4]
expect heights(numbers([10.0, 30.0, 15.0]), flipped: true) == [top, 0, top * 3 / 4]
expect heights(numbers([1.0, 10.0, 100.0])) == [0, top / 2, top]
expect heights(numbers([0.0, 10.0, 100.0])) == [0, top / 10, top]
expect heights(numbers([7.0, 7.0])) == [top / 2, top / 2]
expect heights([:word("steel"), :word("brass")]) == [top * 3 / 4, top / 4]
expect heights([:missing], flipped: each(false, true)) == [missing_height]

expect fit(numbers([0.12, 0.55])).ticks() == numbers([0.12, 0.55, 0.2, 0.3, 0.4, 0.5])
expect fit(numbers([3.0, 120.0])).ticks() == numbers([3.0, 120.0, 5.0, 10.0, 20.0, 50.0, 100.0])
expect fit(numbers([7.0])).ticks() == numbers([7.0])

fn check_scale(xs: [Number]) {
  scale = fit(numbers(xs))
  for a in xs {
    for b in xs {
      if a <= b {
        expect scale.height(:number(a), false) <= scale.height(:number(b), false)
      }
    }
  }

  for tick in scale.ticks() { expect 0 <= scale.height(tick, false) <= top }
}

test "a larger number is never drawn lower, and ticks stay on the axis" (xs: List<Number>) {
  check_scale(xs)
}

test "the largest, smallest and closest numbers fit on an axis" {
  extremes: List<Number> = [
    -1.7e308, -5e-324, 0.0, 5e-324, 1e-323, 1.0, 1.0000000000000002, 1.7e308,
  ]
  check_scale([extremes[each(0..8)], extremes[each(0..8)]])
}

// The proof that a logarithmic axis is in order rests on this, and `ln` doesn't promise it.
test "the logarithm never falls from one number to the next" (x: Number) {
  start = each(x.abs(), 0.5, 0.7071067811865, 0.9999999999999, 1.414213562373, 2.718281828459)
  if not (0.0 < start < 1e308) { return }
  for step in u64(0)..1000 {
    expect F64.from_bits(start.bits() + step).ln() <= F64.from_bits(start.bits() + step + 1).ln()
  }
}
