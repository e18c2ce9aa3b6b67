expect crossings_between([], []) == 0
expect crossings_between([1, 2, 3], [10, 20, 30]) == 0
expect crossings_between([1, 2, 3], [30, 20, 10]) == 3
expect crossings_between([1, 2, 3], [20, 10, 30]) == 1

test "lines that meet on an axis don't cross" {
  expect crossings_between([1, 1, 1], [3, 1, 2]) == 0
  expect crossings_between([3, 1, 2], [1, 1, 1]) == 0
}

test "a proposal is taken only if it's better" {
  rising = Heights { upright: [1, 2], flipped: [2, 1] }
  falling = Heights { upright: [2, 1], flipped: [1, 2] }
  swapped = [Axis { column: 1 }, Axis { column: 0 }]
  flipped = [Axis { column: 0 }, Axis { column: 1, flipped: true }]
  expect choose([rising, falling], all_free(2), flipped) == flipped
  expect choose([rising, falling], all_free(2), swapped) == original(2)
  expect choose([rising, rising], all_free(2), flipped) == original(2)
}

test "pinned axes keep their order in a tie, and are refused if they cross more than the original" {
  rising = Heights { upright: [1, 2], flipped: [2, 1] }
  falling = Heights { upright: [2, 1], flipped: [1, 2] }
  unmoved = [Axis { column: 0 }, Axis { column: 1, flipped: true }]
  both = [Axis { column: 0, flipped: true }, Axis { column: 1, flipped: true }]
  expect choose([rising, falling], [:free, :flipped], unmoved.reversed()) == unmoved
  expect choose([rising, rising], [:free, :flipped], both) == both
  expect choose([rising, rising], [:upright, :flipped], unmoved) is none
}

expect not obeys([Axis { column: 0 }], [:flipped])
expect not obeys([Axis { column: 0, flipped: true }], [:upright])
expect not has_each_column_once([Axis { column: 0 }], 2)
expect not has_each_column_once([Axis { column: 0 }, Axis { column: 0, flipped: true }], 2)
