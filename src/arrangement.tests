expect crossings_between([], []) == 0
expect crossings_between([1, 2, 3], [10, 20, 30]) == 0
expect crossings_between([1, 2, 3], [30, 20, 10]) == 3
expect crossings_between([1, 2, 3], [20, 10, 30]) == 1

test "lines that meet on an axis don't cross" {
  expect crossings_between([1, 1, 1], [3, 1, 2]) == 0
  expect crossings_between([3, 1, 2], [1, 1, 1]) == 0
}
