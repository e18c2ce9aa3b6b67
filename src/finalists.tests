type Height = Int where scale.missing_height <= it <= scale.top

expect spread([0, 100_000]) == [0, 100_000]
expect spread([100_000, 100_000, 100_000]) == [80_000, 100_000, 120_000]

test "labels never overlap or leave the chart" (heights: List<Height>) {
  wanted = heights.first_items(max_labels).map(height => Int(height)).sorted()
  placed = spread(each(wanted, List.filled(max_labels, wanted.first() else 0)))
  for i, height in placed {
    expect scale.missing_height <= height <= scale.top
    if i > 0 { expect height - placed[i - 1] >= label_gap }
  }
}
