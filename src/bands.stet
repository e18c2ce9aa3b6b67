// Draws a band on an axis around the values that pass its requirements.
import markup
import ./layout { y_at }
import ./plot { Plot }
import ./study { Study }

// A stretch of an axis, between two heights.
data Band { low: Int, high: Int }

// How far a band reaches past its last value, so that a band of one value can be seen.
const band_padding = 8_000

// Returns a band around each run of values that pass. It stops halfway to a value that doesn't.
fn bands(passing: [Int], failing: [Int]) -> List<Band> {
  var found = List<Band>()
  limits = failing.sorted()
  for run in passing.sorted().chunks_by(height => limits.partition_point(limit => limit < height)) {
    (first, last) = (run[0], run[run.size - 1])
    var band = Band { low: first - band_padding, high: last + band_padding }
    next = limits.partition_point(limit => limit < first)
    if limits.get(next - 1) is some(below) { band.low = max(band.low, (below + first) / 2) }
    if limits.get(next) is some(above) { band.high = min(band.high, (last + above) / 2) }
    found.push(band)
  }

  found
}

pub fn draw(facts: Study, geometry: Plot, position: Size) -> List<Html> {
  needs = facts.asked.needs_for(geometry.axes[position].column)
  if needs.is_empty() { return [] }

  var passing = Set<Int>(), failing = Set<Int>()
  for part, height in geometry.heights(position) {
    passes = needs.all(need => need.is_met_by(facts.stock.parts[part]))
    _ = if passes { passing.add(height) } else { failing.add(height) }
  }

  x = geometry.xs[position]
  var drawn = List<Html>()
  for band in bands(passing.keys(), failing.keys()) {
    y = y_at(band.high)
    drawn.push("""
      <rect class="band" x="{x - 7}" y="{y}" width="14" height="{y_at(band.low) - y}" rx="3"/>

      """)
  }

  drawn
}

expect bands([], [0]) == []
expect bands([100_000, 0], []) == [Band { low: -8_000, high: 108_000 }]

expect bands([0, 50_000, 100_000], [52_000, 104_000])
  == [Band { low: -8_000, high: 51_000 }, Band { low: 92_000, high: 102_000 }]
