// Checks that the picture's labels still do their job when the catalog's names are long.
import random
import ./arial
import ./brief { Request }
import ./helpers { drawn }
import ./picture { texts }

// Returns up to six different names, which tend to share their starts and their ends.
fn similar_names(seed: u64) -> List<Text> {
  var rng = random.new(seed), names = List<Text>()
  pieces = ["operating temperature", "stainless steel", "深溝玉軸受", "min", "max", "304"]
  for _ in 0..6 {
    var name = List<Text>()
    for _ in 0..rng.between(1, 3) { name.push(pieces[rng.below(pieces.size)]) }
    names.push_unique(name.join(" "))
  }

  names
}

// A label is the whole name, or its start and its end with an ellipsis between them.
fn could_be(label: Str, name: Str) -> Bool {
  (start, some(end)) = label.cut_text("…") else return label == name
  name.starts_with(start) and name.ends_with(end)
}

fn check_labels(labels: [Text], names: [Text]) {
  expect labels.size == names.size and Set.of(labels).size == names.size
  for i, name in names { expect could_be(labels[i], name) }
}

// With one part, no lines cross, so the axes stay in the catalog's order.
fn one_part(headings: [Text]) -> Text {
  "Part,{headings.join(",")}\na{",1".repeat(headings.size)}\n"
}

test "different columns never have the same heading" (seed: u64) {
  names = similar_names(seed)
  check_labels(texts(drawn(one_part(names)), "heading"), names)
}

test "columns that differ only in their units can be told apart" (seed: u64) {
  units = similar_names(seed)
  headings = units.map(unit => "Load ({unit})")
  svg = drawn(one_part(headings), Request { high: headings })
  check_labels(texts(svg, "note"), units)
  compared =
    texts(svg, "remark").join(" ").trim_prefix("Compared on: ").split_text(" · ").map(it => copy it)
  expect Set.of(compared).size == units.size
}

test "different words and finalists never have the same label" (seed: u64) {
  names = similar_names(seed).sorted()
  svg = drawn("Part,Kind\n" + names.map(name => "{name},{name}\n").join(""))
  check_labels(texts(svg, "tick halo"), names)
  check_labels(texts(svg, "label"), names)
}

test "an axis says that it's logarithmic or flipped, whatever its unit" {
  unit = "x".repeat(each(1..40))
  (first, second, ending) =
    each((2, 1, " · flipped"), (1, 100, " · log"), (100, 1, " · log · flipped"))
  notes = texts(drawn("Part,A,B ({unit})\na,1,{first}\nb,2,{second}\n"), "note")[1]
  expect notes.strip_suffix(ending) is some(label) and could_be(label, unit)
  expect notes.char_count() <= 26
}

// This has a part in each list and table, and the text in every name, value, heading and unit.
fn check_lists(text: Str) {
  word = text.replace("\"", "\"\"")
  rows = ["1,1", "1,2", "2,1", "2,2"].map(numbers => "\"a{word}a\",{numbers},\"b{word}\"\n")
  csv = "Part,\"Load ({word})\",Price,\"c{word}\"\n" + rows.join("")
  svg = drawn(csv, Request { need: ["Load ({text})<2"], low: ["price"] }, advises: true)
  expect texts(svg, "section") == ["Finalists", "Worth a look", "Beaten", "Near misses"]
  expect texts(svg, "name") + texts(svg, "part") + texts(svg, "miss") == List.filled(5, "a{text}a")
  expect picture.clashes(svg, picture.below_axes(svg)) == []
}

test "no run of one character is printed over anything in the lists and tables" {
  all = arial.characters()
  check_lists("{all[each(0..all.size)]}".repeat(each(6, 120)))
}

test "no mixture of characters is printed over anything in the lists and tables" (seed: u64) {
  var rng = random.new(seed), text = ""
  letters = rng.sample(arial.characters(), rng.between(1, 8))
  for _ in 0..rng.between(1, 60) { text.push_char(letters[rng.below(letters.size)]) }
  check_lists(text)
}

// Returns two numbers of any size and sign, which may differ only in their last digit.
fn any_ends(edit rng: random.Rng) -> List<F64> {
  var ends = List<F64>()
  for _ in 0..2 {
    digits = rng.between(1, 10.pow(rng.between(1, 17))) * if rng.chance(0.5) { -1 } else { 1 }
    exponent = if rng.chance(0.8) { rng.between(-24, 6) } else { rng.between(-320, 290) }
    ends.push(F64.from_decimal(digits, exponent))
  }

  if rng.chance(0.3) { ends[1] = ends[0].nextafter(0.0) }
  ends
}

// Without an exponent, a large whole number would be a code.
fn with_exponent(number: F64) -> Text {
  (digits, exponent) = number.decimal_digits() else panic("it's finite")
  "{digits}e{exponent}"
}

// Each tick's label is inside the picture, and clear of the other labels and the next axis.
fn check_axes(svg: Str) {
  expect picture.clashes(svg, picture.axis_labels(svg)) == []
  (axes, ticks) = (picture.axes(svg), picture.on_axes(svg, "tick halo"))
  for position in 1..axes.size {
    expect ticks[position].all(tick => tick.left > axes[position - 1].x + 7.0)
  }

  expect picture.lines(svg).all(line => line.xs == axes.map(axis => axis.x))
  expect axes.all(axis => axis.x + 250.0 < picture.size(svg).0)
}

test "every number on an axis can be read, and so can every better label" (seed: u64) {
  var rng = random.new(seed), columns = List<List<F64>>(), request = Request {}
  headings = List.filled_by(rng.between(1, 9), column => "c{column}")
  for heading in headings {
    columns.push(any_ends(edit rng))
    match rng.below(3) {
      0 => request.high.push(heading)
      1 => request.low.push(heading)
      else => {}
    }
  }

  rows = [0, 1].map(row => "p,{columns.map(ends => with_exponent(ends[row])).join(",")}\n")
  svg = drawn("Part,{headings.join(",")}\n" + rows.join(""), request)
  check_axes(svg)
  for axis in picture.axes(svg) {
    read = axis.ticks.map(tick => tick.0.to_float() else panic("a tick is a number"))
    expect columns[headings.find(axis.heading) else panic("it's a column")].all(
      end => read.has(end)
    )
    expect Set.of(axis.ticks.map(tick => tick.0)).size == read.size
  }
}

// With this many words, the first is level with a better label. The longer ones can't be cut.
test "a number or a code can be read on an axis of words too" {
  (start, end) =
    each(("-0.", "1234567890123"), ("0", "12345678901234"), ("-0.000000000000000", "0000000001"))
  cells = List.filled_by(60, i => "{start}{i + 10}{end}")
  rows = cells.map(cell => "p,{cell},1,{cell},1,1,1,1\n").join("")
  check_axes(drawn("Part,A,B,C,D,E,F,G\n{rows}q,x,2,x,1,1,1,1\n", Request { low: ["B"] }))
}

// The words differ only in their middles, so they can't be cut.
test "a long word doesn't cover a number on an axis to its left" {
  end = " polished steel".repeat(each(1..8))
  gap = each(0..3)
  headings = List.filled_by(7, column => ",c{column}").join("")
  rows = List.filled_by(
    20,
    i => "p,{i - 20}{",".repeat(gap)},stainless grade {i + 10}{end}{",".repeat(5 - gap)}\n",
  )
  svg = drawn("Part{headings}\n" + rows.join(""))
  expect picture.clashes(svg, picture.axis_labels(svg)) == []
}
