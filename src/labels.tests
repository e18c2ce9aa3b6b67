// Checks that the picture's labels still do their job when the catalog's names are long.
import random
import ./arial
import ./brief { Request }
import ./catalog
import ./chart
import ./picture { texts }
import ./plot { Plot }
import ./study { Study }

fn drawn(csv: Str, request: Request = Request {}, advises: Bool = false) -> Text {
  stock = catalog.parse(csv)
  facts = Study(stock, brief.parse(stock, request))
  chart.draw("Parts", facts, Plot(facts.stock, facts.asked), advises)
}

// Returns up to six different names, which tend to share their starts and their ends.
fn similar_names(seed: u64) -> List<Text> {
  var rng = random.new(seed), names = List<Text>()
  pieces = ["operating temperature", "stainless steel", "深溝玉軸受", "min", "max", "304"]
  for _ in 0..6 {
    var name = List<Text>()
    for _ in 0..rng.between(1, 3) { name.push(pieces[rng.below(pieces.size)]) }
    names.push_unique(name.join(" "))
  }

  names
}

// A label is the whole name, or its start and its end with an ellipsis between them.
fn could_be(label: Str, name: Str) -> Bool {
  (start, some(end)) = label.cut_text("…") else return label == name
  name.starts_with(start) and name.ends_with(end)
}

fn check_labels(labels: [Text], names: [Text]) {
  expect labels.size == names.size and Set.of(labels).size == names.size
  for i, name in names { expect could_be(labels[i], name) }
}

// With one part, no lines cross, so the axes stay in the catalog's order.
fn one_part(headings: [Text]) -> Text {
  "Part,{headings.join(",")}\na{",1".repeat(headings.size)}\n"
}

test "different columns never have the same heading" (seed: u64) {
  names = similar_names(seed)
  check_labels(texts(drawn(one_part(names)), "heading"), names)
}

test "columns that differ only in their units can be told apart" (seed: u64) {
  units = similar_names(seed)
  headings = units.map(unit => "Load ({unit})")
  svg = drawn(one_part(headings), Request { high: headings })
  check_labels(texts(svg, "note"), units)
  compared =
    texts(svg, "remark").join(" ").trim_prefix("Compared on: ").split_text(" · ").map(it => copy it)
  expect Set.of(compared).size == units.size
}

test "different words and finalists never have the same label" (seed: u64) {
  names = similar_names(seed).sorted()
  svg = drawn("Part,Kind\n" + names.map(name => "{name},{name}\n").join(""))
  check_labels(texts(svg, "tick halo"), names)
  check_labels(texts(svg, "label"), names)
}

test "an axis says that it's logarithmic or flipped, whatever its unit" {
  unit = "x".repeat(each(1..40))
  (first, second, ending) =
    each((2, 1, " · flipped"), (1, 100, " · log"), (100, 1, " · log · flipped"))
  notes = texts(drawn("Part,A,B ({unit})\na,1,{first}\nb,2,{second}\n"), "note")[1]
  expect notes.strip_suffix(ending) is some(label) and could_be(label, unit)
  expect notes.char_count() <= 26
}

// This has a part in each list and table, and the text in every name, value, heading and unit.
fn check_lists(text: Str) {
  word = text.replace("\"", "\"\"")
  rows = ["1,1", "1,2", "2,1", "2,2"].map(numbers => "\"a{word}a\",{numbers},\"b{word}\"\n")
  csv = "Part,\"Load ({word})\",Price,\"c{word}\"\n" + rows.join("")
  svg = drawn(csv, Request { need: ["Load ({text})<2"], low: ["price"] }, advises: true)
  expect texts(svg, "section") == ["Finalists", "Worth a look", "Beaten", "Near misses"]
  expect texts(svg, "name") + texts(svg, "part") + texts(svg, "miss") == List.filled(5, "a{text}a")
  expect picture.clashes(svg, picture.below_axes(svg)) == []
}

test "no run of one character is printed over anything in the lists and tables" {
  all = arial.characters()
  check_lists("{all[each(0..all.size)]}".repeat(each(6, 120)))
}

test "no mixture of characters is printed over anything in the lists and tables" (seed: u64) {
  var rng = random.new(seed), text = ""
  letters = rng.sample(arial.characters(), rng.between(1, 8))
  for _ in 0..rng.between(1, 60) { text.push_char(letters[rng.below(letters.size)]) }
  check_lists(text)
}
