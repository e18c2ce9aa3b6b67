import ./picture { lines, texts }

fn drawn(csv: Str) -> Text { draw("Parts", catalog.parse(csv)) }

test "each attribute is an axis, and each part is a line across them" {
  svg = drawn("Part,Load (kN),Material\na,10,brass\nb,20,steel\nc,,brass\n")
  expect texts(svg, "heading") == ["Load", "Material"]
  expect lines(svg).map(line => (line.title, line.ys))
    == [("a", [650.0, 535.0]), ("b", [190.0, 305.0]), ("c", [696.0, 535.0])]
  expect texts(svg, "note halo") == ["no value"]
}

test "one part with one attribute can be drawn" {
  expect lines(drawn("Part,Load\na,{each("1", "", "steel")}\n")).size == 1
}

test "labels that would overlap are left out" {
  expect texts(drawn("Part,Load\na,9.99\nb,13\n"), "tick halo")
    == ["9.99", "13", "10.5", "11", "11.5", "12", "12.5"]
}

test "a name can't add markup" {
  svg = drawn("Part,<b>\n<script>&,<i>\n")
  expect not svg.contains(each("<script>", "<b>", "<i>"))
  expect lines(svg)[0].title == "&lt;script&gt;&amp;"
}

// With few values, there are many ties and gaps.
type Sample = Int where 0 <= it <= 5

fn sample_csv(rows: [[Sample; 4]]) -> Text {
  var csv = "Part,A,B,C,D\nfirst,2,3,2,3\n"
  for index, row in rows {
    cells = row.map(sample => if sample == 0 { "" } else { "{sample}" })
    csv.add("p{index},{cells.join(",")}\n")
  }

  csv
}

test "the chart reports the crossings that it shows" (rows: List<[Sample; 4]>) {
  svg = drawn(sample_csv(rows))
  expect texts(svg, "footer") == ["{picture.crossings(svg).with_commas()} crossings."]
}
