import ./brief { Request }
import ./helpers { drawn }
import ./picture { style_of, texts }

test "each attribute is an axis, and each part is a line across them" {
  svg = drawn("Part,Load (kN),Material\na,10,brass\nb,20,steel\nc,,brass\n")
  expect texts(svg, "heading") == ["Load", "Material"]
  expect picture.lines(svg).map(line => (line.title, line.ys))
    == [("a", [650.0, 535.0]), ("b", [190.0, 305.0]), ("c", [696.0, 535.0])]
  expect texts(svg, "note halo") == ["no value"]
}

test "one part with one attribute can be drawn" {
  expect picture.lines(drawn("Part,Load\na,{each("1", "", "steel")}\n")).size == 1
}

test "labels that would overlap are left out" {
  expect texts(drawn("Part,Load\na,9.99\nb,13\n"), "tick halo")
    == ["9.99", "13", "10.5", "11", "11.5", "12", "12.5"]
}

test "a name can't add markup" {
  svg = drawn("Part,<b>\n<script>&,<i>\n")
  expect not svg.contains(each("<script>", "<b>", "<i>"))
  expect picture.lines(svg)[0].title == "<script>&"
}

// With few values, there are many ties and gaps. 0 is a missing value.
type Sample = Int where 0 <= it <= 5

type Rows = List<[Sample; 4]> where it.size > 0

fn sample_csv(rows: Rows) -> Text {
  var csv = "Part,A,B,C,D\n"
  for index, row in rows {
    cells = row.map(sample => if sample == 0 { "" } else { "{sample}" })
    csv.add("p{index},{cells.join(",")}\n")
  }

  csv
}

fn crossings_in_column_order(rows: Rows) -> Int {
  var count = 0
  for a in rows {
    for b in rows {
      count += [1, 2, 3].count(i => a[i - 1] < b[i - 1] and a[i] > b[i])
    }
  }

  count
}

test "the chart reports the crossings that it shows, and the catalog's order has no fewer" (
  rows: Rows,
) {
  svg = drawn(sample_csv(rows))
  shown = picture.crossings(svg)
  unchanged = crossings_in_column_order(rows)
  expect shown <= unchanged
  expect texts(svg, "heading").sorted() == ["A", "B", "C", "D"]
  expect texts(svg, "footer") == [
    "Crossings: {shown.with_commas()} as drawn, and {unchanged.with_commas()} in the catalog's order.",
  ]
}

test "a flipped axis says so, and its ticks are flipped with it" {
  svg = drawn("Part,Load,Speed (rpm)\na,1,20\nb,2,10\n")
  expect texts(svg, "note") == ["", "rpm · flipped"]
  expect picture.lines(svg).map(line => line.ys) == [[650.0, 650.0], [190.0, 190.0]]
  expect svg.contains(`y="194.000">10</text>`)
}

test "a long unit doesn't hide that an axis is logarithmic and flipped" {
  svg = drawn("Part,Load,Speed (revolutions per minute)\na,1,9000\nb,2,100\n")
  expect texts(svg, "note") == ["", "revolutio… · log · flipped"]
}

test "names that start alike can be told apart" {
  csv = """
    Part,Operating temperature min,Operating temperature max,Material
    a,1,1,stainless steel 304
    b,2,2,stainless steel 316
    """
  svg = drawn(csv)
  expect texts(svg, "heading") == ["Operatin…ature min", "Operatin…ature max", "Material"]
  expect texts(svg, "tick halo").last_items(2) == ["stainle…teel 304", "stainle…teel 316"]
}

test "the better end is labeled, even on a flipped axis" {
  csv = "Part,Load,Speed,Price\na,1,20,5\nb,2,10,6\n"
  svg = drawn(csv, Request { high: ["load", "speed"], low: ["price"] })
  expect texts(svg, "heading") == ["Load", "Speed", "Price"]
  expect texts(svg, "better halo") == ["▲ better", "▼ better", "▼ better"]
}

test "ranked words go up their axis from worst to best" {
  svg = drawn("Part,Material\na,brass\nb,steel\nc,wood\n", Request {
    rank: ["material=brass>wood"],
  })

  expect texts(svg, "better halo") == ["▲ better"]
  expect texts(svg, "tick halo") == ["steel", "wood", "brass"]
}

test "an axis shows its requirements, and a cross where a near miss fails" {
  csv = "Part,Load,Speed\nfails both,1,1\nfails load,2,9\nfine,5,9\n"
  svg = drawn(csv, Request { need: ["load>3", "load<9", "speed>=2"] })
  expect texts(svg, "need") == ["> 3, < 9", "≥ 2"]
  axes_drawn = picture.between(svg, `<g class="axis">`, "</g>")
  expect axes_drawn.map(axis => picture.between(axis, `class="cross" d="`, " "))
    == [["M127,532.000"], []]
  expect picture.between(axes_drawn[0], `class="band" `, " rx")
    == [`x="123" y="182.000" width="14" height="16.000"`]
}

test "the finalists are named beside their lines, and listed best first with their values" {
  csv = "Part,Load (kN),Price\ncheap,1,2.50\nbeaten,1,3\nstrong,9,\n"
  svg = drawn(csv, Request { high: ["load"], low: ["price"] })
  expect texts(svg, "label").sorted() == ["cheap", "strong"]
  expect texts(svg, "column") == ["Part", "Load (kN)", "Price"]
  expect texts(svg, "name") == ["strong", "cheap"]
  expect texts(svg, "cell") == ["9", "no value", "1", "2.50"]
}

test "the table names every finalist in full, however many there are" {
  names = List.filled_by(each(26, 27, 300), i => "a bearing with a rather long name, number {i}")
  svg = drawn("Part,Load\n" + names.map(name => "\"{name}\",1\n").join(""))
  expect texts(svg, "name") == names
  expect texts(svg, "label").size == if names.size == 26 { 26 } else { 0 }
}

test "the chart says so when nothing is suitable" {
  svg = drawn("Part,Load\na,1\n", Request { need: ["load>1"] })
  expect texts(svg, "remark").has("No part meets every requirement.")
  expect texts(svg, "name") == []
}

test "near misses are listed under the requirement that they fail, closest first" {
  csv = """
    Part,Bore (mm),Material
    unknown,,steel
    far,5,steel
    soft,25,plastic
    hopeless,5,plastic
    close,31,steel
    fine,25,steel
    """
  (need, heading) = each(("bore=20..30", "20 to 30"), ("bore=25|30", "25 or 30"))
  svg = drawn(csv, Request { need: [need, "material!=plastic"] })
  expect texts(svg, "failed") == ["Fails Bore {heading} mm", "Fails Material not plastic"]
  expect texts(svg, "miss") == ["close", "far", "unknown", "soft"]
  expect texts(svg, "shortfall") == ["31 mm", "5 mm", "no value", "plastic"]
}

test "a near miss is as close as the nearest value that would pass" {
  csv = "Part,Bore\nfar below,5\nbelow,19\nfar above,40\nabove,32\n"
  svg = drawn(csv, Request { need: [each("bore=20..30", "bore=20|30", "bore=30|20")] })
  expect texts(svg, "miss") == ["below", "above", "far above", "far below"]
}

// Returns the names in the list of near misses that come under one heading.
fn listed_under(svg: Str, heading: Str) -> List<Text> {
  rest = svg.cut_text(">{heading}</text>").1 else return []
  texts(rest.cut_text(`class="failed"`).0, "miss").sorted()
}

fn names_where(rows: Rows, matches: fn([Sample; 4]) -> Bool) -> List<Text> {
  var names = List<Text>()
  for index, row in rows {
    if matches(row) { names.push("p{index}") }
  }

  names.sorted()
}

test "the picture names the parts that the rules call for, and no others" (rows: Rows) {
  svg = drawn(sample_csv(rows), Request { need: ["A>=2", "B<=4"], high: ["C", "D"] })
  suitable = rows.filter(row => row[0] >= 2 and 1 <= row[1] <= 4)
  best = names_where(
    rows,
    row => suitable.has(row)
      and not suitable.any(
        rival => rival[2] >= row[2] and rival[3] >= row[3] and rival[2] + rival[3] > row[2] + row[3]
      ),
  )
  drawn_lines = picture.lines(svg)
  expect drawn_lines.size == rows.size
  expect drawn_lines
      .filter(line => line.class.starts_with("finalist"))
      .map(line => line.title)
      .sorted()
    == best
  expect texts(svg, "name").sorted() == best
  expect listed_under(svg, "Fails A ≥ 2")
    == names_where(rows, row => row[0] < 2 and 1 <= row[1] <= 4)
  expect listed_under(svg, "Fails B ≤ 4")
    == names_where(rows, row => row[0] >= 2 and row[1] is 0 | 5)
}

test "the picture says what was asked for, and counts each kind of part" {
  csv = "Part,Load (kN),Material\na,5,steel\nb,4,steel\nc,3,steel\nd,1,steel\n"
  svg = drawn(csv, Request { need: ["load>2"], high: ["load"], rank: ["material=steel"] })
  expect texts(svg, "key")[..4]
    == ["1 finalist", "2 suitable but beaten", "1 near miss", "0 failing two or more"]
  expect texts(svg, "remark")[..2]
    == ["Required: Load > 2 kN", "Compared on: high Load · Material steel"]
  expect texts(drawn(csv), "remark") == ["No preference was given, so no part beats another."]
}

test "the picture widens to fit a long name" {
  name = "NU".repeat(100)
  svg = drawn("Part,Load\n{name},1\n", Request { need: [each("load>0", "load>1")] })
  expect picture.between(svg, `width="`, `"`)[0].to_int() is some(width) and width > 1800
}

// Changes one byte of a valid catalog, or cuts it off there.
test "a damaged catalog is either drawn or refused" (position: u16, new_byte: u8?) {
  var input = copy "Part,Load (kN),Kind\n\"a, b\",1e2,x\r\nc,,y\nd,-0.5,n/a\n".bytes
  index = Int(position) % input.size
  if new_byte is some(byte) { input[index] = byte } else { input.truncate(index) }
  request = Request { need: ["load>0", "kind!=y"], low: ["load"], rank: ["kind=y>x"] }
  svg = drawn(input.utf8_lossy(), request) catch _ { return }
  expect svg.ends_with("</svg>\n")
}

// How strongly a line of this class shows: its width times its opacity.
fn weight(svg: Str, class: Str) -> F64 {
  width = style_of(svg, class).get("stroke-width")?.trim_suffix("px").to_float()
  opacity = (style_of(svg, class).get("stroke-opacity") else "1").to_float()
  (width else panic("a line has a width")) * (opacity else panic("an opacity is a number"))
}

test "the styles make finalists stand out, and fade the other parts without hiding them" {
  svg = drawn("Part,Load\na,1\n")
  weights = ["unsuitable", "near-miss", "beaten", "finalist"].map(class => weight(svg, class))
  expect weights.is_sorted() and weights[0] > 0.1 and weights[3] > 3.0 * weights[2]
  expect style_of(svg, "finalist").get("stroke") == "currentColor"
  expect style_of(svg, each("unsuitable", "near-miss", "beaten")).get("stroke") is some(color)
    and color.starts_with("#")
}

test "a line that's worth a look is dashed, and is between a near miss and a finalist in weight" {
  svg = drawn("Part,Load\na,1\n", advises: true)
  expect style_of(svg, "worth-a-look").get("stroke-dasharray") is not none
  expect 3.0 * weight(svg, "near-miss") < weight(svg, "worth-a-look") < weight(svg, "finalist")
}

test "the picture widens to fit the key" {
  rows = "best,1,1,1\n".repeat(100)
    + "dear,1,1,2\n".repeat(100)
    + "near,0,1,1\n".repeat(100)
    + "far,0,0,1\n".repeat(100)
  svg = drawn(
    "Part,A,B,Price\n{rows}",
    Request { need: ["a=1", "b=1"], low: ["price"] },
    advises: true,
  )
  last = picture.between(svg, `<text class="key" x="`, `"`).last()?.to_float()
    else panic("a key has an x")
  expect last + F64(text_room.for_body("where a near miss fails") + margin) <= picture.size(svg).0
  expect picture.size(svg).0 > F64(layout.min_width)
}

test "finalists have ten colors, unless there are too many to label" {
  count = each(26, 27)
  svg = drawn("Part,Load\n" + "twin,1\n".repeat(count))
  colors =
    picture.lines(svg).map(line => style_of(svg, line.class.trim_prefix("finalist ")).get("color"))
  expect colors.size == count and not colors.has(none) and Set.of(colors).size == 10
  expect svg.contains(`class="crowded"`) == (count == 27)
}
