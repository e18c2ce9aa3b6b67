// Helpers that read a finished SVG back, as someone who looks at it would.

// Returns each piece of the SVG that lies between `before` and the next `after`.
pub fn between(svg: Str, before: Str, after: Str) -> List<Text> {
  svg.split_text(before).list()[1..].map(rest => copy rest.cut_text(after).0)
}

fn unescape(text: Str) -> Text {
  text
    .replace("&lt;", "<")
    .replace("&gt;", ">")
    .replace("&#39;", "'")
    .replace("&quot;", "\"")
    .replace("&amp;", "&")
}

// Returns the content of each text element of one class.
pub fn texts(svg: Str, class: Str) -> List<Text> {
  between(svg, "<text class=\"{class}\"", "</text>")
    .map(element => unescape(element.cut('>').1 else ""))
}

// A part's line, with its y coordinate on each axis from left to right.
pub data Line { class: Text, title: Text, ys: List<F64> }

fn y_of(point: Str) -> F64 { point.cut(',').1?.to_float() else panic("a point is x,y") }

pub fn lines(svg: Str) -> List<Line> {
  between(svg, "<polyline ", "</polyline>").map(element => {
    ys = between(element, "points=\"", "\"")[0].split(' ').map(y_of)
    Line {
      class: between(element, "class=\"", "\"")[0],
      title: unescape(between(element, "<title>", "</title>")[0]),
      ys: copy ys[1..ys.size - 1],
    }
  })
}

pub fn crossings(svg: Str) -> Int {
  all = lines(svg)
  var count = 0
  for i, a in all {
    for b in all[..i] {
      for gap in 1..a.ys.size {
        if (a.ys[gap - 1] - b.ys[gap - 1]) * (a.ys[gap] - b.ys[gap]) < 0.0 { count += 1 }
      }
    }
  }

  count
}
