// Measurements of the picture, in pixels from its top left corner.
import markup
import unicode
import unicode/wrapping
import ./font
import ./scale

pub type Pixels = Decimal(3)

pub const margin = 40
pub const min_width = 1200
pub const axis_top = 190
pub const axis_foot = axis_top + scale.top / 1000
pub const chart_bottom = axis_foot - scale.missing_height / 1000 + 20

// Lines run on for this far past the outer axes, so that they show even if there's only one axis.
pub const overhang = 6

// A number stays this far from the picture's edge or the axis on its left, and further if that axis
// has a better label. In a narrow gap after that label, a part's line would look like a minus sign.
pub const clearance = 10
pub const clearance_for_better = 80

const min_first_x = 130
const min_axis_gap = 160
const room_on_right = 270

fn usual_width(c: Char) -> Int {
  match c {
    'M' | 'W' | 'm' | 'w' => 11
    'A'..='Z' => 9
    ' ' | '-' | '.' | ',' => 4
    else => 7 * unicode.char_width(c)
  }
}

// Text may run this far past the room that it's given, so any gap after it has to be wider.
const max_overrun = 2

// Returns the room for 12-pixel text. The usual width is generous for most text, since the viewer
// picks the font. Text that would overrun it gets all that Helvetica or Arial could take.
pub fn text_width(text: Str) -> Int {
  (usual, needed) = (text.char_list().sum(usual_width), font.max_width(text, 12))
  if needed > usual + max_overrun { needed } else { usual }
}

fn cut_middle(text: Str, columns: Int) -> Text {
  if unicode.display_width(text) <= columns { return text }
  unicode.truncate(text, columns / 2) + unicode.truncate_start(text, columns - columns / 2, "")
}

// Cuts one of `names` to a width, at its end or else in its middle. It stays whole if either cut
// would make it look like another of them.
pub fn shorten(name: Str, names: [Text], columns: Int) -> Text {
  others = names.filter(other => other != name)
  start = unicode.truncate(name, columns)
  if others.all(other => unicode.truncate(other, columns) != start) { return start }
  ends = cut_middle(name, columns)
  if others.all(other => cut_middle(other, columns) != ends) { ends } else { name }
}

pub fn y_at(height: Int) -> Pixels { Pixels(axis_foot) - Pixels.units(height) }

// Spaces the axes evenly. `rooms` says how far each has to be from the one before it, or for the
// first, from the picture's edge.
pub fn axis_xs(rooms: [Int]) -> List<Int> {
  require not rooms.is_empty()
  claim result.size == rooms.size and result[0] >= rooms[0]
  claim every i in 1..rooms.size { result[i] - result[i - 1] >= rooms[i] }

  (first, last) = (max(min_first_x, rooms[0]), min_width - room_on_right)
  widest = rooms[1..].max() else return [max(first, (min_first_x + last) / 2)]
  gap = max(max(min_axis_gap, widest), (last - first) / (rooms.size - 1))
  List.filled_by(rooms.size, position => first + position * gap)
}

pub fn chart_width(last_axis_x: Int) -> Int { max(min_width, last_axis_x + room_on_right) }

pub const row_height = 20

// A block of rows below the chart. Its coordinates count down from its own top.
pub data Section { rows: List<Html> = [], right: Int = 0, height: Int = 0 }

pub fn Section.titled(title: Str) -> Section {
  Section { rows: ["<text class=\"section\" x=\"{margin}\" y=\"36\">{title}</text>\n"], height: 44 }
}

// `right` is how far across the picture the row reaches.
pub fn Section.add_row(edit self, take row: Html, right: Int, height: Int = row_height) {
  @rows.push(row)
  @right = max(@right, right)
  @height += height
}

pub fn Section.add_remark(edit self, text: Str) {
  for line in wrapping.at_spaces(
    text,
    F64(min_width - 2 * margin),
    words => F64(text_width(words)),
  ) {
    row: Html = "<text class=\"remark\" x=\"{margin}\" y=\"{@height + 14}\">{line}</text>\n"
    @add_row(row, right: margin + text_width(line))
  }
}
