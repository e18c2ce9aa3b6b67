// Measurements of the picture, in pixels from its top left corner.
import markup
import unicode/wrapping
import ./scale
import ./text_room

pub type Pixels = Decimal(3)

pub const margin = 40
pub const min_width = 1200
pub const axis_top = 190
pub const axis_foot = axis_top + scale.top / 1000
pub const chart_bottom = axis_foot - scale.missing_height / 1000 + 20

// Lines run on for this far past the outer axes, so that they show even if there's only one axis.
pub const overhang = 6

// A tick's label ends this far to the left of its axis.
pub const tick_label_offset = 10

pub fn y_at(height: Int) -> Pixels { Pixels(axis_foot) - Pixels.units(height) }

pub const row_height = 20

// A block of rows below the chart. Its coordinates count down from its own top.
pub data Section { rows: List<Html> = [], right: Int = 0, height: Int = 0 }

pub fn Section.titled(title: Str) -> Section {
  Section { rows: ["<text class=\"section\" x=\"{margin}\" y=\"36\">{title}</text>\n"], height: 44 }
}

// `right` is how far across the picture the row reaches.
pub fn Section.add_row(edit self, take row: Html, right: Int, height: Int = row_height) {
  @rows.push(row)
  @right = max(@right, right)
  @height += height
}

pub fn Section.add_remark(edit self, text: Str) {
  for line in wrapping.at_spaces(
    text,
    F64(min_width - 2 * margin),
    words => F64(text_room.for_body(words)),
  ) {
    row: Html = "<text class=\"remark\" x=\"{margin}\" y=\"{@height + 14}\">{line}</text>\n"
    @add_row(row, right: margin + text_room.for_body(line))
  }
}
