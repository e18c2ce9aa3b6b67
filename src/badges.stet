// The number and the color that a finalist goes by. Both follow from its place in the list of
// finalists, which counts from 0.
import markup
import ./layout { Pixels }

// This many classes in style.html give a finalist its color.
const color_count = 10

pub fn color_class(place: Size) -> Text { "color{place % color_count}" }

pub fn number(place: Size) -> Text { "{place + 1}" }

// Returns the numbers of several finalists, as in "1 2".
pub fn numbers(places: [Size]) -> Text { places.map(number).join(" ") }

pub fn draw(place: Size, x: Int, y: Pixels) -> Html {
  """
    <g class="{color_class(place)}"><rect class="badge" x="{x}" y="{y - 8}" width="26" height="16" rx="8"/>
    <text class="number" x="{x + 13}" y="{y + 4}">{number(place)}</text></g>

    """
}
