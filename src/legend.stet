// The key under the title, which also counts the parts of each kind.
import markup
import ./layout { Pixels, margin, text_width }
import ./marks
import ./study { Study }

const y = 84

fn counted(facts: Study) -> List<(Text, Text)> {
  finalist = facts.verdicts.count(judged => judged is :finalist)
  beaten = facts.verdicts.count(judged => judged is :beaten)
  near_miss = facts.verdicts.count(judged => judged is :near_miss(_))
  unsuitable = facts.verdicts.count(judged => judged is :unsuitable)
  has_firm = facts.asked.needs.any(need => need.is_firm)
  [
    ("finalist color0", finalist.with_noun("finalist", "finalists")),
    ("beaten", "{beaten} suitable but beaten"),
    ("near-miss", near_miss.with_noun("near miss", "near misses")),
    ("unsuitable", "{unsuitable} {if has_firm { "unsuitable" } else { "failing two or more" }}"),
  ]
}

fn caption(x: Int, text: Str) -> Html {
  "<text class=\"key\" x=\"{x}\" y=\"{y + 4}\">{text}</text>\n"
}

pub fn draw(facts: Study) -> List<Html> {
  var drawn = List<Html>(), x = margin
  for (class, text) in counted(facts) {
    drawn.push(
      "<line class=\"{class} sample\" x1=\"{x}\" y1=\"{y}\" x2=\"{x + 25}\" y2=\"{y}\"/>{caption(x + 32, text)}"
    )
    x += text_width(text) + 52
  }

  if not facts.asked.needs.is_empty() {
    drawn.push("""
      <rect class="band" x="{x}" y="{y - 7}" width="14" height="14" rx="3"/>{caption(x + 21, "values that pass")}
      {marks.cross_at(x + 146, Pixels(y))}{caption(x + 156, "where a near miss fails")}
      """)
  }

  drawn
}
