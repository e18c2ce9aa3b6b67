// The key under the title, which also counts the parts of each kind.
import markup
import ./crosses
import ./layout { Pixels, Section, margin }
import ./study { Study }
import ./text_room

const y = 84

fn counted(facts: Study, worth_a_look: Size?) -> List<(Text, Text)> {
  finalist = facts.verdicts.count(judged => judged is :finalist)
  beaten = facts.verdicts.count(judged => judged is :beaten)
  near_miss = facts.verdicts.count(judged => judged is :near_miss(_))
  unsuitable = facts.verdicts.count(judged => judged is :unsuitable)
  has_firm = facts.asked.needs.any(need => need.is_firm)
  var kinds: List<(Text, Text)> = [
    ("finalist color0", finalist.with_noun("finalist", "finalists")),
    ("beaten", "{beaten} suitable but beaten"),
    ("near-miss", near_miss.with_noun("near miss", "near misses")),
  ]
  if worth_a_look is some(count) {
    kinds.push(("near-miss worth-a-look", "{count} worth a look"))
  }

  kinds.push(
    ("unsuitable", "{unsuitable} {if has_firm { "unsuitable" } else { "failing two or more" }}")
  )
  kinds
}

fn caption(x: Int, text: Str) -> Html {
  "<text class=\"key\" x=\"{x}\" y=\"{y + 4}\">{text}</text>\n"
}

// `worth_a_look` is how many near misses are, or none if no advice was asked for.
pub fn draw(facts: Study, worth_a_look: Size?) -> Section {
  var drawn = List<Html>(), x = margin
  for (class, text) in counted(facts, worth_a_look) {
    drawn.push(
      "<line class=\"{class} sample\" x1=\"{x}\" y1=\"{y}\" x2=\"{x + 25}\" y2=\"{y}\"/>{caption(x + 32, text)}"
    )
    x += text_room.for_body(text) + 52
  }

  if not facts.asked.needs.is_empty() {
    failing = "where a near miss fails"
    drawn.push("""
      <rect class="band" x="{x}" y="{y - 7}" width="14" height="14" rx="3"/>{caption(x + 21, "values that pass")}
      {crosses.draw_at(x + 146, Pixels(y))}{caption(x + 156, failing)}
      """)
    x += 156 + text_room.for_body(failing)
  }

  Section { rows: drawn, right: x }
}
