// The key under the title, which also counts the parts of each kind.
import markup
import ./crosses
import ./layout { Pixels, Section, margin }
import ./study { Study }
import ./text_room

const y = 84

// A kind of line, with the words that go beside its sample.
pub data Entry { class: Text, text: Text }

fn entries(facts: Study, extra: [Entry]) -> List<Entry> {
  finalist = facts.verdicts.count(judged => judged is :finalist)
  beaten = facts.verdicts.count(judged => judged is :beaten)
  near_miss = facts.verdicts.count(judged => judged is :near_miss(_))
  unsuitable = facts.verdicts.count(judged => judged is :unsuitable)
  has_firm = facts.asked.needs.any(need => need.is_firm)
  rest = if has_firm { "unsuitable" } else { "failing two or more" }
  found: List<Entry> = [
    Entry { class: "finalist color0", text: finalist.with_noun("finalist", "finalists") },
    Entry { class: "beaten", text: "{beaten} suitable but beaten" },
    Entry { class: "near-miss", text: near_miss.with_noun("near miss", "near misses") },
  ]
  found + extra + [Entry { class: "unsuitable", text: "{unsuitable} {rest}" }]
}

fn caption(x: Int, text: Str) -> Html {
  "<text class=\"key\" x=\"{x}\" y=\"{y + 4}\">{text}</text>\n"
}

// The extra entries go after the near misses.
pub fn draw(facts: Study, extra: [Entry]) -> Section {
  var drawn = List<Html>(), x = margin
  for entry in entries(facts, extra) {
    drawn.push(
      "<line class=\"{entry.class} sample\" x1=\"{x}\" y1=\"{y}\" x2=\"{x + 25}\" y2=\"{y}\"/>{caption(x + 32, entry.text)}"
    )
    x += text_room.for_body(entry.text) + 52
  }

  if not facts.asked.needs.is_empty() {
    failing = "where a near miss fails"
    drawn.push("""
      <rect class="band" x="{x}" y="{y - 7}" width="14" height="14" rx="3"/>{caption(x + 21, "values that pass")}
      {crosses.draw_at(x + 146, Pixels(y))}{caption(x + 156, failing)}
      """)
    x += 156 + text_room.for_body(failing)
  }

  Section { rows: drawn, right: x }
}
