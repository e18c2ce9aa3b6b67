// Which way is better on one attribute, and when one part beats another outright.
import unicode
import ./bad_input { BadInput }
import ./catalog { Catalog, Part, value_of }
import ./cells { Value }
import ./column_names

// A ranking has the best word first. Words that it leaves out tie for last place.
pub type Better = higher | lower | ranked(List<Text>)
pub data Preference { column: Size, better: Better }

pub spec fn ranks_above(ranking: [Text], a: Text, b: Text) -> Bool {
  any place in 0..ranking.size { ranking[place] == a and not ranking[..place + 1].has(b) }
}

// Any known value is better than a missing one.
pub spec fn is_better_at(preference: Preference, part: Part, rival: Part) -> Bool {
  match (value_of(part, preference.column), value_of(rival, preference.column)) {
    (:missing, _) => false
    (_, :missing) => true
    (:number(a), :number(b)) =>
      (preference.better is :higher and a > b) or (preference.better is :lower and a < b)
    (:word(a), :word(b)) => preference.better is :ranked(ranking) and ranks_above(ranking, a, b)
    else => false
  }
}

// The part is at least as good as its rival everywhere, and better somewhere.
pub spec fn dominates(preferences: [Preference], part: Part, rival: Part) -> Bool {
  (every preference in preferences { not is_better_at(preference, rival, part) })
    and (any preference in preferences { is_better_at(preference, part, rival) })
}

pub fn place_in(ranking: [Text], word: Text) -> Size { ranking.find(word) else ranking.size }

fn Better.prefers(self, value: Value, other: Value) -> Bool {
  match (self, value, other) {
    (_, :missing, _) => false
    (_, _, :missing) => true
    (:higher, :number(a), :number(b)) => a > b
    (:lower, :number(a), :number(b)) => a < b
    (:ranked(ranking), :word(a), :word(b)) => place_in(ranking, a) < place_in(ranking, b)
    else => false
  }
}

pub fn Preference.favors(self, part: Part, rival: Part) -> Bool {
  claim result == is_better_at(self, part, rival)

  @better.prefers(part.cells[@column].value, rival.cells[@column].value)
}

pub fn beats(preferences: [Preference], part: Part, rival: Part) -> Bool {
  claim result == dominates(preferences, part, rival)

  preferences.all(preference => not preference.favors(rival, part))
    and preferences.any(preference => preference.favors(part, rival))
}

pub fn parse_direction(stock: Catalog, name: Str, better: Better) -> Preference {
  column = column_names.find(stock.attributes, unicode.trim(name))
  stock.refuse_words(column)
  Preference { column, better }
}

// Reads a ranking such as "material=ceramic>steel".
pub fn parse_ranking(stock: Catalog, text: Str) -> Preference {
  (column, rest) = column_names.cut(stock.attributes, text, ["="])
    else fail BadInput { message: "expected COLUMN=BEST>NEXT>…" }
  if stock.has_numbers(column) {
    fail BadInput {
      message: "{stock.attributes[column].name} holds numbers, so use --high or --low",
    }
  }

  var ranking = List<Text>()
  for piece in rest.trim_prefix("=").split('>') {
    word = copy unicode.trim(piece)
    if word.is_empty() { fail BadInput { message: "a value is missing" } }
    if ranking.has(word) { fail BadInput { message: "\"{word}\" is ranked twice" } }
    ranking.push(word)
  }

  Preference { column, better: :ranked(ranking) }
}

pub fn Preference.describe(self, stock: Catalog) -> Text {
  attribute = stock.attributes[@column]
  name = if stock.namesakes(attribute).size > 1 { attribute.heading } else { attribute.name }
  match @better {
    :higher => "high {name}"
    :lower => "low {name}"
    :ranked(ranking) => "{name} {ranking.join(" > ")}"
  }
}
