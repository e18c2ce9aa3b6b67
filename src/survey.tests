// Makes up catalogs and questions, and answers them by a plain model that shares no code with the
// program. The model never reads a cell. It works on levels, where 0 is a missing value, and 1 to 5
// are a column's values in rising order.
import random
import unicode
import ./brief { Request }

// `cells` is how the catalog writes the levels 1 to 5, and `typed` is how the buyer does.
pub table Kind | cells: Str               | typed: Str {
  whole        | "2 9 10 11 40"           | "2 9 10 11 40"
  signed       | "-2.50 -.25 -0 0.30 1e1" | "-2.5 -0.25 0 0.3 10"
  wide         | "0.02 0.5 3.0 15 6000"   | "0.02 0.5 3 15 6000"
  words        | "H7 NA h7 r&d été"       | "H7 NA h7 r&d été"
  codes        | "00 000 00402 0402 07"   | "00 000 00402 0402 07"
}

pub fn Kind.has_words(self) -> Bool { self is :words | :codes }

pub fn Kind.cell(self, level: Int) -> Text {
  if level == 0 { "no value" } else { @cells.split(' ').list()[level - 1] }
}

pub fn Kind.word(self, level: Int) -> Text { @typed.split(' ').list()[level - 1] }

pub fn Kind.number(self, level: Int) -> F64 { @word(level).to_float() else panic("it's a word") }

// `unit` is empty, or else starts with a space.
pub data Column { name: Text, unit: Text, kind: Kind }

pub fn Column.heading(self) -> Text {
  if @unit.is_empty() { @name } else { "{@name} ({@unit.trim()})" }
}

// A requirement as it's typed and as the chart words it, with the levels that pass. A near
// miss's distance is measured to the closest of `limits`, if there are any.
pub data Need {
  column: Int,
  typed: Text,
  wording: Text,
  passing: List<Int>,
  limits: List<Int>,
  is_list: Bool = false,
  is_firm: Bool = false,
}

pub type Way = high | low | rank(List<Int>)
pub data Wish { column: Int, way: Way }

// `wishes` has each --high, then each --low, and then each --rank. The catalog writes its missing
// values with each of `gaps` in turn, and `own_marks` has each --missing.
pub data Survey {
  columns: List<Column>,
  rows: List<List<Int>>,
  needs: List<Need>,
  wishes: List<Wish>,
  gaps: List<Text>,
  own_marks: List<Text>,
}

const levels: List<Int> = [1, 2, 3, 4, 5]

fn any_list_need(edit rng: random.Rng, column: Int, kind: Kind) -> Need {
  is_barred = rng.chance(0.5)
  listed = rng.sample(levels, if is_barred { rng.between(1, 2) } else { rng.between(1, 4) })
  words = listed.map(level => kind.word(level))
  Need {
    column,
    typed: "{if is_barred { "!=" } else { "=" }}{words.join("|")}",
    wording: if is_barred { "not {words.join(" and not ")}" } else { words.join(" or ") },
    passing: levels.filter(level => listed.has(level) != is_barred),
    limits: if is_barred or kind.has_words() { [] } else { listed },
    is_list: true,
  }
}

fn any_need(edit rng: random.Rng, column: Int, kind: Kind) -> Need {
  if kind.has_words() or rng.chance(0.3) { return any_list_need(edit rng, column, kind) }

  (low, high) = (rng.between(1, 3), rng.between(3, 5))
  (from, to) = (kind.word(low), kind.word(high))
  choices: List<(Text, Text, List<Int>, List<Int>)> = [
    (">={from}", "≥ {from}", levels.filter(level => level >= low), [low]),
    (">{from}", "> {from}", levels.filter(level => level > low), [low]),
    ("<={to}", "≤ {to}", levels.filter(level => level <= high), [high]),
    ("<{to}", "< {to}", levels.filter(level => level < high), [high]),
    ("={from}..{to}", "{from} to {to}", levels.filter(level => low <= level <= high), [low, high]),
  ]
  (typed, wording, passing, limits) = choices[rng.below(choices.size)]
  Need { column, typed, wording, passing, limits }
}

fn any_wishes(edit rng: random.Rng, columns: [Column]) -> List<Wish> {
  var wishes = List<Wish>()
  for column, described in columns {
    if rng.chance(0.25) { continue }
    way: Way = if described.kind.has_words() {
      :rank(rng.sample(levels, rng.between(1, 5)))
    } else if rng.chance(0.5) {
      :high
    } else {
      :low
    }

    wishes.push(Wish { column, way })
  }

  rng.shuffle(edit wishes)
  wishes.sorted_by(wish => (wish.way is :rank(_), wish.way is :low))
}

// The ways that people, typesetters, spreadsheets and databases leave a gap.
const usual_gaps: List<Text> = [
  "",
  " ",
  "\u{a0}",
  "?",
  "n/a",
  "#N/A",
  "-",
  "\u{2010}",
  "\u{2011}",
  "\u{2012}",
  "\u{2013}",
  "\u{2014}",
  "\u{2015}",
  "\u{2212}",
  "\u{ff0d}",
  "NULL",
  "NaN",
  "TBD",
  "unknown",
]

// Marks that have to be named. Some are also a part's name or a heading, a piece of a word, or a
// number that a cell spells differently and a requirement may name.
const rare_gaps: List<Text> = [
  "POA", "on request", "à voir", "--", "x|y", "-999", "p0", "A", "H", "0", "3",
]

// Writes each letter in either case, and may put spaces around the whole.
fn any_writing(edit rng: random.Rng, mark: Str) -> Text {
  var written = ""
  for c in mark.chars {
    written.add(if rng.chance(0.5) { unicode.upper("{c}") } else { unicode.lower("{c}") })
  }

  if rng.chance(0.3) { " {written}\u{a0}" } else { written }
}

// This draws from a seed, since with evenly drawn requirements hardly any part would be suitable.
pub fn Survey.new(seed: u64, has_firm: Bool = false) -> Survey {
  var rng = random.new(seed)
  var survey = Survey { columns: [], rows: [], needs: [], wishes: [], gaps: [], own_marks: [] }
  for name in rng.sample(["A", "B", "C", "D", "E"], rng.between(1, 5)) {
    unit = if rng.chance(0.5) { " kN" } else { "" }
    kinds: List<Kind> = [:whole, :signed, :wide, if rng.chance(0.6) { :words } else { :codes }]
    survey.columns.push(Column { name, unit, kind: kinds[rng.below(kinds.size)] })
  }

  for _ in 0..rng.between(1, 14) {
    var row = List<Int>()
    for _ in survey.columns {
      row.push(if rng.chance(0.12) { 0 } else { rng.between(1, 5) })
    }

    survey.rows.push(row)
  }

  for _ in 0..rng.between(0, 4) {
    column = rng.below(survey.columns.size)
    need = any_need(edit rng, column, survey.columns[column].kind)
    is_new = survey.needs.all(other => other.column != column or other.passing != need.passing)
    if is_new { survey.needs.push(need) }
  }

  survey.wishes = any_wishes(edit rng, survey.columns)
  named = rng.sample(rare_gaps, rng.between(0, rare_gaps.size))
  for mark in named { survey.own_marks.push(any_writing(edit rng, mark)) }
  for gap in usual_gaps + named { survey.gaps.push(any_writing(edit rng, gap)) }
  rng.shuffle(edit survey.gaps)
  for edit need in survey.needs { need.is_firm = has_firm and rng.chance(0.4) }
  survey
}

// A firm requirement leaves fewer near misses, so this tries the survey without any too.
pub fn any_survey(seed: u64) -> Survey { Survey(seed, has_firm: each(false, true)) }

pub fn name_of(part: Int) -> Text { "p{part}" }

fn Survey.gap(self, part: Int, column: Int) -> Text { @gaps[(part + column) % @gaps.size] }

pub fn Survey.csv(self) -> Text {
  var csv = "Part,{@columns.map(column => column.heading()).join(",")}\n"
  for part, row in @rows {
    csv.add(name_of(part))
    for column, level in row {
      cell = if level == 0 { @gap(part, column) } else { @columns[column].kind.cell(level) }
      csv.add(",{cell}")
    }

    csv.add("\n")
  }

  csv
}

// Returns the named marks that no missing value is written with.
pub fn Survey.unused_marks(self) -> List<Text> {
  var used = Set<Text>()
  for part, row in @rows {
    for column, level in row {
      if level == 0 {
        _ = used.add(unicode.lower(unicode.trim(@gap(part, column))))
      }
    }
  }

  @own_marks.map(mark => copy unicode.trim(mark)).filter(mark => not used.has(unicode.lower(mark)))
}

pub fn Survey.request(self) -> Request {
  var request = Request {}
  for need in @needs {
    typed = "{@columns[need.column].name}{need.typed}"
    if need.is_firm { request.must.push(typed) } else { request.need.push(typed) }
  }

  for wish in @wishes {
    Column { name, kind, .. } = @columns[wish.column]
    match wish.way {
      :high => request.high.push(name)
      :low => request.low.push(name)
      :rank(best) => request.rank.push("{name}={best.map(level => kind.word(level)).join(">")}")
    }
  }

  request
}

pub fn Survey.wording(self, need: Need) -> Text {
  column = @columns[need.column]
  "{column.name} {need.wording}{column.unit}"
}

pub fn Survey.parts(self) -> List<Int> { List.filled_by(@rows.size, part => Int(part)) }

pub fn Survey.firm_first(self) -> List<Need> { @needs.sorted_by(need => not need.is_firm) }

pub fn Survey.failures(self, part: Int) -> List<Need> {
  @firm_first().filter(need => not need.passing.has(@rows[part][need.column]))
}

// Returns the requirement that a near miss fails, or none for any other part.
pub fn Survey.near_miss(self, part: Int) -> Need? {
  if @failures(part) is [need] and not need.is_firm { need } else { none }
}

// More is better.
pub fn Way.merit(self, level: Int) -> Int {
  if level == 0 { return -99 }
  match self {
    :high => level
    :low => -level
    :rank(best) => -(best.find(level) else 9)
  }
}

fn Survey.merit(self, part: Int, wish: Wish) -> Int { wish.way.merit(@rows[part][wish.column]) }

fn Survey.beats(self, part: Int, rival: Int) -> Bool {
  leads = @wishes.map(wish => @merit(part, wish) - @merit(rival, wish))
  leads.all(lead => lead >= 0) and leads.sum() > 0
}

// Returns the finalists in the order that they should be numbered.
pub fn Survey.finalists(self) -> List<Int> {
  suitable = @parts().filter(part => @failures(part).is_empty())
  unbeaten = suitable.filter(part => not suitable.any(rival => @beats(rival, part)))
  first = @wishes.first() else return unbeaten
  unbeaten.sorted_by(part => -@merit(part, first))
}

fn Survey.distance(self, part: Int, need: Need) -> F64 {
  (kind, level) = (@columns[need.column].kind, @rows[part][need.column])
  if level == 0 { return 1e9 }
  need.limits.map(limit => (kind.number(level) - kind.number(limit)).abs()).min() else 0.0
}

// Returns the near misses in the order that they should be listed.
pub fn Survey.near_misses(self) -> List<Int> {
  @needs.flat_map(need => {
    @parts().filter(part => @near_miss(part) == need).sorted_by(part => @distance(part, need))
  })
}

// A list lets in one more level, and a limit or a range lets in those on the way to it too.
fn Need.eased(self, level: Int) -> Need {
  wanted = @passing + [level]
  passing = if @is_list {
    levels.filter(x => wanted.has(x))
  } else {
    levels.filter(x => wanted.any(low => low <= x) and wanted.any(high => x <= high))
  }

  Need { ..self, passing }
}

// This eases each near miss's requirement and starts again, as the buyer would.
pub fn Survey.worth_a_look(self) -> List<Int> {
  @near_misses().filter(part => {
    level = @rows[part][@failures(part)[0].column]
    needs = @needs.map(need => if @near_miss(part) == need { need.eased(level) } else { need })
    level != 0 and Survey { ..self, needs }.finalists().has(part)
  })
}

pub fn Survey.beaten(self) -> List<Int> {
  @parts().filter(part => @failures(part).is_empty() and not @finalists().has(part))
}

fn Survey.numbers_where(self, matches: fn(Int) -> Bool) -> List<Int> {
  best = @finalists()
  List.filled_by(best.size, place => place + 1).filter(number => matches(best[number - 1]))
}

// Returns the numbers of the finalists that a part beats.
pub fn Survey.outdone_by(self, part: Int) -> List<Int> {
  @numbers_where(finalist => @beats(part, finalist))
}

// Returns the lowest number of a finalist that beats a beaten part.
pub fn Survey.winner_over(self, part: Int) -> Int {
  @numbers_where(finalist => @beats(finalist, part))[0]
}

pub fn Survey.way(self, column: Int) -> Way? {
  @wishes.first_where(wish => wish.column == column)?.way
}

// Returns the levels that some part has, from the foot of an upright axis to its top.
fn Survey.present(self, column: Int) -> List<Int> {
  found = levels.filter(level => @rows.any(row => row[column] == level))
  if @way(column) is some(way) and way is :rank(_) {
    return found.sorted_by(level => way.merit(level))
  }

  found
}

pub fn Survey.is_logarithmic(self, column: Int) -> Bool {
  kind = @columns[column].kind
  if kind.has_words() { return false }
  numbers = @present(column).map(level => kind.number(level))
  numbers.all(x => x > 0.0) and numbers.any(x => x / numbers[0] >= 30.0)
}

// Returns how far up its upright axis a known value is, from 0 to 1.
fn Survey.along(self, column: Int, level: Int) -> F64 {
  (kind, found) = (@columns[column].kind, @present(column))
  if kind.has_words() {
    return (F64(found.find(level) else panic("a part has the word")) + 0.5) / F64(found.size)
  }

  if found.size == 1 { return 0.5 }
  (x, low, high) = (kind.number(level), kind.number(found[0]), kind.number(found[found.size - 1]))
  if @is_logarithmic(column) {
    (x / low).log10() / (high / low).log10()
  } else {
    (x - low) / (high - low)
  }
}

// An axis runs from y = 650 up to 190, and missing values meet at 696.
pub fn Survey.y(self, column: Int, level: Int, flipped: Bool = false) -> F64 {
  if level == 0 { return 696.0 }
  along = @along(column, level)
  650.0 - 460.0 * if flipped { 1.0 - along } else { along }
}

pub fn Survey.crossings_in_column_order(self) -> Int {
  lines = @rows.map(row => List.filled_by(row.size, column => @y(column, row[column])))
  var count = 0
  for right in 1..@columns.size {
    count += lines.sum(a => lines.count(b => a[right - 1] < b[right - 1] and a[right] > b[right]))
  }

  count
}

// An axis is a column, and whether it's flipped.
fn Survey.crossings_between(self, left: (Int, Bool), right: (Int, Bool)) -> Int {
  lines = @rows.map(row => (@y(left.0, row[left.0], left.1), @y(right.0, row[right.0], right.1)))
  lines.sum(a => lines.count(b => a.0 < b.0 and a.1 > b.1))
}

// Tries every arrangement with better at the top, and returns the best one with its crossings. Ties
// go to the fewest flips, and then to the earlier columns.
pub fn Survey.best_with_better_up(self) -> (Int, List<(Int, Bool)>) {
  var allowed = List<(Int, Bool)>()
  for column in 0..@columns.size {
    for flipped in [false, true] {
      if @way(column) is some(way) and flipped != (way is :low) { continue }
      allowed.push((column, flipped))
    }
  }

  crossings = allowed.map(left => allowed.map(right => @crossings_between(left, right)))
  var tried: List<(Int, List<Int>)> = [(0, [])]
  for _ in @columns {
    var longer = List<(Int, List<Int>)>()
    for (count, picks) in tried {
      for next, axis in allowed {
        if picks.any(pick => allowed[pick].0 == axis.0) { continue }
        added = if picks.last() is some(last) { crossings[last][next] } else { 0 }
        longer.push((count + added, picks + [next]))
      }
    }

    tried = longer
  }

  scored = tried.map(((count, picks)) => (count, picks.count(pick => allowed[pick].1), picks))
  (fewest, _, best) = scored.min() else panic("there's an arrangement")
  (fewest, best.map(pick => allowed[pick]))
}
