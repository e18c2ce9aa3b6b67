// What a buyer needs of one attribute, such as "load>=20" or "material=steel|ceramic".
import unicode
import ./bad_input { BadInput }
import ./catalog { Catalog, Part, value_of }
import ./cells { Number, Value }
import ./column_names

pub type Condition =
  | at_least(Number)
  | above(Number)
  | at_most(Number)
  | below(Number)
  | between(low: Number, high: Number)
  | one_of(List<Value>)
  | none_of(List<Value>)

// A firm requirement never gives way, so a part that fails it isn't a near miss.
pub data Requirement { column: Size, condition: Condition, is_firm: Bool = false }
  where if condition is :between(low, high) { low <= high }

pub spec fn meets(part: Part, need: Requirement) -> Bool {
  value = value_of(part, need.column)
  match need.condition {
    :at_least(limit) => value is :number(x) and x >= limit
    :above(limit) => value is :number(x) and x > limit
    :at_most(limit) => value is :number(x) and x <= limit
    :below(limit) => value is :number(x) and x < limit
    :between(low, high) => value is :number(x) and low <= x and x <= high
    :one_of(allowed) => value is not :missing and any choice in allowed { choice == value }
    :none_of(barred) => value is not :missing and every choice in barred { choice != value }
  }
}

pub fn Requirement.is_met_by(self, part: Part) -> Bool {
  claim result == meets(part, self)
  claim if value_of(part, @column) is :missing { not result }

  value = part.cells[@column].value
  match (@condition, value) {
    (_, :missing) => false
    (:one_of(allowed), _) => allowed.has(value)
    (:none_of(barred), _) => not barred.has(value)
    (_, :word(_)) => false
    (:at_least(limit), :number(x)) => x >= limit
    (:above(limit), :number(x)) => x > limit
    (:at_most(limit), :number(x)) => x <= limit
    (:below(limit), :number(x)) => x < limit
    (:between(low, high), :number(x)) => low <= x <= high
  }
}

// The rival would meet the requirement, were it eased just enough for a part that fails it.
pub spec fn meets_eased(rival: Part, need: Requirement, part: Part) -> Bool {
  (value, own) = (value_of(rival, need.column), value_of(part, need.column))
  meets(rival, need) or match need.condition {
    :at_least(_) | :above(_) => value is :number(x) and own is :number(limit) and x >= limit
    :at_most(_) | :below(_) => value is :number(x) and own is :number(limit) and x <= limit
    :between(low, high) => value is :number(x)
      and own is :number(end)
      and ((end <= x and x <= high) or (low <= x and x <= end))
    :one_of(_) | :none_of(_) => value is not :missing and value == own
  }
}

// Returns the requirement eased just enough to let in a part that fails it, or none if no easing
// would.
pub fn Requirement.eased_for(self, part: Part) -> Requirement? {
  proved require not meets(part, self)
  claim (result is not none) == meets_eased(part, self, part)
  claim if result is some(eased) {
    every rival: Part { meets(rival, eased) == meets_eased(rival, self, part) }
  }

  value = part.cells[@column].value
  condition: Condition = match (@condition, value) {
    (_, :missing) => return none
    (:one_of(allowed), _) => :one_of(allowed + [value])
    (:none_of(barred), _) => :none_of(barred.filter(choice => choice != value))
    (_, :word(_)) => return none
    (:at_least(_) | :above(_), :number(x)) => :at_least(x)
    (:at_most(_) | :below(_), :number(x)) => :at_most(x)
    (:between(low, high), :number(x)) => if x < low { :between(x, high) } else { :between(low, x) }
  }

  Requirement { ..self, condition }
}

// Says whether the two are one requirement, though they may list its values in different orders,
// and only one may be firm.
pub fn Requirement.repeats(self, earlier: Requirement) -> Bool {
  // Leaving out a repeat never lets another part through.
  claim if result {
    every part: Part { meets(part, self) == meets(part, earlier) }
  }

  if @column != earlier.column { return false }
  match (@condition, earlier.condition) {
    (:one_of(a), :one_of(b)) | (:none_of(a), :none_of(b)) =>
      a.all(value => b.has(value)) and b.all(value => a.has(value))
    else => @condition == earlier.condition
  }
}

// An operator comes before any that it starts with.
table Operator | symbol: Str {
  at_least     | ">="
  above        | ">"
  at_most      | "<="
  below        | "<"
  differs      | "!="
  equals       | "="
}

fn parse_limit(stock: Catalog, column: Size, text: Str) -> Number {
  stock.refuse_words(column)
  limit = unicode.trim(text)
  cells.parse_number(limit) else fail BadInput { message: "\"{limit}\" isn't a number" }
}

fn parse_choices(stock: Catalog, column: Size, text: Str) -> List<Value> {
  var choices = List<Value>()
  for choice in text.split('|') {
    word = unicode.trim(choice)
    if word.is_empty() { fail BadInput { message: "a value is missing" } }
    choices.push(
      if stock.has_numbers(column) {
        :number(parse_limit(stock, column, word))
      } else {
        :word(word)
      }
    )
  }

  choices
}

fn parse_range_or_choices(stock: Catalog, column: Size, text: Str) -> Condition {
  (from, some(to)) = text.cut_text("..") else return :one_of(parse_choices(stock, column, text))
  words = stock.words_in(column)
  lists_a_word = text.split('|').any(choice => words.has(unicode.trim(choice)))
  if lists_a_word or cells.parse_number(unicode.trim(from)) is none {
    return :one_of(parse_choices(stock, column, text))
  }

  low = parse_limit(stock, column, from)
  if to.starts_with(".") {
    fail BadInput { message: "a range has two dots, as in 0..0.5 or 0..100" }
  }

  high = parse_limit(stock, column, to)
  if low > high { fail BadInput { message: "the range runs backward" } }
  :between(low, high)
}

pub fn parse(stock: Catalog, text: Str) -> Requirement {
  symbols = Operator.all.map(operator => copy operator.symbol)
  (column, wanted) = column_names.cut(stock.attributes, text, symbols)
    else fail BadInput { message: "expected a column, one of >= > <= < = != and a value" }
  operator = Operator.all.first_where(it => wanted.starts_with(it.symbol))
    else panic("the text was cut at an operator")
  rest = wanted[operator.symbol.size..]
  condition: Condition = match operator {
    :at_least => :at_least(parse_limit(stock, column, rest))
    :above => :above(parse_limit(stock, column, rest))
    :at_most => :at_most(parse_limit(stock, column, rest))
    :below => :below(parse_limit(stock, column, rest))
    :differs => :none_of(parse_choices(stock, column, rest))
    :equals => parse_range_or_choices(stock, column, rest)
  }

  Requirement { column, condition }
}

pub fn Condition.describe(self) -> Text {
  match self {
    :at_least(limit) => "≥ {limit}"
    :above(limit) => "> {limit}"
    :at_most(limit) => "≤ {limit}"
    :below(limit) => "< {limit}"
    :between(low, high) => "{low} to {high}"
    :one_of(allowed) => allowed.map(value => value.label()).join(" or ")
    :none_of(barred) => barred.map(value => "not {value.label()}").join(" and ")
  }
}

pub fn Requirement.describe(self, stock: Catalog) -> Text {
  attribute = stock.attributes[@column]
  attribute.with_unit("{attribute.name} {@condition.describe()}")
}
