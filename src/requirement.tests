import random
import ./helpers { catalog_of }

const bearings = """
  Part,Load (kN),Material,Seal
  a,10,steel,
  b,20.0,ceramic,
  c,30,plastic,
  blank,,,
  """

// Returns the names of the parts that meet a requirement, or else why it's refused.
fn matching(text: Str) -> Text {
  stock = catalog_of(bearings)
  need = parse(stock, text) catch e { return e.message }
  stock.parts.filter(part => need.is_met_by(part)).map(part => part.name).join(" ")
}

test "each operator is exact at its limit, and none accepts a missing value" {
  expect matching("load>=20") == "b c"
  expect matching("load>20") == "c"
  expect matching("load<=20") == "a b"
  expect matching("load<20") == "a"
  expect matching("load=20") == "b"
  expect matching("load!=20") == "a c"
  expect matching("load=10|30") == "a c"
  expect matching(" Load (kN) = 10 .. 20 ") == "a b"
  expect matching("load=-5..1e1") == "a"
  expect matching("material = steel | ceramic") == "a b"
  expect matching("material!=plastic|ceramic") == "a"
  expect matching(each("seal=rubber", "seal!=rubber", "seal<5", "seal=1..2", "material=n/a")) == ""
}

test "a requirement that can't be understood is refused" {
  expect matching("load") == "expected a column, one of >= > <= < = != and a value"
  expect matching("load>=20kN") == "\"20kN\" isn't a number"
  expect matching("load=heavy") == "\"heavy\" isn't a number"
  expect matching("load!=10..20") == "\"10..20\" isn't a number"
  expect matching("load=20..10") == "the range runs backward"
  expect matching(each("material=", "material!=steel|")) == "a value is missing"
  expect matching(each("material<5", "material=1..5"))
    == "Material isn't a column of numbers, since a has \"steel\""
}

expect matching("load=0...100") == "a range has two dots, as in 0..0.5 or 0..100"

test "a range means the numbers that were typed, and is refused if the dots leave any doubt" {
  numbers: List<(Text, Number)> = [
    ("-40", -40.0),
    ("-.5", -0.5),
    ("0", 0.0),
    ("0.", 0.0),
    (".25", 0.25),
    ("0.5", 0.5),
    ("+5", 5.0),
    ("120", 120.0),
    ("1e3", 1000.0),
  ]
  (from, low) = numbers[each(0..numbers.size)]
  (to, high) = numbers[each(0..numbers.size)]
  dots = each("..", " .. ", "...", " ... ", "....")
  stock = catalog_of(bearings)
  typed = "load={from}{dots}{to}"
  if typed.contains("...") or low > high {
    expect parse(stock, typed) fails BadInput { .. }
  } else {
    expect parse(stock, typed).condition == :between(low, high)
  }
}

fn described(text: Str) -> Text {
  stock = catalog_of(bearings)
  parse(stock, text).describe(stock)
}

expect described("load>=20") == "Load ≥ 20 kN" and described("load>20") == "Load > 20 kN"
expect described("load<=2.5") == "Load ≤ 2.5 kN" and described("load<2.5") == "Load < 2.5 kN"
expect described("load=10..20") == "Load 10 to 20 kN"
expect described("material=steel|ceramic") == "Material steel or ceramic"
expect described("material!=plastic") == "Material not plastic"
expect described("material!=plastic|steel") == "Material not plastic and not steel"

test "any text is either understood or refused" (text: Text) {
  _ = matching(each("", "load", "load=", "material!=") + text)
}

// Returns two runs of digits that differ only in their leading zeros or their last digit.
fn similar_digits(seed: u64) -> (Text, Text) {
  var rng = random.new(seed), start = ""
  for _ in 0..rng.between(0, 24) { start.add_int(rng.below(10)) }
  (last, zeros) = (rng.below(9), "0".repeat(rng.between(1, 3)))
  ("{start}{last}", if rng.chance(0.5) { "{start}{last + 1}" } else { "{zeros}{start}{last}" })
}

test "asking for one part's digits never finds a part with other digits" (seed: u64) {
  (one, other) = similar_digits(seed)
  stock = catalog_of("Part,Code\n{one},{one}\n{other},{other}\n")
  (typed, wanted) =
    each(("={one}", one), ("={other}", other), ("!={one}", other), ("!={other}", one))
  need = parse(stock, "code{typed}")
  expect stock.parts.filter(part => need.is_met_by(part)).map(part => part.name) == [wanted]
}
