// All that a buyer asks for: what a part has to meet, and what makes one better than another.
import ./bad_input { BadInput }
import ./catalog { Catalog }
import ./preference { Preference }
import ./requirement { Requirement }

// The values of the command's options, as they were typed.
pub data Request {
  must: List<Text> = [],
  need: List<Text> = [],
  high: List<Text> = [],
  low: List<Text> = [],
  rank: List<Text> = [],
}

pub data Brief { needs: List<Requirement>, preferences: List<Preference> }

// Parses each value that one option was given. A refusal names the option and the value.
fn parse_each<T>(option: Str, texts: [Text], parse_one: fn(Str) -> T fails BadInput) -> List<T> {
  texts.map(text => parse_one(text) catch e {
    fail BadInput { message: "--{option} '{text}': {e.message}" }
  })
}

// A requirement that's given twice counts once, or no part could be a near miss by failing it.
// The firm ones come first, so one that's given both ways is firm.
fn parse_needs(stock: Catalog, request: Request) -> List<Requirement> {
  firm = parse_each("must", request.must, text => requirement.parse(stock, text))
  others = parse_each("need", request.need, text => requirement.parse(stock, text))
  var needs = List<Requirement>()
  for need in firm.map(need => Requirement { ..need, is_firm: true }) + others {
    if not needs.any(earlier => need.repeats(earlier)) { needs.push(need) }
  }

  needs
}

fn parse_preferences(stock: Catalog, request: Request) -> List<Preference> {
  given = parse_each("high", request.high, text => preference.parse_direction(stock, text, :higher))
    + parse_each("low", request.low, text => preference.parse_direction(stock, text, :lower))
    + parse_each("rank", request.rank, text => preference.parse_ranking(stock, text))
  var preferences = List<Preference>()
  for preference in given { preferences.push_unique(preference) }

  for column, attribute in stock.attributes {
    if preferences.count(preference => preference.column == column) > 1 {
      fail BadInput { message: "the preferences for {attribute.name} disagree" }
    }
  }

  preferences
}

pub fn parse(stock: Catalog, request: Request) -> Brief {
  Brief { needs: parse_needs(stock, request), preferences: parse_preferences(stock, request) }
}

pub fn Brief.needs_for(self, column: Size) -> List<Requirement> {
  @needs.filter(need => need.column == column)
}

pub fn Brief.preference_for(self, column: Size) -> Preference? {
  @preferences.first_where(preference => preference.column == column)
}
