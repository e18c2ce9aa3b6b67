// All that a buyer asks for: what a part has to meet, and what makes one better than another.
import ./bad_input { BadInput }
import ./catalog { Catalog }
import ./preference { Preference }
import ./requirement { Requirement }

// The values of the command's options, as they were typed.
pub data Request {
  must: List<Text> = [],
  need: List<Text> = [],
  high: List<Text> = [],
  low: List<Text> = [],
  rank: List<Text> = [],
}

pub data Brief { needs: List<Requirement>, counts: List<Preference> }

fn blame(option: Str, text: Str, problem: BadInput) -> BadInput {
  BadInput { message: "--{option} '{text}': {problem.message}" }
}

fn parse_counts(stock: Catalog, request: Request) -> List<Preference> {
  var counts = List<Preference>()
  for text in request.high {
    count = preference.parse_direction(stock, text, :higher) catch e { fail blame("high", text, e) }
    counts.push_unique(count)
  }

  for text in request.low {
    count = preference.parse_direction(stock, text, :lower) catch e { fail blame("low", text, e) }
    counts.push_unique(count)
  }

  for text in request.rank {
    count = preference.parse_ranking(stock, text) catch e { fail blame("rank", text, e) }
    counts.push_unique(count)
  }

  for column, attribute in stock.attributes {
    if counts.count(count => count.column == column) > 1 {
      fail BadInput { message: "the preferences for {attribute.name} disagree" }
    }
  }

  counts
}

// A requirement that's given twice counts once, or no part could be a near miss by failing it.
// The firm ones come first, so one that's given both ways is firm.
pub fn parse(stock: Catalog, request: Request) -> Brief {
  var needs = List<Requirement>()
  for text in request.must {
    need = requirement.parse(stock, text) catch e { fail blame("must", text, e) }
    if not needs.any(earlier => need.repeats(earlier)) {
      needs.push(Requirement { ..need, is_firm: true })
    }
  }

  for text in request.need {
    need = requirement.parse(stock, text) catch e { fail blame("need", text, e) }
    if not needs.any(earlier => need.repeats(earlier)) { needs.push(need) }
  }

  Brief { needs, counts: parse_counts(stock, request) }
}

pub fn Brief.needs_for(self, column: Size) -> List<Requirement> {
  @needs.filter(need => need.column == column)
}

pub fn Brief.preference_for(self, column: Size) -> Preference? {
  @counts.first_where(count => count.column == column)
}
