import ./brief { Request }
import ./helpers { studied, study_of }
import ./survey { Survey, any_survey }

// Each row is a part's name, its X and its price.
fn advised(rows: Str, need: List<Text>) -> Text {
  facts = studied("Part,X,Price\n{rows.replace(" ", "\n")}", Request { need, low: ["price"] })
  worth_a_look(facts).map(part => facts.stock.parts[part].name).join(" ")
}

test "easing a limit lets in the values between, and the part's own, but none beyond" {
  expect advised("ok,9,9 near,7,5 far,6,6", [each("x>=8", "x>8", "x=8..9")]) == "near"
  expect advised("ok,1,9 near,7,5 far,8,6", [each("x<=6", "x<6", "x=1..6")]) == "near"
  expect advised("ok,9,9 near,7,5 far,6,4", ["x>=8"]) == "near far"
  expect advised("ok,9,9 twin,8,5 twin,8,5 dear,8,6", ["x>8"]) == "twin twin"
}

test "a range is only eased at its nearer end" {
  expect advised("ok,5,9 below,3,5 above,7,1", ["x=4..6"]) == "below above"
}

test "easing a list lets in just the one value" {
  expect advised("ok,5,9 near,6,1 far,7,5 dear,7,6", [each("x=4|5", "x!=6|7")]) == "near far"
}

test "no easing lets in a missing value, so such a part isn't advised and beats nobody" {
  expect advised("ok,9,9 unknown,,1 near,7,5", [each("x>=8", "x=9", "x!=7")]) == "near"
}

test "the other requirements stay as they are, even on the same column" {
  expect advised("ok,9,9 barred,7,1 far,6,5", ["x>=8", "x!=7"]) == "far"
  expect advised("ok,9,9 cheap,9,1 near,7,5", ["x>=8", "price>2"]) == "near cheap"
}

test "with no finalist, or with no preference, a near miss can still be worth a look" {
  expect advised("near,7,5 far,6,6", ["x>=8"]) == "near"
  expect worth_a_look(studied("Part,X\nfar,1\nok,3\nnear,2\n", Request { need: ["x>2"] })) == [2, 0]
}

test "the advice is what easing each requirement and starting again would give" (seed: u64) {
  survey = any_survey(seed)
  facts = study_of(survey)
  expect worth_a_look(facts).map(part => Int(part)) == survey.worth_a_look()
}

test "a beaten part gets the first finalist that beats it, and a prospect all that it beats" {
  csv =
    "Part,Load,Price,X\nworst,1,9,1\ncheap,2,2,1\nstrong,5,5,1\nweak,1,3,1\nboth,5,2,0\ntie,2,2,2\n"
  facts = studied(csv, Request { need: ["x=1"], high: ["load"], low: ["price"] })
  expect facts.finalists() == [2, 1]
  expect losses(facts) == [Loss { part: 0, winner: 0 }, Loss { part: 3, winner: 1 }]
  expect prospects(facts)
    == [Prospect { part: 4, outdone: [0, 1] }, Prospect { part: 5, outdone: [] }]
}

test "who beats whom matches a plain model" (seed: u64) {
  survey = any_survey(seed)
  facts = study_of(survey)
  expect losses(facts).map(loss => (Int(loss.part), loss.winner + 1))
    == survey.beaten().map(part => (part, survey.winner_over(part)))
  expect prospects(facts).map(prospect => prospect.outdone.map(place => place + 1))
    == survey.worth_a_look().map(part => survey.outdone_by(part))
}

test "the surveys have near misses of every kind that are worth a look, and that aren't" {
  all = List.filled_by(1000, seed => Survey(u64(seed)))
  (sign, is_worth) = (each("≥ ", "> ", "≤ ", "< ", " to ", " or ", "not "), each(true, false))
  expect all.count(survey => survey.near_misses().any(part => {
    survey.near_miss(part) is some(need)
      and need.wording.contains(sign)
      and survey.rows[part][need.column] != 0
      and survey.worth_a_look().has(part) == is_worth
  })) >= 10
}
