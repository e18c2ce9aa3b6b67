import ./brief { Request }
import ./helpers { catalog_of }

// Each list has ways to write, or to mention, the same thing.
const spellings: List<List<Text>> = [
  ["cast iron", "Cast Iron", "CAST IRON", "cast  iron", "cast\u{a0}iron", "cast iron\u{200b}"],
  ["émail", "e\u{301}mail", "Émail"],
  ["20", "20.0", "+20", "2e1", "020"],
  ["0", "-0", "0.00"],
  ["2RS", "２ＲＳ", "2rs"],
  ["2RS1"],
]

fn warnings_for(words: [Text], named: Str) -> List<Text> {
  stock = catalog_of("Part,Kind\nz,other\n" + words.map(word => "p,{word}\n").join(""))
  request = each(
    Request { need: ["kind={named}"] },
    Request { need: ["kind!={named}"] },
    Request { rank: ["kind={named.replace("|", ">")}"] },
  )
  about_brief(stock, brief.parse(stock, request))
}

test "a word is warned of once if it's another spelling of one that was named, and else never" {
  group = spellings[each(0..spellings.size)]
  named = group[each(0..group.size)]
  all = spellings.flat_map(words => words)
  expect warnings_for(all + all, named) == group
    .filter(word => word != named)
    .map(word => "Kind has \"{word}\", which doesn't count as \"{named}\"")
}

test "naming every spelling leaves nothing to warn of" {
  group = spellings[each(0..spellings.size)]
  expect warnings_for(group, group.join("|")) == []
}

test "a cell that lists a named word among others is warned of" {
  expect warnings_for(["2RS", "ZZ", "ZZ | 2RS"], "2RS")
    == ["Kind has \"ZZ | 2RS\", which doesn't count as \"2RS\""]
}
