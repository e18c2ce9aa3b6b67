import csv
import ./brief { Request }
import ./helpers { studied, study_of }
import ./survey { Survey, any_survey, name_of }

fn Survey.line(self, part: Int, verdict: Str) -> Text {
  number = @finalists().find(part).map(place => "{place + 1}") else ""
  failed = @failures(part).map(need => @wording(need)).join("; ")
  winner = if verdict == "beaten" { "{@winner_over(part)}" } else { "" }
  outdone = if verdict == "worth a look" { @outdone_by(part).map(n => "{n}").join(" ") } else { "" }
  values = List.filled_by(@columns.size, column => {
    level = @rows[part][column]
    if level == 0 { "" } else { @columns[column].kind.cell(level) }
  })

  "{name_of(part)},{verdict},{number},{failed},{winner},{outdone},{values.join(",")}\n"
}

test "the whole table matches a plain model" (seed: u64) {
  survey = any_survey(seed)
  advised = survey.worth_a_look()
  unsuitable = survey.parts()
    .filter(part => not survey.failures(part).is_empty() and survey.near_miss(part) is none)
  lines = survey.finalists().map(part => survey.line(part, "finalist"))
    + survey.beaten().map(part => survey.line(part, "beaten"))
    + advised.map(part => survey.line(part, "worth a look"))
    + survey.near_misses()
      .filter(part => not advised.has(part))
      .map(part => survey.line(part, "near miss"))
    + unsuitable.map(part => survey.line(part, "unsuitable"))
  attributes = survey.columns.map(column => column.heading()).join(",")
  expect write(study_of(survey))
    == "Part,Verdict,Number,Fails,Beaten by,Beats,{attributes}\n{lines.join("")}"
}

test "only a field with a comma, a quote or a line break is quoted" {
  field = each(
    "\"a,b\"",
    "\"1/2\"\"\"",
    "\"a\nb\"",
    "\"a\rb\"",
    "\"a\r\nb\"",
    "a; b\tc",
    "=A1",
    "\u{feff}a",
  )
  expect write(studied("Code,{field}\n{field},{field}\n"))
    == "Part,Verdict,Number,Fails,Beaten by,Beats,{field}\n{field},finalist,1,,,,{field}\n"
}

test "a failed requirement is quoted like any other field, and values are trimmed" {
  expect write(studied("Part,Fit\n a ,\" H7 \"\n", Request { must: ["fit=1,5\""] })).lines()[1]
    == `a,unsuitable,,"Fit 1,5""",,,H7`
}

test "any text reads back as it was" (first: Text, second: Text) {
  expect csv.rows(line(["a", first, second]), ',') == [["a", first, second]]
}
