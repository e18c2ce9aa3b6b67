import csv
import ./brief { Request }
import ./helpers { chart_of, drawn, study_of }
import ./picture { texts }
import ./sheet
import ./survey { any_survey, name_of }

fn spaced(numbers: [Int]) -> Text { numbers.map(number => "{number}").join(" ") }

test "the two tables match a plain model, and an empty one is left out" (seed: u64) {
  survey = any_survey(seed)
  svg = chart_of(study_of(survey), advises: true)
  expect picture.rows(svg, "Worth a look") == survey.worth_a_look().map(part => {
    outdone = survey.outdone_by(part)
    [name_of(part)]
      + List.filled_by(survey.columns.size, i => survey.columns[i].kind.cell(survey.rows[part][i]))
      + [
        survey.wording(survey.failures(part)[0]),
        if outdone.is_empty() { "none" } else { spaced(outdone) },
      ]
  })

  expect picture.rows(svg, "Beaten").map(row => row.join(" by "))
    == survey.beaten().map(part => "{name_of(part)} by {survey.winner_over(part)}")

  var sections: List<Text> = ["Finalists"]
  if not survey.worth_a_look().is_empty() { sections.push("Worth a look") }
  if not survey.beaten().is_empty() { sections.push("Beaten") }
  if not survey.near_misses().is_empty() { sections.push("Near misses") }
  expect texts(svg, "section") == sections
  expect texts(svg, "miss") == survey.near_misses().map(name_of)
}

test "the chart and the CSV agree on every part" (seed: u64) {
  survey = any_survey(seed)
  facts = study_of(survey)
  svg = chart_of(facts, advises: true)
  rows = csv.rows(sheet.write(facts), ',')[1..]
  expect rows.filter(row => row[1] == "finalist").map(row => "{row[2]} {row[0]}")
    == picture.rows(svg, "Finalists").map(row => "{row[0]} {row[1]}")
  expect rows.filter(row => row[1] == "beaten").map(row => "{row[0]} {row[4]}")
    == picture.rows(svg, "Beaten").map(row => row.join(" "))
  expect rows.filter(row => row[1] == "worth a look").map(row => "{row[0]},{row[3]},{row[5]}")
    == picture.rows(svg, "Worth a look")
      .map(row => copy "{row[0]},{row.last_items(2).join(",")}".trim_suffix("none"))
  expect rows
      .filter(row => row[1] == "worth a look" or row[1] == "near miss")
      .map(row => row[0])
      .sorted()
    == texts(svg, "miss").sorted()
  expect rows.filter(row => row[1] == "unsuitable").map(row => row[0]).sorted()
    == picture.lines(svg)
      .filter(line => line.class == "unsuitable")
      .map(line => line.title)
      .sorted()
}

test "long lists wrap, and nothing in the tables overlaps or leaves the page" {
  count = each(1, 30, 300)
  fits = List.filled_by(count, i => "fit{i}")
  long_name = "NU".repeat(each(1, 100))
  text = "Part,Fit,Price\n"
    + "twin,fit0,2\n".repeat(count)
    + "{long_name},fit0,3\n".repeat(count)
    + "{long_name},other,1\n".repeat(3)
  svg = drawn(text, Request { need: ["fit={fits.join("|")}"], low: ["price"] }, advises: true)
  outdone = spaced(List.filled_by(count, place => place + 1))
  expect picture.rows(svg, "Worth a look").map(row => row.join(","))
    == List.filled(3, "{long_name},other,1,Fit {fits.join(" or ")},{outdone}")
  expect picture.rows(svg, "Beaten").size == count

  shown = picture.placed(svg, "Worth a look") + picture.placed(svg, "Beaten")
  expect picture.clashes(svg, shown) == []
  expect shown.all(it => it.text == long_name or it.right - it.left <= 260.0)
}
