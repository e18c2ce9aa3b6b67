// Helpers for the tests that don't run main. Most take a catalog through the program's own steps.
import ./brief { Request }
import ./catalog { Catalog }
import ./chart
import ./csv_rows
import ./plot { Plot }
import ./study { Study }
import ./survey { Survey }

pub fn catalog_of(csv: Str, own_marks: [Text] = []) -> Catalog {
  catalog.parse(csv_rows.read(csv, own_marks), own_marks)
}

pub fn studied(csv: Str, request: Request = Request {}, own_marks: [Text] = []) -> Study {
  stock = catalog_of(csv, own_marks)
  Study(stock, brief.parse(stock, request))
}

pub fn study_of(survey: Survey) -> Study {
  studied(survey.csv(), survey.request(), survey.own_marks)
}

pub fn chart_of(facts: Study, advises: Bool = false, better_up: Bool = false) -> Text {
  chart.draw("Parts", facts, Plot(facts.stock, facts.asked, better_up), advises)
}

pub fn drawn(csv: Str, request: Request = Request {}, advises: Bool = false) -> Text {
  chart_of(studied(csv, request), advises)
}

const punctuation: List<Text> = ["", "=", "!=", "<", "<=", ">", ">=", "..", "...", " ", "(", ")"]

// Tries each thing that an option could mistake for its own syntax.
pub fn any_punctuation() -> Text { punctuation[each(0..punctuation.size)] }
