import ./fixtures { Files }
import ./spans { calendar_year }

fn summary(line: Line) -> Text {
  Figures { duty_days, salary, fees, allowance_days, allowances } = line.figures
  name = line.area.city else line.area.jurisdiction
  "{name} {line.days_present} {duty_days} {salary} {fees} {allowance_days} {allowances}"
}

const payslips = """
  Ann,2027-01-02,salary,2026-12-26,2026-12-31,1000,,
  Ann,2027-01-02,fee,2026-12-28,,90,,
  """

test "each jurisdiction counts presence by its own rule" {
  expect Files { payslips }.statement().jurisdictions.map(summary)
    == ["MA 4 2 400.00 90.00 3 190.00", "NY 4 2 200.00 0.00 0 0.00", "UK 5 5 400.00 0.00 6 550.00"]
}

test "a place has a line for this year's pay even if it was visited last year" {
  expect summary(Files { payslips }.statement(calendar_year(2027)).cities[0])
    == "Boston 0 0 400.00 90.00 0 0.00"
}

test "a journey inside a jurisdiction is in both cities, but is one day of the jurisdiction" {
  statement = Files { itinerary: "2026-03-01,,travel,Buffalo,NY\n2026-03-02,,travel,," }.statement()
  expect statement.cities.map(summary)
    == ["Buffalo 2 1 0.00 0.00 2 120.00", "New York 2 1 0.00 0.00 0 0.00"]
  expect statement.jurisdictions.map(summary) == ["NY 2 2 0.00 0.00 2 120.00"]
}

test "a stay of three nights is four, three or two days, by its jurisdiction's rule" {
  (counting, days_present) = each(("any_part", 4), ("midnight", 3), ("whole_day", 2))
  files = Files {
    more_rules: "FR,,,{counting},1,1",
    itinerary: "2026-03-01,2026-03-03,show,Paris,FR",
  }

  statement = files.statement()
  expect summary(statement.jurisdictions[0]) == "FR {days_present} 3 0.00 0.00 3 3.00"
  expect summary(statement.cities[0]) == "Paris {days_present} 3 0.00 0.00 3 3.00"
}
