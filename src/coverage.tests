import ./fixtures { Files, date, new_york }
import ./spans { all_time, calendar_year }

fn portions(amount: Money, from: Str, to: Str, files: Files = Files {}) -> List<Text> {
  dates = Span { first: date(from), last: date(to) }
  share(amount, dates, files.statement().ledger.allowances, new_york)
    .map(portion => "{portion.place.city} {portion.amount}")
}

test "a line is shared by the amounts earned, and not by the days" {
  expect portions(290, "2026-12-29", "2026-12-30") == ["Boston 140.00", "London 150.00"]
}

test "odd cents go to the largest remainder, and a negative line takes the same cents back" {
  expect portions(1, "2026-12-29", "2026-12-30") == ["Boston 0.48", "London 0.52"]
  expect portions(-1, "2026-12-29", "2026-12-30") == ["Boston -0.48", "London -0.52"]
}

// A day that begins elsewhere earns 0.00, and the others earn `daily`.
fn there_and_back(daily: Money) -> Files {
  itinerary = """
    2027-03-01,2027-03-02,show,Paris,FR
    2027-03-03,2027-03-04,show,Lyon,FR
    2027-03-05,,travel,Paris,FR
    2027-03-06,2027-03-07,show,Lyon,FR
    2027-03-08,2027-03-09,show,Paris,FR
    """
  Files { itinerary, more_rules: "FR,,,midnight,{daily},0" }
}

test "a tied cent goes to the city whose allowance came first in the line's own dates" {
  files = there_and_back(10)
  expect portions(0.01, "2027-03-02", "2027-03-04", files) == ["Paris 0.01", "Lyon 0.00"]
  expect portions(0.01, "2027-03-07", "2027-03-09", files) == ["Lyon 0.01", "Paris 0.00"]

  // Paris's first allowance here is 0.00.
  expect portions(0.01, "2027-03-05", "2027-03-09", files) == ["Paris 0.01", "Lyon 0.00"]
}

test "the largest amount is shared by the largest rates, over all of time" {
  expect portions(-10_000_000_000, "0000-01-01", "9999-12-31", there_and_back(10_000_000_000))
    == ["Paris -5000000000.00", "Lyon -5000000000.00"]
}

test "a line whose dates earned nothing is whole at home" {
  expect portions(50, "2027-01-05", "2030-01-01") == ["New York 50.00"]
  expect portions(50, "2027-03-01", "2027-03-09", there_and_back(0)) == ["New York 50.00"]
}

test "a date is covered from when a line above zero is paid for it, and only once" {
  (amount, in_2026, in_2027) = each(
    ("175", "31 1", "30 2"),
    ("0.01", "31 1", "30 2"),
    ("0", "", "30 31 1 2"),
    ("-175", "", "30 31 1 2"),
  )
  files = Files {
    payslips: """
      Ann,2027-01-07,allowance,2026-12-30,2027-01-02,350,,
      Ann,2026-12-24,allowance,2026-12-31,2027-01-01,{amount},,
      Ann,2026-12-01,tax,2026-12-26,2027-01-05,10,,UK
      """,
  }

  (period, days) =
    each((calendar_year(2026), in_2026), (calendar_year(2027), in_2027), (all_time, "30 31 1 2"))
  earned = files.statement().ledger.allowances
  expect covered(earned, files.tour().slip_lines[0], period).map(portion => portion.amount.units)
    == earned.map(day => if days.words().has("{day.date.day}") { day.amount.units } else { 0 })
}
