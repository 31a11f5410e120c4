import server/scenarios { CommandResult, run_command }
import ./fixtures { Files, date, new_york }
import ./main { printed, with_tour }
import ./spans { all_time, calendar_year }
import ./weeks { new_year_salary, new_year_week, returns_header, settlement_header }

fn shares(amount: Money, from: Str, to: Str, files: Files = Files {}) -> List<Text> {
  dates = Span { first: date(from), last: date(to) }
  share(amount, dates, files.statement().ledger.allowances, new_york)
    .map(portion => "{portion.place.city} {portion.amount}")
}

test "a line is shared by the amounts earned, and not by the days" {
  expect shares(290, "2026-12-29", "2026-12-30") == ["Boston 140.00", "London 150.00"]
}

test "odd cents go to the largest remainder, and a negative line takes the same cents back" {
  expect shares(1, "2026-12-29", "2026-12-30") == ["Boston 0.48", "London 0.52"]
  expect shares(-1, "2026-12-29", "2026-12-30") == ["Boston -0.48", "London -0.52"]
}

// A day that begins elsewhere earns 0.00, and the others earn `daily`.
fn there_and_back(daily: Money) -> Files {
  itinerary = """
    2027-03-01,2027-03-02,show,Paris,FR
    2027-03-03,2027-03-04,show,Lyon,FR
    2027-03-05,,travel,Paris,FR
    2027-03-06,2027-03-07,show,Lyon,FR
    2027-03-08,2027-03-09,show,Paris,FR
    """
  Files { itinerary, more_rules: "FR,,,midnight,{daily},0" }
}

test "a tied cent goes to the city whose allowance came first in the line's own dates" {
  files = there_and_back(10)
  expect shares(0.01, "2027-03-02", "2027-03-04", files) == ["Paris 0.01", "Lyon 0.00"]
  expect shares(0.01, "2027-03-07", "2027-03-09", files) == ["Lyon 0.01", "Paris 0.00"]

  // Paris's first allowance here is 0.00.
  expect shares(0.01, "2027-03-05", "2027-03-09", files) == ["Paris 0.01", "Lyon 0.00"]
}

test "the largest amount is shared by the largest rates, over all of time" {
  expect shares(-10_000_000_000, "0000-01-01", "9999-12-31", there_and_back(10_000_000_000))
    == ["Paris -5000000000.00", "Lyon -5000000000.00"]
}

test "a line whose dates earned nothing is whole at home" {
  expect shares(50, "2027-01-05", "2030-01-01") == ["New York 50.00"]
  expect shares(50, "2027-03-01", "2027-03-09", there_and_back(0)) == ["New York 50.00"]
}

test "a date is covered from when a line above zero is paid for it, and only once" {
  (amount, in_2026, in_2027) = each(
    ("175", "31 1", "30 2"),
    ("0.01", "31 1", "30 2"),
    ("0", "", "30 31 1 2"),
    ("-175", "", "30 31 1 2"),
  )
  files = Files {
    payslips: """
      Ann,2027-01-07,allowance,2026-12-30,2027-01-02,350,,
      Ann,2026-12-24,allowance,2026-12-31,2027-01-01,{amount},,
      Ann,2026-12-01,tax,2026-12-26,2027-01-05,10,,UK
      """,
  }

  (period, days) =
    each((calendar_year(2026), in_2026), (calendar_year(2027), in_2027), (all_time, "30 31 1 2"))
  earned = files.statement().ledger.allowances
  expect covered(earned, files.tour().slip_lines[0], period).map(day => day.amount.units)
    == earned.map(day => if days.words().has("{day.date.day}") { day.amount.units } else { 0 })
}

test "days that an advance covered last year aren't covered again this year" with scenarios {
  payslips = """
    {new_year_salary}
    Ada,2027-01-07,allowance,2026-12-28,2027-01-03,243.00,,
    Ada,2026-12-24,allowance,2026-12-29,2027-01-01,300.00,,
    """
  with_tour(Files { ..new_year_week, payslips }, () => {
    expect run_command("tour --year 2026 --csv settlement") == printed("""
      {settlement_header}
      Ada,Toronto,CA-ON,0.00,136.18,133.00,3.18,0.00
      Ada,Boston,US-MA,0.00,163.82,160.00,3.82,0.00
      """)
    expect run_command("tour --year 2027 --csv settlement") == printed("""
      {settlement_header}
      Ada,Toronto,CA-ON,600.00,133.00,133.00,0.00,0.00
      Ada,Boston,US-MA,600.00,110.00,60.00,50.00,0.00
      Ada,New York,US-NY,200.00,0.00,0.00,0.00,0.00
      """)
  })
}

test "an allowance that's taken back and paid again is covered in the year when it's kept"
    with scenarios {
  payslips = """
    {new_year_salary}
    Ada,2026-12-24,allowance,2026-12-28,2027-01-03,972.00,,
    Ada,2026-12-28,allowance,2026-12-28,2027-01-03,-972.00,,
    Ada,2027-01-07,allowance,2026-12-28,2027-01-03,972.00,,
    Ada,2027-01-14,allowance,2026-12-28,2027-01-03,-243.00,,
    """
  with_tour(Files { ..new_year_week, payslips }, () => {
    expect run_command("tour --year 2026 --csv returns") == printed(returns_header)
    expect run_command("tour --year 2027 --csv settlement") == printed("""
      {settlement_header}
      Ada,Toronto,CA-ON,600.00,399.00,266.00,133.00,0.00
      Ada,Boston,US-MA,600.00,330.00,220.00,110.00,0.00
      Ada,New York,US-NY,200.00,0.00,0.00,0.00,0.00
      """)
  })
}

test "next year's reversal uncovers days in that year, unless another line has them"
    with scenarios {
  payslips = """
    {new_year_salary}
    Ada,2026-12-24,allowance,2026-12-28,2027-01-03,972.00,,
    Ada,2027-01-07,allowance,2026-12-28,2027-01-03,-972.00,,
    Ada,2026-12-31,allowance,2026-12-29,2026-12-29,10.00,,
    """
  with_tour(Files { ..new_year_week, payslips }, () => {
    expect run_command("tour --year 2026 --csv settlement") == CommandResult {
      exit_code: 0,
      stdout: """
        {settlement_header}
        Ada,Toronto,CA-ON,0.00,532.00,266.00,266.00,0.00
        Ada,Boston,US-MA,0.00,450.00,220.00,230.00,0.00

        """,
      stderr: "Ada: Check: no allowance line covers 3 days (2026-12-28 to 2026-12-31), worth 197.00.\n",
    }

    expect run_command("tour --year 2027 --csv settlement") == CommandResult {
      exit_code: 0,
      stdout: """
        {settlement_header}
        "Ada","Toronto","CA-ON","600.00","-532.00","-266.00","-266.00","0.00"
        "Ada","Boston","US-MA","600.00","-440.00","-140.00","-300.00","0.00"
        Ada,New York,US-NY,200.00,0.00,0.00,0.00,0.00

        """,
      stderr: "Ada: Check: no allowance line covers 3 days (2027-01-01 to 2027-01-03), worth 209.00.\n",
    }
  })
}
