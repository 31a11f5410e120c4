// Two short tours, and parts of what they print. Tests of whole commands use variations on them.
import ./fixtures { Files }

// Six days in March.
pub const montreal_week = Files {
  rules: """
    jurisdiction,city,from,counting,daily_allowance,travel_allowance
    US-NY,,,any_part,68,51
    CA-QC,,,midnight,72,54

    """,
  itinerary: """
    2027-03-01,,travel,Montréal,CA-QC
    2027-03-02,2027-03-05,show,Montréal,CA-QC
    2027-03-06,,travel,,
    """,
  cast: "Ada,New York,US-NY,,",
  payslips: week_salary("Ada"),
}

pub fn week_salary(name: Str) -> Text {
  "{name},2027-03-11,salary,2027-03-01,2027-03-06,1200.00,,\n"
}

pub fn week_heading(
  name: Str,
  home: Str = "New York (US-NY)",
  period: Str = "the whole tour",
  pay: Str = "1,200.00",
) -> Text {
  """
    == {name} ==
    Home: {home}
    Period: {period}
    Days: 4 show, 2 travel
    Pay received: {pay}

    Place       Present  Duty    Salary  Fees  Earnings  Allow. days  Allowances
    """
}

pub const new_yorker_rows = """
  CA-QC             5     5  1,000.00  0.00  1,000.00            6      396.00
    Montréal        5     5  1,000.00  0.00  1,000.00            6      396.00
  US-NY             2     1    200.00  0.00    200.00            0        0.00
    New York        2     1    200.00  0.00    200.00            0        0.00
  Total             6     6  1,200.00  0.00  1,200.00            6      396.00
  """

// A week that spans the new year, and is paid in January.
pub const new_year_week = Files {
  rules: """
    jurisdiction,city,from,counting,daily_allowance,travel_allowance
    US-NY,,,any_part,68,51
    US-MA,,,any_part,80,60
    CA-ON,,,midnight,76,57
    US,,,any_part,0,0
    """,
  itinerary: """
    2026-12-28,,travel,Boston,US-MA
    2026-12-29,2026-12-30,show,Boston,US-MA
    2026-12-31,,travel,Toronto,CA-ON
    2027-01-01,2027-01-02,show,Toronto,CA-ON
    2027-01-03,,travel,,
    """,
  cast: "Ada,New York,US-NY,,",
  payslips: """
    {new_year_salary}
    Ada,2027-01-07,allowance,2026-12-28,2027-01-03,600.00,,
    Ada,2027-01-07,tax,2026-12-28,2027-01-03,150.00,,US
    Ada,2027-01-07,tax,2026-12-28,2027-01-03,30.00,,US-MA
    Ada,2027-01-07,tax,2026-12-28,2027-01-03,30.00,,US-NY
    Ada,2027-01-07,tax,2026-12-28,,12.50,New York,US-NY
    """,
}

pub const new_year_salary = "Ada,2027-01-07,salary,2026-12-28,2027-01-03,1400.00,,"

pub const untoured_rules = """

  CA-QC,,,midnight,72,54
  US-OH,,,any_part,60,45
  US-VT,,,any_part,60,45
  """

pub const settlement_header =
  "\u{feff}performer,city,jurisdiction,earnings,allowances_paid,covered,excess,withheld"

pub const returns_header = "\u{feff}performer,jurisdiction,earnings,excess,withheld"
