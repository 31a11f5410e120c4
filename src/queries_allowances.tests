// The `Check:` lines about rates, allowances and tax.
import server/scenarios { run_command }
import ./fixtures { Files }
import ./main { printed, with_tour }
import ./queries { asked, whole_tour }
import ./report
import ./spans { calendar_year }
import ./weeks { montreal_week, new_year_salary, new_year_week, week_heading, week_salary }
import ./worlds { offsets }

test "rates for a city that's never visited are pointed out to whoever may have lost them"
    with scenarios {
  files = Files {
    rules: """
      jurisdiction,city,from,counting,daily_allowance,travel_allowance
      US-NY,,,any_part,68,51
      US-NY,NYC,,,92,69
      US-NY,nyc,2027-03-04,,96,72
      CA-QC,,,midnight,72,54
      CA-QC,Laval,,,80,60
      """,
    itinerary: montreal_week.itinerary.replace("Montréal,CA-QC", "New York,US-NY"),
    cast: "Ada,New York,US-NY,,\nLuc,Montréal,CA-QC,,",
    payslips: week_salary("Ada") + week_salary("Luc"),
  }

  with_tour(files, () => {
    expect run_command("tour") == printed("""
      {week_heading("Ada")}
      US-NY             6     6  1,200.00  0.00  1,200.00            0        0.00
        New York        6     6  1,200.00  0.00  1,200.00            0        0.00
      Total             6     6  1,200.00  0.00  1,200.00            0        0.00

      No day limit applies.


      {week_heading("Luc", home: "Montréal (CA-QC)")}
      CA-QC             1     1    200.00  0.00    200.00            0        0.00
        Montréal        1     1    200.00  0.00    200.00            0        0.00
      US-NY             6     5  1,000.00  0.00  1,000.00            6      374.00
        New York        6     5  1,000.00  0.00  1,000.00            6      374.00
      Total             6     6  1,200.00  0.00  1,200.00            6      374.00

      No day limit applies.
      Check: rules.csv, line 3 has rates for NYC (US-NY), which isn't on the itinerary.
      """)
  })
}

test "unused rates are listed in their file's order, with their first row's spelling" {
  more_rules = """
    uk,Londres,2027-06-01,,1,1
    MA,Cámbridge,,,1,1
    UK,Boston,,,1,1
    MA,Cambridge,2027-06-01,,1,1
    MA,,2027-06-01,,1,1
    """
  expect report.remarks(Files { more_rules, payslips: whole_tour }.statement()) == [
    "Check: rules.csv, line 5 has rates for Londres (UK), which isn't on the itinerary.",
    "Check: rules.csv, line 6 has rates for Cámbridge (MA), which isn't on the itinerary.",
    "Check: rules.csv, line 7 has rates for Boston (UK), which isn't on the itinerary.",
  ]
}

test "rates aren't unused just because the itinerary has other accents" {
  files = Files {
    more_rules: "MA,Bóston,,,1,1",
    absences: "Ann,2026-12-29,,sick,Salem,MA",
    payslips: whole_tour,
  }

  expect report.remarks(files.statement()) == []
}

test "a day that no allowance line includes is pointed out in its own year" {
  payslips = "{whole_tour}Ann,2028-01-07,allowance,2026-12-28,2027-01-02,0.01,,"
  late = "Check: payslips.csv, line 3 is paid on 2028-01-07, but runs from 2026-12-28."
  expect asked(payslips, calendar_year(2026))
    == ["Check: no allowance line covers 1 day (2026-12-27), worth 50.00.", late]
  expect asked(payslips, calendar_year(2027))
    == ["Check: no allowance line covers 2 days (2027-01-03 to 2027-01-04), worth 175.00.", late]
  expect asked(payslips, calendar_year(2028)) == [late]
}

test "a day whose allowance is 0.00 needs no line, and doesn't place one" {
  files = Files {
    more_rules: "FR,,,midnight,608,0",
    itinerary: "2026-12-26,2027-01-05,show,Paris,FR",
    payslips: "{whole_tour}Ann,2027-01-07,allowance,2026-12-25,{each("2026-12-25", "2026-12-26")},50,,",
  }

  expect report.remarks(files.statement()) == [
    "Check: payslips.csv, line 3 covers no allowance, so it's placed at home.",
    "Check: no allowance line covers 10 days (2026-12-27 to 2027-01-05), worth 6,080.00.",
  ]
}

test "tax without earnings is pointed out, unless it's national, for home or refunded" {
  taxes = ["1200,London,UK", "5,,US", "5,Buffalo,NY", "5,,MA", "-5,Boston,MA"].map(
    cells => "Ann,2028-01-07,tax,2026-12-26,,{cells}\n"
  )
  files = Files { more_rules: "US,,,any_part,0,0", payslips: whole_tour + taxes.join("") }
  late = offsets(3, 7).map(
    line => "Check: payslips.csv, line {line} is paid on 2028-01-07, but runs from 2026-12-26."
  )
  expect report.remarks(files.statement()) == late
  expect report.remarks(files.statement(calendar_year(2028)))
    == ["Check: 1,200.00 was withheld for UK, where nothing was earned."] + late
}

test "allowances and tax that look wrong are pointed out, to just their own performer"
    with scenarios {
  files = Files {
    ..new_year_week,
    cast: "Ada,New York,US-NY,,\nBo,Albany,US-NY,,2026-12-30",
    payslips: """
      {new_year_salary}
      Bo,2027-01-07,salary,2026-12-28,2026-12-30,600.00,,
      Bo,2027-01-07,allowance,2026-12-29,2026-12-29,100.00,,
      Bo,2027-01-07,allowance,2026-12-31,2027-01-03,50.00,,
      Bo,2027-01-14,allowance,2026-12-29,2026-12-29,-30.00,,
      Bo,2027-01-07,tax,2026-12-28,2026-12-30,40.00,,CA-ON
      Bo,2027-01-07,tax,2026-12-28,2026-12-30,40.00,,CA-ON
      Bo,2027-01-07,tax,2026-12-28,2026-12-30,25.00,,US-NY
      """,
  }

  with_tour(files, () => {
    expect run_command("tour") == printed("""
      == Ada ==
      Home: New York (US-NY)
      Period: the whole tour
      Days: 4 show, 3 travel
      Pay received: 1,400.00

      Place       Present  Duty    Salary  Fees  Earnings  Allow. days  Allowances
      CA-ON             3     3    600.00  0.00    600.00            4      266.00
        Toronto         3     3    600.00  0.00    600.00            4      266.00
      US-MA             4     3    600.00  0.00    600.00            3      220.00
        Boston          4     3    600.00  0.00    600.00            3      220.00
      US-NY             2     1    200.00  0.00    200.00            0        0.00
        New York        2     1    200.00  0.00    200.00            0        0.00
      Total             7     7  1,400.00  0.00  1,400.00            7      486.00

      No day limit applies.


      == Bo ==
      Home: Albany (US-NY)
      Period: the whole tour
      Days: 2 show, 1 travel, 1 off tour
      Pay received: 600.00

      Place     Present  Duty  Salary  Fees  Earnings  Allow. days  Allowances
      US-MA           4     3  600.00  0.00    600.00            3      220.00
        Boston        4     3  600.00  0.00    600.00            3      220.00
      US-NY           2     0    0.00  0.00      0.00            0        0.00
        Albany        2     0    0.00  0.00      0.00            0        0.00
      Total           4     3  600.00  0.00    600.00            3      220.00

      Place     Earnings  Allow. paid  Covered  Excess  Withheld
      CA-ON         0.00         0.00     0.00    0.00     80.00
      US-MA       600.00        70.00    80.00  -10.00      0.00
        Boston    600.00        70.00    80.00  -10.00      0.00
      US-NY         0.00        50.00     0.00   50.00     25.00
        Albany      0.00        50.00     0.00   50.00      0.00
      Total       600.00       120.00    80.00   40.00    105.00

      No day limit applies.
      Check: payslips.csv, line 8 repeats line 7. Both are counted.
      Check: payslips.csv, line 5 covers no allowance, so it's placed at home.
      Check: no allowance line covers 2 days (2026-12-28 to 2026-12-30), worth 140.00.
      Check: 80.00 was withheld for CA-ON, where nothing was earned.
      """)
  })
}
