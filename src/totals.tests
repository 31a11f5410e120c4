import server/scenarios { run_command }
import ./fixtures { Files }
import ./main { printed, with_tour }
import ./spans { calendar_year }
import ./weeks { new_year_salary, new_year_week }

fn summary(row: TotalsRow) -> Text {
  Figures { duty_days, salary, fees, allowance_days, allowances } = row.figures
  name = row.area.city else row.area.jurisdiction
  "{name} {row.days_present} {duty_days} {salary} {fees} {allowance_days} {allowances}"
}

const payslips = """
  Ann,2027-01-02,salary,2026-12-26,2026-12-31,1000,,
  Ann,2027-01-02,fee,2026-12-28,,90,,
  """

test "each jurisdiction counts presence by its own rule" {
  expect Files { payslips }.statement().jurisdictions.map(summary)
    == ["MA 4 2 400.00 90.00 3 190.00", "NY 4 2 200.00 0.00 0 0.00", "UK 5 5 400.00 0.00 6 550.00"]
}

test "a place has a row for this year's pay even if it was visited last year" {
  expect summary(Files { payslips }.statement(calendar_year(2027)).cities[0])
    == "Boston 0 0 400.00 90.00 0 0.00"
}

test "a journey inside a jurisdiction is in both cities, but is one day of the jurisdiction" {
  statement = Files { itinerary: "2026-03-01,,travel,Buffalo,NY\n2026-03-02,,travel,," }.statement()
  expect statement.cities.map(summary)
    == ["Buffalo 2 1 0.00 0.00 2 120.00", "New York 2 1 0.00 0.00 0 0.00"]
  expect statement.jurisdictions.map(summary) == ["NY 2 2 0.00 0.00 2 120.00"]
}

test "a stay of three nights is four, three or two days, by its jurisdiction's rule" {
  (counting, days_present) = each(("any_part", 4), ("midnight", 3), ("whole_day", 2))
  files = Files {
    more_rules: "FR,,,{counting},1,1",
    itinerary: "2026-03-01,2026-03-03,show,Paris,FR",
  }

  statement = files.statement()
  expect summary(statement.jurisdictions[0]) == "FR {days_present} 3 0.00 0.00 3 3.00"
  expect summary(statement.cities[0]) == "Paris {days_present} 3 0.00 0.00 3 3.00"
}

test "the export of jurisdictions adds up salaries that overlap" with scenarios {
  files = Files {
    ..new_year_week,
    more_rules: "\nUS-VT,,,whole_day,60,45",
    itinerary: """
      {new_year_week.itinerary}
      2027-01-04,,travel,Burlington,US-VT
      2027-01-05,,show,Burlington,US-VT
      2027-01-06,,travel,,
      """,
    payslips: """
      {new_year_salary}
      Ada,2027-01-14,salary,2027-01-04,2027-01-06,100.00,,
      Ada,2027-01-14,salary,2026-12-30,2026-12-31,0.01,,
      """,
  }

  with_tour(files, () => {
    expect run_command("tour --csv jurisdictions") == printed("""
      \u{feff}performer,jurisdiction,days_present,duty_days,salary,fees,earnings,allowance_days,allowances
      Ada,CA-ON,3,3,600.00,0.00,600.00,4,266.00
      Ada,US-MA,4,3,600.01,0.00,600.01,3,220.00
      Ada,US-NY,4,2,233.33,0.00,233.33,0,0.00
      Ada,US-VT,1,2,66.67,0.00,66.67,3,150.00
      """)
  })
}

test "the export of a year's cities has Étobicoke after Windsor" with scenarios {
  files = Files {
    ..new_year_week,
    itinerary: """
      {new_year_week.itinerary}
      2027-01-04,,travel,Windsor,CA-ON
      2027-01-05,,show,Étobicoke,CA-ON
      2027-01-06,,travel,,
      """,
    payslips: """
      {new_year_salary}
      Ada,2027-01-14,salary,2027-01-04,2027-01-06,300.00,,
      Ada,2027-01-14,fee,2027-01-05,,25.00,,
      """,
  }

  with_tour(files, () => {
    expect run_command("tour --year 2027 --csv cities") == printed("""
      \u{feff}performer,city,jurisdiction,days_present,duty_days,salary,fees,earnings,allowance_days,allowances
      Ada,Toronto,CA-ON,2,2,600.00,0.00,600.00,3,209.00
      Ada,Windsor,CA-ON,1,1,100.00,0.00,100.00,1,57.00
      Ada,Étobicoke,CA-ON,1,1,100.00,25.00,125.00,2,114.00
      Ada,Boston,US-MA,0,0,600.00,0.00,600.00,0,0.00
      Ada,New York,US-NY,3,2,300.00,0.00,300.00,0,0.00
      """)
  })
}
