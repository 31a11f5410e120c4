import server/scenarios { CommandResult, run_command }
import ./fixtures { Files }
import ./main { printed, with_tour }
import ./weeks { new_year_salary, new_year_week, returns_header }

test "a return has a jurisdiction's cities and its tax with no city" with scenarios {
  payslips = """
    {new_year_salary}
    Ada,2027-01-07,allowance,2026-12-28,2027-01-03,600.00,,
    Ada,2027-01-07,tax,2026-12-28,2027-01-03,150.00,,US
    Ada,2027-01-07,tax,2026-12-28,2027-01-03,30.25,,US-MA
    Ada,2027-01-07,tax,2026-12-28,2027-01-03,30.35,,US-NY
    Ada,2027-01-07,tax,2026-12-28,,12.40,New York,US-NY
    """
  with_tour(Files { ..new_year_week, payslips }, () => {
    expect run_command("tour --csv returns") == printed("""
      {returns_header}
      Ada,CA-ON,600,62,0
      Ada,US,0,0,150
      Ada,US-MA,600,52,30
      Ada,US-NY,200,0,43
      """)
  })
}

test "performers with no allowance or tax lines have returns too" with scenarios {
  files = Files {
    ..new_year_week,
    cast: "Ada,New York,US-NY,,\nBo,Boston,US-MA,,",
    payslips: """
      {new_year_salary}
      Ada,2027-01-14,salary,2026-12-28,2027-01-03,450.00,,
      Bo,2027-01-07,salary,2026-12-28,2027-01-03,3000.00,,
      """,
  }

  ada = "Ada,CA-ON,793,0,0\nAda,US-MA,793,0,0\nAda,US-NY,264,0,0"
  bo = "Bo,CA-ON,1286,0,0\nBo,US-MA,1714,0,0"
  with_tour(files, () => {
    expect run_command("tour --csv returns") == printed("{returns_header}\n{ada}\n{bo}")
    expect run_command("tour --performer Bo --csv returns") == printed("{returns_header}\n{bo}")
  })
}

test "a return's cities are added up before they're rounded" with scenarios {
  payslips = """
    {new_year_salary}
    Ada,2027-01-07,fee,2026-12-29,,100.40,,
    Ada,2027-01-07,fee,2026-12-30,,100.40,Salem,US-MA
    Ada,2027-01-07,fee,2027-01-02,,99.20,,
    """
  with_tour(Files { ..new_year_week, payslips }, () => {
    expect run_command("tour --csv returns") == CommandResult {
      exit_code: 0,
      stdout: "{returns_header}\nAda,CA-ON,699,0,0\nAda,US-MA,801,0,0\nAda,US-NY,200,0,0\n",
      stderr: "Ada: Check: payslips.csv, line 4 has a fee in Salem (US-MA), but that day isn't counted there.\n",
    }
  })
}

test "a return's excess may be negative, but is never -0" with scenarios {
  payslips = """
    {new_year_salary}
    Ada,2027-01-07,allowance,2026-12-28,2026-12-30,219.70,,
    Ada,2027-01-07,allowance,2026-12-31,2027-01-03,246.30,,
    """
  with_tour(Files { ..new_year_week, payslips }, () => {
    expect run_command("tour --csv returns") == printed("""
      {returns_header}
      "Ada","CA-ON","600","-20","0"
      Ada,US-MA,600,0,0
      Ada,US-NY,200,0,0
      """)
  })
}

test "a few cents get a return, but allowances that were paid exactly don't" with scenarios {
  payslips = """
    {new_year_salary}
    Ada,2026-12-31,fee,2026-12-29,,200.00,,
    Ada,2026-12-31,tax,2026-12-29,,9.80,,US-MA
    Ada,2026-12-31,tax,2026-12-29,,0.20,,US-NY
    Ada,2026-12-24,allowance,2026-12-28,2027-01-03,486.00,,
    """
  with_tour(Files { ..new_year_week, payslips }, () => {
    expect run_command("tour --year 2026 --csv returns")
      == printed("{returns_header}\nAda,US-MA,200,0,10\nAda,US-NY,0,0,0")
  })
}

test "a year with days but no pay has no returns" with scenarios {
  with_tour(Files { ..new_year_week, payslips: new_year_salary }, () => {
    expect run_command("tour --year 2026 --csv returns") == printed(returns_header)
  })
}

test "my returns add up to my slips, even where the nearest dollars wouldn't" with scenarios {
  payslips = """
    Ada,2027-01-07,salary,2026-12-28,2027-01-03,1000.00,,
    Ada,2027-01-07,allowance,2026-12-28,2026-12-30,219.50,,
    Ada,2027-01-07,allowance,2026-12-31,2027-01-03,265.50,,
    Ada,2027-01-07,tax,2026-12-28,,10.30,,CA-ON
    Ada,2027-01-07,tax,2026-12-28,,10.30,,US-MA
    Ada,2027-01-07,tax,2026-12-28,,10.40,,US-NY
    """

  // The earnings are 428.57, 428.57 and 142.86, and each excess is -0.50.
  with_tour(Files { ..new_year_week, payslips }, () => {
    expect run_command("tour --csv returns") == printed("""
      {returns_header}
      Ada,CA-ON,428,0,10
      "Ada","US-MA","429","-1","10"
      Ada,US-NY,143,0,11
      """)
  })
}

test "a tied dollar goes to the jurisdiction that is listed first" with scenarios {
  files = Files {
    ..new_year_week,
    more_rules: "\nKırşehir,,,midnight,1,1\nKonya,,,midnight,1,1",
    payslips: """
      {new_year_salary}
      Ada,2027-01-07,tax,2026-12-28,,10.40,,Kırşehir
      Ada,2027-01-07,tax,2026-12-28,,10.40,,Konya
      """,
  }

  with_tour(files, () => {
    expect run_command("tour --csv returns") == printed("""
      {returns_header}
      Ada,CA-ON,600,0,0
      Ada,Konya,0,0,11
      Ada,Kırşehir,0,0,10
      Ada,US-MA,600,0,0
      Ada,US-NY,200,0,0
      """)
  })
}
