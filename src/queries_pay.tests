// The `Check:` lines about salaries and fees.
import server/scenarios { CommandResult, run_command }
import ./fixtures { Files }
import ./main { printed, with_tour }
import ./money { Money }
import ./queries { asked, whole_tour }
import ./spans { calendar_year }
import ./weeks { montreal_week, new_year_salary, new_year_week, untoured_rules, week_heading }
import ./worlds { Slip, offsets, on }

test "December's days aren't unpaid just because their slip came in January" {
  expect asked(whole_tour, calendar_year(each(2026, 2027))) == []
}

test "a missing slip is pointed out" {
  expect asked("Ann,2027-01-07,salary,2026-12-26,2026-12-31,900,,")
    == ["Check: no salary covers 4 duty days (2027-01-01 to 2027-01-04)."]
}

test "a slip that was taken back doesn't stand in for a missing one" {
  expect asked(whole_tour + whole_tour.replace("9000", "-9000"))
    == ["Check: no salary covers 9 duty days (2026-12-26 to 2027-01-04)."]
}

fn salary_row(slip: Slip, cents: Int) -> Text {
  dates = "{on(slip.from)},{on(slip.from + slip.extra_days)}"
  "Ann,{on(slip.paid)},salary,{dates},{Money.units(cents)},,\n"
}

test "a duty day is unpaid unless a slip that was kept covers it" (
  kept: Slip?,
  reversed: List<Slip>,
) {
  var payslips = kept.map(slip => salary_row(slip, Int(slip.cents).abs() + 1)) else ""
  for slip in reversed {
    payslips = salary_row(slip, slip.cents) + payslips + salary_row(slip, -Int(slip.cents))
  }

  statement = Files { payslips }.statement()
  covered =
    kept.map(slip => offsets(slip.from, slip.from + slip.extra_days).map(at => on(at))) else []
  unpaid = statement.ledger.days.count(day => day.kind.is_duty and not covered.has(day.date))
  expect statement.queries.sum(query => if query is :unpaid_duty(count, _) { count } else { 0 })
    == unpaid
}

test "salary that went home for lack of duty days is pointed out" {
  expect asked("{whole_tour}Ann,2027-01-07,salary,2027-01-05,2027-01-05,50,,")
    == ["Check: payslips.csv, line 3 covers no duty day, so its salary is placed at home."]
}

test "a fee doesn't stand in for a missing salary, nor a rest day for a duty day" {
  expect asked(
    "Ann,2027-01-07,fee,2026-12-28,,90,,\nAnn,2027-01-07,salary,2026-12-29,2026-12-29,50,,"
  )
    == [
      "Check: payslips.csv, line 3 covers no duty day, so its salary is placed at home.",
      "Check: no salary covers 9 duty days (2026-12-26 to 2027-01-04).",
    ]
}

test "allowance and tax lines aren't checked as salaries or fees, and don't stand in for them" {
  line = each("allowance,2026-12-01,2027-01-31,90,,", "tax,2026-12-01,2027-01-31,90,Albany,NY")
  expect asked("Ann,2027-01-07,{line}") == asked("")
}

test "a salary's unlisted days are counted from joining to leaving" with scenarios {
  files = Files {
    ..montreal_week,
    cast: """
      Ada,New York,US-NY,2027-02-25,
      Bo,New York,US-NY,2027-03-01,2027-03-06
      Cy,New York,US-NY,2027-03-01,
      """,
    payslips: """
      Ada,2027-03-11,salary,2027-02-22,2027-03-07,2400.00,,
      Bo,2027-03-11,salary,2027-02-22,2027-03-07,2400.00,,
      Cy,2027-03-11,salary,2027-02-22,2027-03-07,2400.00,,
      Ada,2027-03-18,salary,2027-03-08,2027-03-14,500.00,,
      """,
  }

  fortnight_rows = """
    CA-QC             5     5  2,000.00  0.00  2,000.00            6      396.00
      Montréal        5     5  2,000.00  0.00  2,000.00            6      396.00
    US-NY             2     1    400.00  0.00    400.00            0        0.00
      New York        2     1    400.00  0.00    400.00            0        0.00
    Total             6     6  2,400.00  0.00  2,400.00            6      396.00
    """
  with_tour(files, () => {
    expect run_command("tour") == printed("""
      {week_heading("Ada", pay: "2,900.00")}
      CA-QC             5     5  2,000.00  0.00  2,000.00            6      396.00
        Montréal        5     5  2,000.00  0.00  2,000.00            6      396.00
      US-NY             2     1    900.00  0.00    900.00            0        0.00
        New York        2     1    900.00  0.00    900.00            0        0.00
      Total             6     6  2,900.00  0.00  2,900.00            6      396.00

      No day limit applies.
      Check: payslips.csv, line 5 covers no duty day, so its salary is placed at home.
      Check: joined on 2027-02-25, but the itinerary begins on 2027-03-01.
      Check: payslips.csv, line 2 covers 5 days that the itinerary doesn't list.


      {week_heading("Bo", pay: "2,400.00")}
      {fortnight_rows}

      No day limit applies.


      {week_heading("Cy", pay: "2,400.00")}
      {fortnight_rows}

      No day limit applies.
      Check: payslips.csv, line 4 covers 1 day that the itinerary doesn't list.
      """)
  })
}

test "an export keeps a long salary's figures, and warns of its unlisted days" with scenarios {
  payslips = "Ada,2027-03-31,salary,2027-03-01,2027-03-31,6000.00,,"
  with_tour(Files { ..montreal_week, payslips }, () => {
    expect run_command("tour --csv pay") == CommandResult {
      exit_code: 0,
      stdout: """
        \u{feff}performer,line,paid,kind,from,to,city,jurisdiction,duty_days,amount
        Ada,2,2027-03-31,salary,2027-03-01,2027-03-31,Montréal,CA-QC,5,5000.00
        Ada,2,2027-03-31,salary,2027-03-01,2027-03-31,New York,US-NY,1,1000.00

        """,
      stderr: "Ada: Check: payslips.csv, line 2 covers 25 days that the itinerary doesn't list.\n",
    }
  })
}

test "a salary for all of time has all but the tour's eleven days unlisted" {
  expect asked("Ann,2027-01-07,salary,0000-01-01,9999-12-31,9000,,") == [
    "Check: payslips.csv, line 2 covers 3,652,414 days that the itinerary doesn't list.",
    "Check: payslips.csv, line 2 is paid on 2027-01-07, but runs from 0000-01-01.",
  ]
}

test "a fee in a place where the performer wasn't is pointed out" {
  expect asked("{whole_tour}Ann,2027-01-07,fee,2026-12-30,,90,Boston,MA") == []
  expect asked("{whole_tour}Ann,2027-01-07,fee,2026-12-31,,90,Boston,MA")
    == ["Check: payslips.csv, line 3 has a fee in Boston (MA), but that day isn't counted there."]
}

test "another year's uncounted fee is pointed out, if it's where a limit applies" with scenarios {
  files = Files {
    ..new_year_week,
    more_rules: untoured_rules,
    payslips: """
      {new_year_salary}
      Ada,2026-12-24,fee,2026-11-20,,100.00,Montréal,CA-QC
      Ada,2026-12-24,fee,2026-11-23,,100.00,Albany,US-NY
      Ada,2026-12-24,fee,2026-11-25,,100.00,Salem,US-MA
      Ada,2027-01-07,fee,2026-11-27,,100.00,Salem,US-MA
      """,
    limits: """
      Canada stay,CA-ON;CA-QC,any_part,4,90,3,visitors
      New York stay,US-NY,any_part,30,90,20,visitors
      """,
  }

  with_tour(files, () => {
    expect run_command("tour --year 2027") == printed("""
      == Ada ==
      Home: New York (US-NY)
      Period: 2027-01-01 to 2027-12-31
      Days: 2 show, 1 travel
      Pay received: 1,500.00

      Place       Present  Duty    Salary    Fees  Earnings  Allow. days  Allowances
      CA-ON             2     2    600.00    0.00    600.00            3      209.00
        Toronto         2     2    600.00    0.00    600.00            3      209.00
      US-MA             0     0    600.00  100.00    700.00            0        0.00
        Boston          0     0    600.00    0.00    600.00            0        0.00
        Salem           0     0      0.00  100.00    100.00            0        0.00
      US-NY             1     1    200.00    0.00    200.00            0        0.00
        New York        1     1    200.00    0.00    200.00            0        0.00
      Total             3     3  1,400.00  100.00  1,500.00            3      209.00

      Near the limit from 2027-01-02: Canada stay (4 days in any 90). Peak: 4 days in 2026-12-28 to 2027-01-03, 0 to spare. Still near it on 2027-01-03.
      Check: payslips.csv, line 3 has a fee in Montréal (CA-QC), but that day isn't counted there.
      Check: payslips.csv, line 6 has a fee in Salem (US-MA), but that day isn't counted there.
      """)
  })
}
