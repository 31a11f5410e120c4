// The order of the `Check:` lines. Each check's own tests are in one of the queries_*.tests files.
import server/scenarios { run_command }
import ./fixtures { Files }
import ./main { printed, with_tour }
import ./report
import ./spans { all_time }
import ./weeks { new_year_salary, new_year_week }

pub fn asked(payslips: Str, period: Span = all_time) -> List<Text> {
  report.remarks(Files { payslips }.statement(period))
}

pub const whole_tour = "Ann,2027-01-07,salary,2026-12-26,2027-01-05,9000,,\n"

test "every kind of check comes in its order, for just its own performer" with scenarios {
  files = Files {
    ..new_year_week,
    more_rules: "\nUS-MA,Cambridge,,,90,70",
    cast: """
      Ada,New York,US-NY,,
      Bo,Albany,US-NY,2026-12-27,
      """,
    payslips: """
      {new_year_salary}
      Bo,2027-01-07,tax,2026-01-02,,40.00,,CA-ON
      Bo,2027-01-07,allowance,2027-01-10,2027-01-11,50.00,,
      Bo,2027-01-07,salary,2026-12-27,2026-12-30,600.00,,
      Bo,2027-01-07,fee,2026-12-29,,100.00,Salem,US-MA
      Bo,2027-01-07,fee,2026-12-29,,100.00,Salem,US-MA
      Bo,2027-01-14,salary,2027-01-10,2027-01-11,200.00,,
      """,
    limits: """
      US stay,US,any_part,30,365,20,visitors
      Home stay,US-NY,any_part,183,365,160,everyone
      """,
  }

  with_tour(files, () => {
    expect run_command("tour --from 2026-12-29") == printed("""
      == Ada ==
      Home: New York (US-NY)
      Period: from 2026-12-29
      Days: 4 show, 2 travel
      Pay received: 1,400.00

      Place       Present  Duty    Salary  Fees  Earnings  Allow. days  Allowances
      CA-ON             3     3    600.00  0.00    600.00            4      266.00
        Toronto         3     3    600.00  0.00    600.00            4      266.00
      US-MA             3     2    600.00  0.00    600.00            2      160.00
        Boston          3     2    600.00  0.00    600.00            2      160.00
      US-NY             1     1    200.00  0.00    200.00            0        0.00
        New York        1     1    200.00  0.00    200.00            0        0.00
      Total             6     6  1,400.00  0.00  1,400.00            6      426.00

      No day limit is near on the recorded days, 2026-12-28 to 2027-01-03.
      Check: Home stay may be undercounted, as days before 2026-12-28 aren't recorded.
      Check: no day can count toward US stay, as nobody is ever in the jurisdictions named.
      Check: rules.csv, line 6 has rates for Cambridge (US-MA), which isn't on the itinerary.


      == Bo ==
      Home: Albany (US-NY)
      Period: from 2026-12-29
      Days: 4 show, 2 travel
      Pay received: 1,000.00

      Place      Present  Duty  Salary    Fees  Earnings  Allow. days  Allowances
      CA-ON            3     3    0.00    0.00      0.00            4      266.00
        Toronto        3     3    0.00    0.00      0.00            4      266.00
      US-MA            3     2  600.00  200.00    800.00            2      160.00
        Boston         3     2  600.00    0.00    600.00            2      160.00
        Salem          0     0    0.00  200.00    200.00            0        0.00
      US-NY            1     1  200.00    0.00    200.00            0        0.00
        Albany         1     1  200.00    0.00    200.00            0        0.00
      Total            6     6  800.00  200.00  1,000.00            6      426.00

      Place     Earnings  Allow. paid  Covered  Excess  Withheld
      CA-ON         0.00         0.00     0.00    0.00     40.00
      US-MA       800.00         0.00     0.00    0.00      0.00
        Boston    600.00         0.00     0.00    0.00      0.00
        Salem     200.00         0.00     0.00    0.00      0.00
      US-NY       200.00        50.00     0.00   50.00      0.00
        Albany    200.00        50.00     0.00   50.00      0.00
      Total     1,000.00        50.00     0.00   50.00     40.00

      No day limit is near on the recorded days, 2026-12-28 to 2027-01-03.
      Check: payslips.csv, line 6 has a fee in Salem (US-MA), but that day isn't counted there.
      Check: payslips.csv, line 7 has a fee in Salem (US-MA), but that day isn't counted there.
      Check: payslips.csv, line 7 repeats line 6. Both are counted.
      Check: payslips.csv, line 8 covers no duty day, so its salary is placed at home.
      Check: no salary covers 4 duty days (2026-12-31 to 2027-01-03).
      Check: Home stay may be undercounted, as days before 2026-12-28 aren't recorded.
      Check: no day can count toward US stay, as nobody is ever in the jurisdictions named.
      Check: joined on 2026-12-27, but the itinerary begins on 2026-12-28.
      Check: payslips.csv, line 5 covers 1 day that the itinerary doesn't list.
      Check: rules.csv, line 6 has rates for Cambridge (US-MA), which isn't on the itinerary.
      Check: payslips.csv, line 4 covers no allowance, so it's placed at home.
      Check: no allowance line covers 6 days (2026-12-29 to 2027-01-03), worth 426.00.
      Check: 40.00 was withheld for CA-ON, where nothing was earned.
      Check: payslips.csv, line 3 is paid on 2027-01-07, but runs from 2026-01-02.
      """)
  })
}
