// The `Check:` lines that any kind of slip line can get: a repeat, or a year that may be wrong.
import server/scenarios { run_command }
import ./fixtures { Files }
import ./main { printed, with_tour }
import ./payslips { PayKind }
import ./queries { asked, whole_tour }
import ./spans { calendar_year }
import ./weeks { new_year_salary, new_year_week }
import ./worlds { Period, on }

test "a repeated line is pointed out, and still counted" {
  payslips = whole_tour.repeat(2)
  expect asked(payslips) == ["Check: payslips.csv, line 3 repeats line 2. Both are counted."]
  expect Files { payslips }.statement().ledger.total().salary == 18000
}

test "a repeat has the same date, work and amount as any earlier line" {
  similar = each(
    whole_tour.replace("2027-01-07", "2027-01-08"),
    whole_tour.replace("2026-12-26", "2026-12-27"),
    whole_tour.replace("9000", "9000.01"),
  )
  expect asked("{whole_tour}{similar}{whole_tour}")
    == ["Check: payslips.csv, line 4 repeats line 2. Both are counted."]
}

const whole_allowance = whole_tour.replace("salary", "allowance")

test "repeats of every kind are pointed out in file order" {
  tax = "Ann,2027-01-07,tax,2026-12-26,2027-01-05,9000,,MA\n"
  expect asked("{tax}{whole_tour}{whole_allowance}".repeat(2)) == [
    "Check: payslips.csv, line 5 repeats line 2. Both are counted.",
    "Check: payslips.csv, line 6 repeats line 3. Both are counted.",
    "Check: payslips.csv, line 7 repeats line 4. Both are counted.",
  ]
}

test "a tax only repeats one in the same place" {
  places: List<Text> = ["Boston,MA", each(",MA", "Salem,MA", "Boston,UK"), "boston,ma"]
  taxes = places.map(place => "Ann,2027-01-07,tax,2026-12-26,,30,{place}\n")
  expect asked(whole_tour + taxes.join(""))
    == ["Check: payslips.csv, line 5 repeats line 3. Both are counted."]
}

test "a slip is checked in the year it was paid, against the days of any year" {
  payslips = whole_tour + "Ann,2027-01-07,fee,2026-12-28,,90,,\n".repeat(2)
  expect asked(payslips, calendar_year(2026)) == []
  expect asked(payslips, calendar_year(2027))
    == ["Check: payslips.csv, line 4 repeats line 3. Both are counted."]
}

type Gap = Int where 298 <= it <= 303

data DistantLine { kind: PayKind, gap: Gap, is_early: Bool }

test "just the lines paid over 300 days from their first date come last, in file order" (
  lines: List<DistantLine>,
  period: Period,
) {
  var payslips = "", expected = List<Text>()
  for at, line in lines {
    paid = on(if line.is_early { -line.gap } else { line.gap })
    last = on(if line.kind == :fee { 0 } else { 6 })
    place = if line.kind is :fee | :tax { "Boston,MA" } else { "," }
    payslips += "Ann,{paid},{line.kind.name},{on(0)},{last},10,{place}\n"
    if line.gap > 300 {
      expected.push("Check: payslips.csv, line {at + 2} is paid on {paid}, but runs from {on(0)}.")
    }
  }

  remarks = asked(payslips, period.span())
  expect remarks == remarks.filter(remark => not remark.contains("is paid on")) + expected
}

test "lines that are paid over 300 days from their dates are pointed out, in any year"
    with scenarios {
  payslips = """
    {new_year_salary}
    Ada,2026-01-07,salary,2026-12-28,2027-01-03,700.00,,
    Ada,2027-01-07,tax,2026-01-02,,50.00,,US
    Ada,2027-10-25,fee,2026-12-29,,100.00,,
    Ada,2027-10-26,fee,2026-12-29,,100.00,,
    """
  with_tour(Files { ..new_year_week, payslips }, () => {
    expect run_command("tour --year 2027") == printed("""
      == Ada ==
      Home: New York (US-NY)
      Period: 2027-01-01 to 2027-12-31
      Days: 2 show, 1 travel
      Pay received: 1,600.00

      Place       Present  Duty    Salary    Fees  Earnings  Allow. days  Allowances
      CA-ON             2     2    600.00    0.00    600.00            3      209.00
        Toronto         2     2    600.00    0.00    600.00            3      209.00
      US-MA             0     0    600.00  200.00    800.00            0        0.00
        Boston          0     0    600.00  200.00    800.00            0        0.00
      US-NY             1     1    200.00    0.00    200.00            0        0.00
        New York        1     1    200.00    0.00    200.00            0        0.00
      Total             3     3  1,400.00  200.00  1,600.00            3      209.00

      Place       Earnings  Allow. paid  Covered  Excess  Withheld
      CA-ON         600.00         0.00     0.00    0.00      0.00
        Toronto     600.00         0.00     0.00    0.00      0.00
      US              0.00         0.00     0.00    0.00     50.00
      US-MA         800.00         0.00     0.00    0.00      0.00
        Boston      800.00         0.00     0.00    0.00      0.00
      US-NY         200.00         0.00     0.00    0.00      0.00
        New York    200.00         0.00     0.00    0.00      0.00
      Total       1,600.00         0.00     0.00    0.00     50.00

      No day limit applies.
      Check: payslips.csv, line 3 is paid on 2026-01-07, but runs from 2026-12-28.
      Check: payslips.csv, line 4 is paid on 2027-01-07, but runs from 2026-01-02.
      Check: payslips.csv, line 6 is paid on 2027-10-26, but runs from 2026-12-29.
      """)
  })
}
