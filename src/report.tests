import time { Date }
import ./fixtures { Files }
import ./model { Model }
import ./spans { calendar_year }
import ./worlds { World, on }

test "a statement shows days, totals by place and notices" {
  files = Files {
    payslips: "Ann,2027-01-07,salary,2026-12-26,2027-01-05,9000,,\nAnn,2027-01-07,fee,2026-12-28,,90,,",
    limits: "Visa,UK,midnight,4,6,3,visitors\nTax,MA,any_part,5,365,3,visitors",
  }

  expect page(files.statement()) == """
    == Ann ==
    Home: New York (NY)
    Period: the whole tour
    Days: 5 show, 1 rehearsal, 3 travel, 1 rest, 1 layoff
    Pay received: 9,090.00

    Place       Present  Duty    Salary   Fees  Earnings  Allow. days  Allowances
    MA                4     2  2,000.00  90.00  2,090.00            3      190.00
      Boston          4     2  2,000.00  90.00  2,090.00            3      190.00
    NY                4     2  2,000.00   0.00  2,000.00            0        0.00
      New York        4     2  2,000.00   0.00  2,000.00            0        0.00
    UK                5     5  5,000.00   0.00  5,000.00            6      550.00
      London          5     5  5,000.00   0.00  5,000.00            6      550.00
    Total            11     9  9,000.00  90.00  9,090.00            9      740.00

    OVER THE LIMIT from 2027-01-03: Visa (4 days in any 6). Peak: 5 days in 2026-12-29 to 2027-01-03, 1 too many. Near or over it from 2027-01-01, and still on 2027-01-05.
    Near the limit from 2026-12-29: Tax (5 days in any 365). Peak: 4 days in 2026-12-26 to 2026-12-30, 1 to spare. Still near it on 2027-01-05.

    """
}

test "a notice of last spring's peak says that the limit is still near in the autumn" {
  itinerary = """
    {each("2027-01-01", "2027-01-05")},2027-04-03,show,London,UK
    2027-04-04,2027-07-11,show,Boston,MA
    2027-07-12,2027-10-08,show,London,UK
    """
  statement = Files { itinerary, limits: "Visa,UK,any_part,90,180,75,visitors" }.statement()
  expect statement.notices.any(notice => describe_notice(notice).contains("2027-10-09"))
}

test "a notice of an autumn breach says that the limit is already near in the spring" {
  itinerary = """
    2027-01-05,2027-04-03,show,London,UK
    2027-04-04,2027-07-11,show,Boston,MA
    2027-07-12,2027-10-11,show,London,UK
    """
  statement = Files { itinerary, limits: "Visa,UK,any_part,90,180,75,visitors" }.statement()
  expect statement.notices.any(notice => describe_notice(notice).contains("2027-03-20"))
}

fn dates_in(sentence: Str) -> List<Date> {
  sentence.words().filter_map(word => Date.parse(word.first_bytes(10)))
}

test "any date near a limit is within the dates of a printed notice" (world: World) {
  for position, member in world.cast {
    expected = Model(world, member)
    printed = remarks(world.files().statement(position: position))
    for number, cap in world.caps {
      if not expected.is_bound(cap) { continue }
      told = printed.filter(line => line.contains(": L{number} (")).map(line => dates_in(line))
      for (end, used) in expected.windows(cap) {
        if used < cap.warn_at { continue }
        expect told.any(dates => dates.any(at => at <= on(end)) and dates.any(at => at >= on(end)))
      }
    }
  }
}

test "the heading counts every kind of day" {
  absences = "Ann,2026-12-25,,leave,,\nAnn,2027-01-01,,sick,,\nAnn,2027-01-02,,leave,,"
  expect describe_days(Files { absences }.statement())
    == "3 show, 1 rehearsal, 3 travel, 1 rest, 1 sick, 1 leave, 1 layoff, 1 off tour"
}

test "a year with nothing in it still has a statement" {
  text = page(Files {}.statement(calendar_year(2020)))
  expect text.contains("Period: 2020-01-01 to 2020-12-31\nDays: none\nPay received: 0.00\n")
  expect text.ends_with("No day limit applies.\n")
}

test "a name can't send commands to the terminal" {
  expect not page(Files { cast: "A\u{1b}[2J,B\u{1b}[2J,NY,," }.statement()).contains("\u{1b}")
}

test "an all-clear for a record of one day gives one date" {
  files = Files { cast: "Ann,New York,NY,,2026-12-26", limits: "Visa,UK,midnight,4,6,3,visitors" }
  expect page(files.statement())
    .contains("No day limit is near on the recorded days, 2026-12-26.\n")
}

test "any allowance or tax that's paid in the period brings a second table, even one of 0.00" {
  files = Files {
    payslips: "Ann,2027-01-07,{each("tax,2026-12-26,,0,,MA", "allowance,2026-12-26,2026-12-26,0,,")}",
  }

  expect not page(files.statement(calendar_year(2026))).contains("Withheld")
  expect page(files.statement(calendar_year(2027))).contains("""
    Place  Earnings  Allow. paid  Covered  Excess  Withheld
    Total      0.00         0.00     0.00    0.00      0.00
    """)
}
