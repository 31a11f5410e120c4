// The `Check:` lines about days that a limit may have missed.
import time
import server/scenarios { run_command }
import ./days
import ./fixtures { Files }
import ./limits { Limit }
import ./main { printed, with_tour }
import ./queries { whole_tour }
import ./report
import ./spans { calendar_year }
import ./weeks {
  montreal_week, new_year_salary, new_year_week, new_yorker_rows, untoured_rules, week_heading,
  week_salary,
}
import ./worlds { Period, World, on }

test "an all-clear gives its dates, and says which limit misses earlier days at home"
    with scenarios {
  limits = """
    Québec stay,CA-QC,any_part,90,180,75,everyone
    New York residence,US-NY,any_part,183,365,160,everyone
    New York work,US-NY,duty,14,365,10,everyone
    New York visit,US-NY,any_part,30,365,25,visitors
    """
  with_tour(Files { ..montreal_week, limits }, () => {
    expect run_command("tour") == printed("""
      {week_heading("Ada")}
      {new_yorker_rows}

      No day limit is near on the recorded days, 2027-03-01 to 2027-03-06.
      Check: New York residence may be undercounted, as days before 2027-03-01 aren't recorded.
      """)
  })
}

test "a limit isn't undercounted if the record just holds the first day's window" with scenarios {
  files = Files {
    ..montreal_week,
    cast: "Ada,New York,US-NY,,\nBo,New York,US-NY,,",
    absences: """
      Ada,2027-02-20,2027-02-27,leave,Laval,CA-QC
      Bo,2027-02-21,2027-02-27,leave,Laval,CA-QC
      """,
    payslips: week_salary("Ada") + week_salary("Bo"),
    limits: "Home stay,US-NY,midnight,8,10,6,everyone",
  }

  with_tour(files, () => {
    expect run_command("tour --from 2027-03-01") == printed("""
      {week_heading("Ada", period: "from 2027-03-01")}
      {new_yorker_rows}

      No day limit is near on the recorded days, 2027-02-20 to 2027-03-06.


      {week_heading("Bo", period: "from 2027-03-01")}
      {new_yorker_rows}

      No day limit is near on the recorded days, 2027-02-21 to 2027-03-06.
      Check: Home stay may be undercounted, as days before 2027-02-21 aren't recorded.
      """)
  })
}

test "a window that's longer than the calendar is undercounted" {
  limits = "Life,NY,any_part,900,{Int.max_value()},800,everyone"
  expect report.remarks(Files { limits, payslips: whole_tour }.statement())
    == ["Check: Life may be undercounted, as days before 2026-12-26 aren't recorded."]
}

// The warning level is put at one day, so that a window's count can be read from its notice.
fn used_on_joining(files: Files, position: Size) -> List<(Text, Int)> {
  input = files.tour()
  performer = input.cast.performers[position]
  record = days.classify(performer, input.itinerary)
  input.limits.map(limit => {
    window = record.filter(
      day => 0 <= time.days_between(day.date, performer.engagement.first) < limit.window_days
    )
    found = limits.notices([Limit { ..limit, warn_at: 1 }], window, performer.home)
    (limit.name, found.map(notice => notice.peak_days).max() else 0)
  })
}

test "I'm warned just if recording earlier days at home would raise my count on joining" (
  world: World,
  period: Period,
) {
  files = world.files()
  for position in 0..world.cast.size {
    fuller = Files { ..files, absences: "{files.absences}P{position},{on(-30)},,leave,," }
    remarks = report.remarks(files.statement(period.span(), position))
    full_counts = used_on_joining(fuller, position)
    for number, (name, used) in used_on_joining(files, position) {
      is_warned = remarks.any(line => line.starts_with("Check: {name} may be undercounted"))
      expect is_warned == (full_counts[number].1 > used)
    }
  }
}

test "limits that name only places where nobody ever is are pointed out in one line"
    with scenarios {
  files = Files {
    ..new_year_week,
    more_rules: untoured_rules,
    cast: "Ada,New York,US-NY,,\nMei,Montréal,CA-QC,,",
    absences: "Ada,2027-01-05,2027-01-05,leave,Burlington,US-VT",
    payslips: "{new_year_salary}\n{new_year_salary.replace("Ada", "Mei")}",
    limits: """
      US stay,US,any_part,3,365,2,visitors
      Quebec stay,CA-QC,duty,30,365,20,everyone
      Vermont stay,US-VT,any_part,30,365,20,visitors
      Mixed stay,US-OH;US-MA,any_part,30,365,20,visitors
      Ohio stay,US-OH,any_part,30,365,20,visitors
      """,
  }

  check = "Check: no day can count toward US stay or Ohio stay, as nobody is ever in the jurisdictions named."
  with_tour(files, () => {
    expect run_command("tour --performer Mei --year 2030 --csv notices").stderr == "Mei: {check}\n"
    expect run_command("tour") == printed("""
      == Ada ==
      Home: New York (US-NY)
      Period: the whole tour
      Days: 4 show, 3 travel, 3 off tour
      Pay received: 1,400.00

      Place         Present  Duty    Salary  Fees  Earnings  Allow. days  Allowances
      CA-ON               3     3    600.00  0.00    600.00            4      266.00
        Toronto           3     3    600.00  0.00    600.00            4      266.00
      US-MA               4     3    600.00  0.00    600.00            3      220.00
        Boston            4     3    600.00  0.00    600.00            3      220.00
      US-NY               5     1    200.00  0.00    200.00            0        0.00
        New York          5     1    200.00  0.00    200.00            0        0.00
      US-VT               2     0      0.00  0.00      0.00            0        0.00
        Burlington        2     0      0.00  0.00      0.00            0        0.00
      Total              10     7  1,400.00  0.00  1,400.00            7      486.00

      No day limit is near on the recorded days, 2026-12-28 to 2027-01-06.
      {check}


      == Mei ==
      Home: Montréal (CA-QC)
      Period: the whole tour
      Days: 4 show, 3 travel
      Pay received: 1,400.00

      Place       Present  Duty    Salary  Fees  Earnings  Allow. days  Allowances
      CA-ON             3     3    600.00  0.00    600.00            4      266.00
        Toronto         3     3    600.00  0.00    600.00            4      266.00
      CA-QC             1     1    200.00  0.00    200.00            0        0.00
        Montréal        1     1    200.00  0.00    200.00            0        0.00
      US-MA             4     3    600.00  0.00    600.00            3      220.00
        Boston          4     3    600.00  0.00    600.00            3      220.00
      Total             7     7  1,400.00  0.00  1,400.00            7      486.00

      No day limit is near on the recorded days, 2026-12-28 to 2027-01-03.
      {check}
      """)
  })
}

test "a limit that can count no day comes between undercounted ones and an early joining" {
  files = Files {
    more_rules: "US,,,any_part,0,0",
    cast: "Ann,New York,NY,2026-12-25,",
    payslips: "{whole_tour}Ann,2027-01-07,tax,2026-12-26,,5,Washington,US",
    limits: "Nation,us,duty,9,30,8,everyone\nHome,NY,any_part,9,30,8,everyone",
  }

  expect report.remarks(files.statement(calendar_year(each(2026, 2027, 2030)))) == [
    "Check: Home may be undercounted, as days before 2026-12-26 aren't recorded.",
    "Check: no day can count toward Nation, as nobody is ever in the jurisdictions named.",
    "Check: joined on 2026-12-25, but the itinerary begins on 2026-12-26.",
  ]
}

test "joining before the itinerary begins is pointed out, in any year's statement" {
  (joined, expected) = each(
    ("2026-12-25", "Check: joined on 2026-12-25, but the itinerary begins on 2026-12-26."),
    ("0000-01-01", "Check: joined on 0000-01-01, but the itinerary begins on 2026-12-26."),
    ("2026-12-26", ""),
  )
  files = Files { cast: "Ann,New York,NY,{joined},", payslips: whole_tour }
  expect report.remarks(files.statement(calendar_year(each(2026, 2030)))).join("\n") == expected
}
