import server/scenarios { run_command }
import ./fixtures { Files, refusal }
import ./main { with_tour }
import ./spans { all_time, calendar_year }
import ./weeks { new_year_salary, new_year_week }

fn found(files: Files, period: Span = all_time) -> List<Text> {
  files.statement(period).notices.map(notice => {
    standing = if notice.first_over is some(date) { "over on {date}" } else { "near" }
    "{standing}, {notice.peak_days} in {notice.peak_window}"
  })
}

test "a breach that spans the new year shows on both years' statements" {
  files = Files { limits: "Visa,UK,midnight,4,6,3,everyone" }
  expect found(files, calendar_year(each(2026, 2027)))
    == ["over on 2027-01-03, 5 in 2026-12-29 to 2027-01-03"]
}

test "using every allowed day is a warning, and one day under the warning level is nothing" {
  expect found(Files { limits: "Visa,UK,midnight,5,180,5,everyone" })
    == ["near, 5 in 2026-12-26 to 2027-01-03"]
  expect found(Files { limits: "Visa,UK,midnight,6,180,6,everyone" }) == []
}

test "a limit counts days in its own way, and a journey inside its area only once" {
  (area, counting, used) = each(
    ("UK", "any_part", 6),
    ("UK", "whole_day", 4),
    ("MA", "duty", 2),
    ("MA; uk", "any_part", 9),
    ("MA;UK", "whole_day", 7),
  )
  statement = Files { limits: "Stay,{area},{counting},90,180,1,everyone" }.statement()
  expect statement.notices.map(notice => notice.peak_days) == [used]
}

test "a holiday before the tour counts until it leaves the window" {
  absences = "Ann,2026-12-05,,leave,London,UK"
  expect found(Files { absences, limits: "Visa,UK,midnight,6,30,6,everyone" })
    == ["near, 6 in 2026-12-05 to 2027-01-03"]
  expect found(Files { absences, limits: "Visa,UK,midnight,6,29,6,everyone" }) == []
}

test "an earlier and larger breach doesn't hide a later one" {
  absences = "Ann,2026-06-01,2026-06-20,leave,London,UK"
  expect found(Files { absences, limits: "Visa,UK,midnight,4,10,4,everyone" }) == [
    "over on 2026-06-05, 10 in 2026-06-01 to 2026-06-10",
    "over on 2027-01-03, 5 in 2026-12-25 to 2027-01-03",
  ]
}

test "a second breach is told even if the count stayed near the limit after the first" {
  itinerary = """
    2027-01-01,2027-04-03,show,London,UK
    2027-04-04,2027-07-11,show,Boston,MA
    2027-07-12,2027-10-11,show,London,UK
    """
  expect found(Files { itinerary, limits: "Visa,UK,any_part,90,180,75,visitors" }) == [
    "over on 2027-04-01, 94 in 2027-01-01 to 2027-04-04",
    "over on 2027-10-10, 93 in 2027-04-16 to 2027-10-12",
  ]
}

test "a limit on visitors spares those who live there" {
  cast = "Bo,London,UK,,"
  expect found(Files { cast, limits: "Visa,UK,midnight,4,6,3,visitors" }) == []
  expect found(Files { cast, limits: "Tax,UK,midnight,4,6,3,everyone" }).size == 1
  expect found(Files { limits: "Visa,UK,midnight,4,6,3,visitors" }).size == 1
}

test "a limit on visitors goes by each performer's own home, in any of its jurisdictions" {
  files = Files {
    cast: "Ann,New York,NY,,\nBo,London,UK,,\nCy,Boston,MA,,",
    limits: "Visa,MA;UK,midnight,4,6,3,visitors",
  }

  expect [0, 1, 2].map(position => files.statement(position: position).notices.size) == [1, 0, 0]
}

test "every limit is checked, however many there are" {
  names = List.filled_by(40, number => "Limit {number}")
  limits = names.map(name => "{name},UK,midnight,4,6,3,everyone").join("\n")
  expect Files { limits }.statement().notices.map(notice => notice.limit.name) == names
}

test "a duty day counts toward a limit where it ends" {
  expect found(Files { limits: "Work,UK,duty,4,10,4,everyone" })
    == ["over on 2027-01-03, 5 in 2026-12-26 to 2027-01-03"]
}

test "a day of absence counts as presence, but not as duty" {
  absences = "Ann,2027-01-01,,{each("sick", "leave")},,"
  (counting, used) = each(("any_part", 6), ("midnight", 5), ("whole_day", 4), ("duty", 4))
  statement = Files { absences, limits: "Stay,UK,{counting},90,180,1,everyone" }.statement()
  expect statement.notices.map(notice => notice.peak_days) == [used]
}

test "a window of a year reaches across the new year and a leap day" {
  (window, expected) = each(
    (366, "over on 2028-03-01, 3 in 2027-03-02 to 2028-03-01"),
    (365, "near, 2 in 2027-03-02 to 2028-02-29"),
  )
  files = Files {
    itinerary: "2028-02-29,2028-03-01,show,London,UK",
    absences: "Ann,2027-03-02,,leave,London,UK",
    limits: "Visa,UK,midnight,2,{window},2,everyone",
  }

  expect found(files, calendar_year(each(2027, 2028))) == [expected]
}

test "a limit that could never give a warning in time is refused" {
  (limits, ending) = each(
    ("Visa,UK,midnight,180,90,80,everyone", "max_days has to be less than window_days"),
    ("Visa,UK,midnight,90,90,80,everyone", "max_days has to be less than window_days"),
    ("Visa,UK,midnight,90,180,91,everyone", "warn_at can't be more than max_days"),
    ("Visa,UK;GB,midnight,90,180,80,everyone", `no standard row for the jurisdiction "GB"`),
    ("Visa,,midnight,90,180,80,everyone", `no standard row for the jurisdiction ""`),
  )
  expect refusal(() => { _ = Files { limits }.tour() }).ends_with(ending)
}

test "the export of notices has each breach, whatever the year" with scenarios {
  files = Files {
    ..new_year_week,
    absences: "Ada,2027-01-05,2027-01-07,leave,Ottawa,CA-ON",
    payslips: new_year_salary,
    limits: """
      Ontario stay,CA-ON,midnight,2,4,1,visitors
      Boston work,US-MA,duty,3,30,3,everyone
      """,
  }

  with_tour(files, () => {
    result = run_command("tour --year 2026 --csv notices")
    expect result.exit_code == 0
    expect result.stdout == """
      \u{feff}performer,limit,max_days,window_days,from,to,first_over,peak_days,peak_from,peak_to
      Ada,Ontario stay,2,4,2026-12-31,2027-01-06,2027-01-02,3,2026-12-30,2027-01-02
      Ada,Ontario stay,2,4,2027-01-07,2027-01-08,2027-01-07,3,2027-01-04,2027-01-07
      Ada,Boston work,3,30,2026-12-30,2027-01-08,,3,2026-12-28,2026-12-30

      """
    expect result.stderr.contains(
      "Ada: Near the limit from 2026-12-30: Boston work (3 days in any 30). Peak: 3 days in 2026-12-28 to 2026-12-30, 0 to spare. Still near it on 2027-01-08."
    )
  })
}
