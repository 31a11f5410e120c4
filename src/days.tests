import server/scenarios { run_command }
import ./fixtures { Files, boston, buffalo, date, new_york }
import ./main { printed, with_tour }
import ./weeks { new_year_salary, new_year_week }

fn diary(files: Files) -> List<Text> {
  tour = files.tour()
  classify(tour.cast.performers[0], tour.itinerary)
    .map(day => "{day.date} {day.kind.name} {day.morning.jurisdiction}>{day.night.jurisdiction}")
}

test "a performer follows the company" {
  expect diary(Files {}) == [
    "2026-12-26 rehearsal NY>NY",
    "2026-12-27 travel NY>MA",
    "2026-12-28 show MA>MA",
    "2026-12-29 rest MA>MA",
    "2026-12-30 travel MA>UK",
    "2026-12-31 show UK>UK",
    "2027-01-01 show UK>UK",
    "2027-01-02 show UK>UK",
    "2027-01-03 show UK>UK",
    "2027-01-04 travel UK>NY",
    "2027-01-05 layoff NY>NY",
  ]
}

test "someone left behind sick catches up on the day after their absence" {
  days = diary(Files { absences: "Ann,2026-12-29,2026-12-31,sick,Boston,MA" })
  expect days[4..7] == ["2026-12-30 sick MA>MA", "2026-12-31 sick MA>MA", "2027-01-01 show MA>UK"]
}

test "an absence with no place moves with the company" {
  expect diary(Files { absences: "Ann,2026-12-30,,leave,," })[4] == "2026-12-30 leave MA>UK"
}

test "a short engagement starts from home, and the journey back is the day after it" {
  expect diary(Files { cast: "Ann,New York,NY,2027-01-01,2027-01-01" })
    == ["2027-01-01 show NY>UK", "2027-01-02 off_tour UK>NY"]
}

test "a trip before the tour or in a layoff is recorded" {
  days =
    diary(Files { absences: "Ann,2027-01-05,,sick,Boston,MA\nAnn,2026-12-24,,leave,London,UK" })
  expect days.first_items(2) == ["2026-12-24 off_tour NY>UK", "2026-12-25 off_tour UK>NY"]
  expect days.last_items(2) == ["2027-01-05 layoff NY>MA", "2027-01-06 off_tour MA>NY"]
}

test "a leap day is a day, and the calendar's last day has no morning after" {
  expect diary(Files { itinerary: "2028-02-28,2028-03-01,show,New York,NY" }).size == 3
  expect diary(Files { itinerary: "9999-12-31,,show,Boston,MA" }) == ["9999-12-31 show NY>MA"]
}

test "each way of counting treats arrivals, departures and inner journeys as it says" {
  journeys = [(boston, new_york), (new_york, boston), (new_york, buffalo), (boston, boston)]
  (counting, expected) = each(
    (Counting.any_part, [true, true, true, false]),
    (Counting.midnight, [true, false, true, false]),
    (Counting.whole_day, [false, false, true, false]),
  )
  for i, (morning, night) in journeys {
    day = Day { date: date("2026-03-01"), kind: :travel, morning, night }
    expect day.is_present(counting, place => place.jurisdiction == "NY") == expected[i]
  }
}

test "the export of days has an early trip, sickness, leave and a layoff" with scenarios {
  files = Files {
    ..new_year_week,
    itinerary: """
      {new_year_week.itinerary}
      2027-01-04,,layoff,,
      """,
    absences: """
      Ada,2026-12-26,,leave,Salem,US-MA
      Ada,2026-12-30,2026-12-31,sick,Boston,US-MA
      Ada,2027-01-02,,leave,,
      """,
    payslips: new_year_salary,
  }

  with_tour(files, () => {
    expect run_command("tour --csv days") == printed("""
      \u{feff}performer,date,kind,start_city,start_jurisdiction,end_city,end_jurisdiction
      Ada,2026-12-26,off_tour,New York,US-NY,Salem,US-MA
      Ada,2026-12-27,off_tour,Salem,US-MA,New York,US-NY
      Ada,2026-12-28,travel,New York,US-NY,Boston,US-MA
      Ada,2026-12-29,show,Boston,US-MA,Boston,US-MA
      Ada,2026-12-30,sick,Boston,US-MA,Boston,US-MA
      Ada,2026-12-31,sick,Boston,US-MA,Boston,US-MA
      Ada,2027-01-01,show,Boston,US-MA,Toronto,CA-ON
      Ada,2027-01-02,leave,Toronto,CA-ON,Toronto,CA-ON
      Ada,2027-01-03,travel,Toronto,CA-ON,New York,US-NY
      Ada,2027-01-04,layoff,New York,US-NY,New York,US-NY
      """)
  })
}
