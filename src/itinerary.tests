import ./fixtures { boston, date, refusal, rules_csv }

fn itinerary(rows: Str) -> Itinerary {
  var table = rules.read(rules_csv)
  read("from,to,activity,city,jurisdiction\n{rows}", edit table)
}

fn problem(rows: Str) -> Text {
  refusal(() => { _ = itinerary(rows) })
}

const first_week = "2026-03-01,2026-03-07,show,Boston,MA\n"

test "rows may be in any order" {
  tour = itinerary("2026-03-09,2026-03-10,layoff,,\n{first_week}2026-03-08,,travel,,")
  expect "{tour.span}" == "2026-03-01 to 2026-03-10"
  expect tour.entry_on(date("2026-02-28")) is none
  expect tour.entry_on(date("2026-03-07"))?.place == boston
  expect tour.entry_on(date("2026-03-08"))?.activity == :travel
  expect tour.entry_on(date("2026-03-10"))?.activity == :layoff
  expect tour.entry_on(date("2026-03-11")) is none
}

test "each date has to be listed exactly once" {
  expect problem("") == "itinerary.csv, line 1: the itinerary has no days"
  expect problem("{first_week}2026-03-07,,travel,,")
    == "itinerary.csv, line 3: 2026-03-07 is also on line 2"
  expect problem("{first_week}2026-03-09,,travel,,")
    == "itinerary.csv, line 3: days are missing between 2026-03-07 and 2026-03-09"
  expect problem("2026-03-02,2026-03-01,layoff,,")
    == "itinerary.csv, line 2: it ends on 2026-03-01, before it begins on 2026-03-02"
}

test "a show needs a place, and a layoff can't have one" {
  expect problem("2026-03-01,,show,,").ends_with("a show day needs a city and a jurisdiction")
  expect problem("2026-03-01,,layoff,Boston,MA").ends_with("so leave its place blank")
}

test "a rehearsal or a rest day with no place isn't taken to be at home" {
  activity = each("rehearsal", "rest")
  expect problem("2026-03-01,,{activity},,").ends_with("day needs a city and a jurisdiction")
}
