import ./fixtures { date, london, refusal, rules_csv }

fn cast_of(performers: Str, absences: Str = "") -> Cast {
  var table = rules.read(rules_csv)
  march = Span { first: date("2026-03-01"), last: date("2026-03-31") }
  var cast =
    read("performer,home_city,home_jurisdiction,joined,left\n{performers}", march, edit table)
  cast.read_absences("performer,from,to,reason,city,jurisdiction\n{absences}", edit table)
  cast
}

fn problem(performers: Str, absences: Str = "") -> Text {
  refusal(() => { _ = cast_of(performers, absences) })
}

const zoe = "Zoë,Boston,MA,,\n"

test "an engagement is the part of the tour between joining and leaving" {
  cast = cast_of("{zoe}Ann,Boston,MA,2026-03-10,2030-01-01\nBo,Boston,MA,2020-01-01,2026-03-01")
  expect cast.performers.map(performer => "{performer.engagement}")
    == ["2026-03-01 to 2026-03-31", "2026-03-10 to 2026-03-31", "2026-03-01"]
}

test "an absence belongs to one performer, and includes both of its dates" {
  cast = cast_of("{zoe}Ann,Boston,MA,,", "ZOË,2026-03-02,2026-03-04,leave,London,UK")
  expect cast.performers[0].absence_on(date(each("2026-03-02", "2026-03-04")))?.place == london
  expect cast.performers[0].absence_on(date(each("2026-03-01", "2026-03-05"))) is none
  expect cast.performers[1].absences.is_empty()
}

test "mistakes in the cast are refused" {
  expect problem("") == "cast.csv, line 1: the cast is empty"
  expect problem(",Boston,MA,,") == "cast.csv, line 2: the performer's name is blank"
  expect problem("{zoe}zoë,London,UK,,") == "cast.csv, line 3: zoë is listed twice"
  expect problem(each("Ann,Boston,MA,2026-04-01,", "Ann,Boston,MA,2026-03-09,2026-03-08"))
    == "cast.csv, line 2: no day of the itinerary is between joined and left"
}

test "an absence is refused exactly if it shares a date with any earlier one" {
  (first, extra_days) = (each(10..18), each(0..7))
  earlier = "Zoë,2026-03-13,2026-03-15,sick,,\nZoë,2026-03-01,,sick,,\n"
  answer = problem(zoe, "{earlier}Zoë,2026-03-{first},2026-03-{first + extra_days},leave,London,UK")
  if [13, 14, 15].any(day => first <= day <= first + extra_days) {
    expect answer == "absences.csv, line 4: this absence overlaps the one on line 2"
  } else {
    expect answer == "accepted"
  }
}

test "mistakes in the absences are refused" {
  expect problem(zoe, "Zoe,2026-03-02,,sick,,") == `absences.csv, line 2: "Zoe" isn't in cast.csv`
  expect problem(zoe, "Zoë,2026-03-02,2026-03-04,sick,,\nZoë,2026-03-04,,leave,,")
    == "absences.csv, line 3: this absence overlaps the one on line 2"
}
