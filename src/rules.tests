import ./fixtures { buffalo, date, new_york, refusal, rules_csv }

const source = Source { file: "cast.csv", line: 2 }

fn problem(rows: Str) -> Text {
  refusal(() => { _ = read(rules_csv + rows) })
}

test "a city's rates beat its jurisdiction's, and new rates begin on their date" {
  rules = read(
    rules_csv + """
      NY,New York,2027-02-01,,95,71
      NY,,2027-03-01,,86,64
      NY,,2027-01-01,,84,63
      ny,new york,,any_part,92,69
      """
  )
  dates = ["2026-12-31", "2027-01-01", "2027-02-01", "2027-03-01"].map(text => date(text))
  expect dates.map(day => rules.rates(buffalo, day).daily.units) == [8000, 8400, 8400, 8600]
  expect dates.map(day => rules.rates(new_york, day).travel.units) == [6900, 6900, 7100, 7100]
  expect rules.counting("UK") == :midnight
}

test "a place is the same however its names are capitalized" {
  var rules = read(rules_csv)
  expect rules.place("New York", "ny", source) == new_york
  expect rules.place("NEW YORK", "Ny", source) == new_york
}

test "an accented capital doesn't split a city in two, or lose its rates" {
  var rules = read(rules_csv + "FR,,,midnight,1,1\nFR,évry,,,2,2")
  place = rules.place("Évry", "FR", source)
  expect rules.place(each("ÉVRY", "évry", "E\u{301}vry"), "FR", source) == place
  expect rules.rates(place, date("2026-03-01")).daily == 2
}

test "a city is shown as it was first spelled in its own jurisdiction" {
  var rules = read(rules_csv)
  typed = [("León", "NY"), ("Leon", "MA"), ("LEON", "NY"), ("Léon", "MA"), ("LEÓN", "UK")]
  expect typed.map(((city, jurisdiction)) => rules.place(city, jurisdiction, source).city)
    == ["León", "Leon", "León", "Leon", "León"]
}

test "accents are ignored in other alphabets too" {
  var rules = read(rules_csv)
  (first, second) =
    each(("Αθήνα", "ΑΘΗΝΑ"), ("Орёл", "Орел"), ("Ǣrø", "Æro"), ("Đà Nẵng", "Da Nang"))
  place = rules.place(first, "UK", source)
  expect rules.place(second, "UK", source) == place
}

test "other spellings are other cities" {
  var rules = read(rules_csv)
  (first, second) = each(
    ("New York", "NYC"),
    ("Köln", "Koeln"),
    ("Ærø", "Aero"),
    ("St. Louis", "St Louis"),
    ("O’Fallon", "O'Fallon"),
    ("Winston–Salem", "Winston-Salem"),
    ("पुरी", "परी"),
    ("かが", "かか"),
  )
  place = rules.place(first, "UK", source)
  expect rules.place(second, "UK", source) != place
}

test "accents count in a jurisdiction's name" {
  rules = read(rules_csv + "Québec,,,midnight,1,1")
  expect refusal(() => { _ = rules.jurisdiction_name("Quebec", source) }) != "accepted"
}

test "a place has to be whole, and in a known jurisdiction" {
  var rules = read(rules_csv)
  expect refusal(() => { _ = rules.place("Paris", "FR", source) })
    == `cast.csv, line 2: rules.csv has no standard row for the jurisdiction "FR"`
  expect refusal(() => { _ = rules.place("", "NY", source) })
    == "cast.csv, line 2: a place needs both a city and a jurisdiction"
}

test "a table that is incomplete or contradicts itself is refused" {
  expect problem("ny,,,midnight,1,1") == "rules.csv, line 5: ny is listed twice"
  expect problem(",,,midnight,1,1") == "rules.csv, line 5: the jurisdiction is blank"
  expect problem("FR,,,,1,1").ends_with("counting has to be any_part, midnight or whole_day")
  expect problem("FR,Paris,,midnight,1,1").ends_with(`no standard row for the jurisdiction "FR"`)
  expect problem("NY,Albany,,midnight,1,1").ends_with("NY already counts days by any_part")
  expect problem("NY,Albany,,,1,1\nNY,ALBANY,,,2,2")
    == "rules.csv, line 6: an earlier row has rates for the same place and date"
  expect problem("FR,,,midnight,-1,1")
    == "rules.csv, line 5: daily_allowance: must be 0 to 10000000000"
}
