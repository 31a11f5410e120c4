import server/scenarios { run_command }
import ./fixtures { Files }
import ./main { printed, with_tour }
import ./weeks { new_year_salary, new_year_week }

fn paid(files: Files) -> List<Text> {
  files.statement().ledger.allowances
    .map(paid => "{paid.date} {paid.place.city} {paid.scale.name} {paid.amount}")
}

fn paid_on(date: Str, absences: Str) -> List<Text> {
  paid(Files { absences }).filter_map(line => line.strip_prefix("{date} ").map(rest => "{rest}"))
}

test "each day away from home earns one allowance, even a day in two places" {
  expect paid(Files {}) == [
    "2026-12-27 Boston travel 50.00",
    "2026-12-28 Boston daily 70.00",
    "2026-12-29 Boston daily 70.00",
    "2026-12-30 London travel 75.00",
    "2026-12-31 London daily 100.00",
    "2027-01-01 London daily 100.00",
    "2027-01-02 London daily 100.00",
    "2027-01-03 London daily 100.00",
    "2027-01-04 London travel 75.00",
  ]
}

test "playing your home city earns nothing" {
  expect paid(Files { cast: "Bo,Boston,MA,2026-12-27,2026-12-29" }).is_empty()
}

test "sickness on the road keeps the allowance, but leave and sickness at home don't" {
  expect paid_on("2026-12-28", "Ann,2026-12-28,,sick,,") == ["Boston daily 70.00"]
  expect paid_on("2026-12-28", "Ann,2026-12-28,,leave,,") == []
  expect paid_on("2026-12-29", "Ann,2026-12-28,2026-12-29,sick,New York,NY") == []
  expect paid_on("2027-01-05", "Ann,2027-01-05,,sick,Boston,MA") == []
}

test "rejoining the company is paid as travel, but going home from a holiday isn't paid" {
  expect paid_on("2027-01-02", "Ann,2027-01-01,,leave,Buffalo,NY") == ["London travel 75.00"]
  expect paid_on("2027-01-04", "Ann,2027-01-03,,leave,Buffalo,NY") == []
}

test "one performer's home is a night away for another" {
  statement = Files { cast: "Ann,New York,NY,,\nBo,Boston,MA,,2026-12-29" }.statement(position: 1)
  expect statement.ledger.allowances.map(paid => "{paid.date} {paid.place.city}")
    == ["2026-12-26 New York", "2026-12-27 New York"]
}

test "a no-break space doesn't lose a rate, or make the home city pay one" {
  raised = paid(Files { more_rules: "UK,\u{a0},2027-01-01,,200,150" })
  expect raised.has("2027-01-01 London daily 200.00")

  visiting = paid(Files { cast: "Bo,Boston,MA,,", more_rules: "NY,New\u{a0}York,,,92,69" })
  expect visiting.has("2026-12-26 New York travel 69.00")

  expect paid(Files { cast: "Ann,New\u{a0}York,NY,," }) == paid(Files {})
}

test "the export of allowances follows absences, and rates that change" with scenarios {
  files = Files {
    ..new_year_week,
    more_rules: """

      US-MA,Boston,2026-12-30,,92,69
      US-MA,,2026-12-29,,84,63
      CA-ON,,2027-01-01,,78,58.50
      """,
    absences: """
      Ada,2026-12-26,,leave,Salem,US-MA
      Ada,2026-12-30,2026-12-31,sick,Boston,US-MA
      Ada,2027-01-02,,leave,,
      """,
    payslips: new_year_salary,
  }

  with_tour(files, () => {
    expect run_command("tour --csv allowances") == printed("""
      \u{feff}performer,date,city,jurisdiction,rate,amount
      Ada,2026-12-28,Boston,US-MA,travel,60.00
      Ada,2026-12-29,Boston,US-MA,daily,84.00
      Ada,2026-12-30,Boston,US-MA,daily,92.00
      Ada,2026-12-31,Boston,US-MA,daily,92.00
      Ada,2027-01-01,Toronto,CA-ON,travel,58.50
      """)
  })
}
