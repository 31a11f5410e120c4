import server/scenarios { CommandResult, run_command }
import ./fixtures { Files, boston, date, london, refusal }
import ./main { with_tour }
import ./model { Model }
import ./weeks { new_year_salary, new_year_week }
import ./worlds { Offset, World, on }

fn item(payslips: Str) -> Item { Files { payslips }.tour().slip_lines[0][0].item }

fn problem(payslips: Str, absences: Str = "") -> Text {
  refusal(() => { _ = Files { payslips, absences }.tour() })
}

test "a fee is placed by the day it was earned, and not the day it was paid" {
  expect item("Ann,2027-01-02,fee,2026-12-28,,90,,") == :fee(date("2026-12-28"), boston)
  expect item("Ann,2027-01-02,fee,2026-12-29,,90,,") == :fee(date("2026-12-29"), boston)
}

test "a fee's own place beats the itinerary's" {
  expect item("Ann,2027-01-02,fee,2026-12-30,,90,boston,ma") == :fee(date("2026-12-30"), boston)
  expect item("Ann,2027-01-02,fee,2026-12-28,,90,London,UK") == :fee(date("2026-12-28"), london)
}

test "a fee's place is never guessed" {
  expect problem("Ann,2027-01-02,fee,2026-12-30,,90,,")
    == "payslips.csv, line 2: say where this fee was earned, as 2026-12-30 is classed as travel"
  expect problem("Ann,2027-01-02,fee,2025-12-28,,90,,").ends_with("classed as off_tour")
  expect problem("Ann,2027-01-02,fee,2026-12-28,,90,,", "Ann,2026-12-28,,sick,,")
    .ends_with("classed as sick")
}

test "a fee is placed by its own performer's day, or else refused" (world: World, at: Offset) {
  for position, member in world.cast {
    files = Files { ..world.files(), payslips: "P{position},2027-02-01,fee,{on(at)},,90,," }
    expected = Model(world, member)
    if expected.kind(at) is "show" | "rehearsal" | "rest" {
      town = expected.bed(at)
      expect files.tour().slip_lines[position].map(line => line.item)
        == [:fee(on(at), Place { jurisdiction: town.region.name, city: town.city })]
    } else {
      expect refusal(() => { _ = files.tour() }).ends_with("classed as {expected.kind(at)}")
    }
  }
}

test "a tax's place is matched like any other, and its city is optional" {
  (cells, expected) = each(
    (",ma", Location.no_city("MA")),
    ("\u{200b},MA", Location.no_city("MA")),
    ("BÓSTON,ma", Location.city(boston)),
  )
  lines = Files { payslips: "Ann,2027-01-02,tax,2020-01-01,,-90,{cells}" }.tour().slip_lines[0]
  expect lines[0].item is :tax(_, location) and location == expected
}

test "a line that isn't clear is refused" {
  (line, ending) = each(
    ("salary,2026-12-26,,90,,", "a salary needs the last date of its period"),
    ("salary,2026-12-26,2026-12-27,90,Boston,MA", "so leave its place blank"),
    ("fee,2026-12-26,2026-12-27,90,,", "a fee is for a single date"),
    ("allowance,2026-12-26,,90,,", "an allowance needs the last date of its period"),
    ("allowance,2026-12-26,2026-12-27,90,Boston,MA", "so leave its place blank"),
    ("allowance,2026-12-26,2026-12-27,90,,MA", "a place needs both a city and a jurisdiction"),
    ("tax,2026-12-26,,90,,", "a tax needs a jurisdiction"),
    ("tax,2026-12-26,,90,Boston,\u{200b}", "a tax needs a jurisdiction"),
    ("tax,2026-12-26,,90,,US", `rules.csv has no standard row for the jurisdiction "US"`),
    ("tax,2026-12-26,2026-12-25,90,,MA", "before it begins on 2026-12-26"),
  )
  expect problem("Ann,2027-01-02,{line}").ends_with(ending)
}

test "an amount is never rounded, cut down or assumed" {
  amount = each("90.005", "10000000000.01", "", "$90")
  expect problem("Ann,2027-01-02,fee,2026-12-28,,{amount},,")
    .starts_with("payslips.csv, line 2: amount: ")
}

test "pay for someone who isn't in the cast is refused" {
  expect problem("Anne,2027-01-02,fee,2026-12-28,,90,,").ends_with(`"Anne" isn't in cast.csv`)
}

test "a tax with no jurisdiction is refused, and so is an allowance with a place" with scenarios {
  (lines, message) = each(
    ("Ada,2027-01-07,tax,2026-12-28,2027-01-03,150.00,,", "line 3: a tax needs a jurisdiction"),
    (
      "Ada,2027-01-07,tax,2026-12-28,,30.00,,US-MA\n"
        + "Ada,2027-01-07,allowance,2026-12-28,2026-12-30,220.00,Boston,US-MA",
      "line 4: an allowance is apportioned, so leave its place blank",
    ),
  )
  with_tour(Files { ..new_year_week, payslips: "{new_year_salary}\n{lines}" }, () => {
    expect run_command("tour")
      == CommandResult { exit_code: 1, stderr: "tourdays: payslips.csv, {message}\n" }
  })
}
