import ./fixtures { Files }
import ./payslips { PayKind }
import ./report
import ./spans { all_time, calendar_year }
import ./worlds { Period, offsets, on }

pub fn asked(payslips: Str, period: Span = all_time) -> List<Text> {
  report.remarks(Files { payslips }.statement(period))
}

pub const whole_tour = "Ann,2027-01-07,salary,2026-12-26,2027-01-05,9000,,\n"

test "a repeated line is pointed out, and still counted" {
  payslips = whole_tour.repeat(2)
  expect asked(payslips) == ["Check: payslips.csv, line 3 repeats line 2. Both are counted."]
  expect Files { payslips }.statement().ledger.total().salary == 18000
}

test "a repeat has the same date, work and amount as any earlier line" {
  similar = each(
    whole_tour.replace("2027-01-07", "2027-01-08"),
    whole_tour.replace("2026-12-26", "2026-12-27"),
    whole_tour.replace("9000", "9000.01"),
  )
  expect asked("{whole_tour}{similar}{whole_tour}")
    == ["Check: payslips.csv, line 4 repeats line 2. Both are counted."]
}

const whole_allowance = whole_tour.replace("salary", "allowance")

test "repeats of every kind are pointed out in file order" {
  tax = "Ann,2027-01-07,tax,2026-12-26,2027-01-05,9000,,MA\n"
  expect asked("{tax}{whole_tour}{whole_allowance}".repeat(2)) == [
    "Check: payslips.csv, line 5 repeats line 2. Both are counted.",
    "Check: payslips.csv, line 6 repeats line 3. Both are counted.",
    "Check: payslips.csv, line 7 repeats line 4. Both are counted.",
  ]
}

test "a tax only repeats one in the same place" {
  places: List<Text> = ["Boston,MA", each(",MA", "Salem,MA", "Boston,UK"), "boston,ma"]
  taxes = places.map(place => "Ann,2027-01-07,tax,2026-12-26,,30,{place}\n")
  expect asked(whole_tour + taxes.join(""))
    == ["Check: payslips.csv, line 5 repeats line 3. Both are counted."]
}

test "a slip is checked in the year it was paid, against the days of any year" {
  payslips = whole_tour + "Ann,2027-01-07,fee,2026-12-28,,90,,\n".repeat(2)
  expect asked(payslips, calendar_year(2026)) == []
  expect asked(payslips, calendar_year(2027))
    == ["Check: payslips.csv, line 4 repeats line 3. Both are counted."]
}

test "unused rates are listed in their file's order, with their first row's spelling" {
  more_rules = """
    uk,Londres,2027-06-01,,1,1
    MA,Cámbridge,,,1,1
    UK,Boston,,,1,1
    MA,Cambridge,2027-06-01,,1,1
    MA,,2027-06-01,,1,1
    """
  expect report.remarks(Files { more_rules, payslips: whole_tour }.statement()) == [
    "Check: rules.csv, line 5 has rates for Londres (UK), which isn't on the itinerary.",
    "Check: rules.csv, line 6 has rates for Cámbridge (MA), which isn't on the itinerary.",
    "Check: rules.csv, line 7 has rates for Boston (UK), which isn't on the itinerary.",
  ]
}

test "rates aren't unused just because the itinerary has other accents" {
  files = Files {
    more_rules: "MA,Bóston,,,1,1",
    absences: "Ann,2026-12-29,,sick,Salem,MA",
    payslips: whole_tour,
  }

  expect report.remarks(files.statement()) == []
}

test "a day that no allowance line includes is pointed out in its own year" {
  payslips = "{whole_tour}Ann,2028-01-07,allowance,2026-12-28,2027-01-02,0.01,,"
  late = "Check: payslips.csv, line 3 is paid on 2028-01-07, but runs from 2026-12-28."
  expect asked(payslips, calendar_year(2026))
    == ["Check: no allowance line covers 1 day (2026-12-27), worth 50.00.", late]
  expect asked(payslips, calendar_year(2027))
    == ["Check: no allowance line covers 2 days (2027-01-03 to 2027-01-04), worth 175.00.", late]
  expect asked(payslips, calendar_year(2028)) == [late]
}

test "a day whose allowance is 0.00 needs no line, and doesn't place one" {
  files = Files {
    more_rules: "FR,,,midnight,608,0",
    itinerary: "2026-12-26,2027-01-05,show,Paris,FR",
    payslips: "{whole_tour}Ann,2027-01-07,allowance,2026-12-25,{each("2026-12-25", "2026-12-26")},50,,",
  }

  expect report.remarks(files.statement()) == [
    "Check: payslips.csv, line 3 covers no allowance, so it's placed at home.",
    "Check: no allowance line covers 10 days (2026-12-27 to 2027-01-05), worth 6,080.00.",
  ]
}

test "tax without earnings is pointed out, unless it's national, for home or refunded" {
  taxes = ["1200,London,UK", "5,,US", "5,Buffalo,NY", "5,,MA", "-5,Boston,MA"].map(
    cells => "Ann,2028-01-07,tax,2026-12-26,,{cells}\n"
  )
  files = Files { more_rules: "US,,,any_part,0,0", payslips: whole_tour + taxes.join("") }
  late = offsets(3, 7).map(
    line => "Check: payslips.csv, line {line} is paid on 2028-01-07, but runs from 2026-12-26."
  )
  expect report.remarks(files.statement()) == late
  expect report.remarks(files.statement(calendar_year(2028)))
    == ["Check: 1,200.00 was withheld for UK, where nothing was earned."] + late
}

type Gap = Int where 298 <= it <= 303

data DistantLine { kind: PayKind, gap: Gap, is_early: Bool }

test "just the lines paid over 300 days from their first date come last, in file order" (
  lines: List<DistantLine>,
  period: Period,
) {
  var payslips = "", expected = List<Text>()
  for at, line in lines {
    paid = on(if line.is_early { -line.gap } else { line.gap })
    last = on(if line.kind == :fee { 0 } else { 6 })
    place = if line.kind is :fee | :tax { "Boston,MA" } else { "," }
    payslips += "Ann,{paid},{line.kind.name},{on(0)},{last},10,{place}\n"
    if line.gap > 300 {
      expected.push("Check: payslips.csv, line {at + 2} is paid on {paid}, but runs from {on(0)}.")
    }
  }

  remarks = asked(payslips, period.span())
  expect remarks == remarks.filter(remark => not remark.contains("is paid on")) + expected
}
