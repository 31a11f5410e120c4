import ./fixtures { Files }
import ./money { Money }
import ./payslips { PayKind }
import ./report
import ./spans { all_time, calendar_year }
import ./worlds { Period, Slip, offsets, on }

fn asked(payslips: Str, period: Span = all_time) -> List<Text> {
  report.remarks(Files { payslips }.statement(period))
}

const whole_tour = "Ann,2027-01-07,salary,2026-12-26,2027-01-05,9000,,\n"

test "December's days aren't unpaid just because their slip came in January" {
  expect asked(whole_tour, calendar_year(each(2026, 2027))) == []
}

test "a missing slip is pointed out" {
  expect asked("Ann,2027-01-07,salary,2026-12-26,2026-12-31,900,,")
    == ["Check: no salary covers 4 duty days (2027-01-01 to 2027-01-04)."]
}

test "a slip that was taken back doesn't stand in for a missing one" {
  expect asked(whole_tour + whole_tour.replace("9000", "-9000"))
    == ["Check: no salary covers 9 duty days (2026-12-26 to 2027-01-04)."]
}

fn salary_row(slip: Slip, cents: Int) -> Text {
  dates = "{on(slip.from)},{on(slip.from + slip.extra_days)}"
  "Ann,{on(slip.paid)},salary,{dates},{Money.units(cents)},,\n"
}

test "a duty day is unpaid unless a slip that was kept covers it" (
  kept: Slip?,
  reversed: List<Slip>,
) {
  var payslips = kept.map(slip => salary_row(slip, Int(slip.cents).abs() + 1)) else ""
  for slip in reversed {
    payslips = salary_row(slip, slip.cents) + payslips + salary_row(slip, -Int(slip.cents))
  }

  statement = Files { payslips }.statement()
  covered =
    kept.map(slip => offsets(slip.from, slip.from + slip.extra_days).map(at => on(at))) else []
  unpaid = statement.ledger.days.count(day => day.kind.is_duty and not covered.has(day.date))
  expect statement.queries.sum(query => if query is :unpaid_duty(count, _) { count } else { 0 })
    == unpaid
}

test "a repeated line is pointed out, and still counted" {
  payslips = whole_tour.repeat(2)
  expect asked(payslips) == ["Check: payslips.csv, line 3 repeats line 2. Both are counted."]
  expect Files { payslips }.statement().ledger.total().salary == 18000
}

test "salary that went home for lack of duty days is pointed out" {
  expect asked("{whole_tour}Ann,2027-01-07,salary,2027-01-05,2027-01-05,50,,")
    == ["Check: payslips.csv, line 3 covers no duty day, so its salary is placed at home."]
}

test "a fee in a place where the performer wasn't is pointed out" {
  expect asked("{whole_tour}Ann,2027-01-07,fee,2026-12-30,,90,Boston,MA") == []
  expect asked("{whole_tour}Ann,2027-01-07,fee,2026-12-31,,90,Boston,MA")
    == ["Check: payslips.csv, line 3 has a fee in Boston (MA), but that day isn't counted there."]
}

test "a fee doesn't stand in for a missing salary, nor a rest day for a duty day" {
  expect asked(
    "Ann,2027-01-07,fee,2026-12-28,,90,,\nAnn,2027-01-07,salary,2026-12-29,2026-12-29,50,,"
  )
    == [
      "Check: payslips.csv, line 3 covers no duty day, so its salary is placed at home.",
      "Check: no salary covers 9 duty days (2026-12-26 to 2027-01-04).",
    ]
}

test "a repeat has the same date, work and amount as any earlier line" {
  similar = each(
    whole_tour.replace("2027-01-07", "2027-01-08"),
    whole_tour.replace("2026-12-26", "2026-12-27"),
    whole_tour.replace("9000", "9000.01"),
  )
  expect asked("{whole_tour}{similar}{whole_tour}")
    == ["Check: payslips.csv, line 4 repeats line 2. Both are counted."]
}

const whole_allowance = whole_tour.replace("salary", "allowance")

test "repeats of every kind are pointed out in file order" {
  tax = "Ann,2027-01-07,tax,2026-12-26,2027-01-05,9000,,MA\n"
  expect asked("{tax}{whole_tour}{whole_allowance}".repeat(2)) == [
    "Check: payslips.csv, line 5 repeats line 2. Both are counted.",
    "Check: payslips.csv, line 6 repeats line 3. Both are counted.",
    "Check: payslips.csv, line 7 repeats line 4. Both are counted.",
  ]
}

test "a tax only repeats one in the same place" {
  places: List<Text> = ["Boston,MA", each(",MA", "Salem,MA", "Boston,UK"), "boston,ma"]
  taxes = places.map(place => "Ann,2027-01-07,tax,2026-12-26,,30,{place}\n")
  expect asked(whole_tour + taxes.join(""))
    == ["Check: payslips.csv, line 5 repeats line 3. Both are counted."]
}

test "allowance and tax lines aren't checked as salaries or fees, and don't stand in for them" {
  line = each("allowance,2026-12-01,2027-01-31,90,,", "tax,2026-12-01,2027-01-31,90,Albany,NY")
  expect asked("Ann,2027-01-07,{line}") == asked("")
}

test "a slip is checked in the year it was paid, against the days of any year" {
  payslips = whole_tour + "Ann,2027-01-07,fee,2026-12-28,,90,,\n".repeat(2)
  expect asked(payslips, calendar_year(2026)) == []
  expect asked(payslips, calendar_year(2027))
    == ["Check: payslips.csv, line 4 repeats line 3. Both are counted."]
}

test "joining before the itinerary begins is pointed out, in any year's statement" {
  (joined, expected) = each(
    ("2026-12-25", "Check: joined on 2026-12-25, but the itinerary begins on 2026-12-26."),
    ("0000-01-01", "Check: joined on 0000-01-01, but the itinerary begins on 2026-12-26."),
    ("2026-12-26", ""),
  )
  files = Files { cast: "Ann,New York,NY,{joined},", payslips: whole_tour }
  expect report.remarks(files.statement(calendar_year(each(2026, 2030)))).join("\n") == expected
}

test "a window that's longer than the calendar is undercounted" {
  limits = "Life,NY,any_part,900,{Int.max_value()},800,everyone"
  expect report.remarks(Files { limits, payslips: whole_tour }.statement())
    == ["Check: Life may be undercounted, as days before 2026-12-26 aren't recorded."]
}

test "a limit that can count no day comes between undercounted ones and an early joining" {
  files = Files {
    more_rules: "US,,,any_part,0,0",
    cast: "Ann,New York,NY,2026-12-25,",
    payslips: "{whole_tour}Ann,2027-01-07,tax,2026-12-26,,5,Washington,US",
    limits: "Nation,us,duty,9,30,8,everyone\nHome,NY,any_part,9,30,8,everyone",
  }

  expect report.remarks(files.statement(calendar_year(each(2026, 2027, 2030)))) == [
    "Check: Home may be undercounted, as days before 2026-12-26 aren't recorded.",
    "Check: no day can count toward Nation, as nobody is ever in the jurisdictions named.",
    "Check: joined on 2026-12-25, but the itinerary begins on 2026-12-26.",
  ]
}

test "a salary for all of time has all but the tour's eleven days unlisted" {
  expect asked("Ann,2027-01-07,salary,0000-01-01,9999-12-31,9000,,") == [
    "Check: payslips.csv, line 2 covers 3,652,414 days that the itinerary doesn't list.",
    "Check: payslips.csv, line 2 is paid on 2027-01-07, but runs from 0000-01-01.",
  ]
}

test "unused rates are listed in their file's order, with their first row's spelling" {
  more_rules = """
    uk,Londres,2027-06-01,,1,1
    MA,Cámbridge,,,1,1
    UK,Boston,,,1,1
    MA,Cambridge,2027-06-01,,1,1
    MA,,2027-06-01,,1,1
    """
  expect report.remarks(Files { more_rules, payslips: whole_tour }.statement()) == [
    "Check: rules.csv, line 5 has rates for Londres (UK), which isn't on the itinerary.",
    "Check: rules.csv, line 6 has rates for Cámbridge (MA), which isn't on the itinerary.",
    "Check: rules.csv, line 7 has rates for Boston (UK), which isn't on the itinerary.",
  ]
}

test "rates aren't unused just because the itinerary has other accents" {
  files = Files {
    more_rules: "MA,Bóston,,,1,1",
    absences: "Ann,2026-12-29,,sick,Salem,MA",
    payslips: whole_tour,
  }

  expect report.remarks(files.statement()) == []
}

test "a day that no allowance line includes is pointed out in its own year" {
  payslips = "{whole_tour}Ann,2028-01-07,allowance,2026-12-28,2027-01-02,0.01,,"
  late = "Check: payslips.csv, line 3 is paid on 2028-01-07, but runs from 2026-12-28."
  expect asked(payslips, calendar_year(2026))
    == ["Check: no allowance line covers 1 day (2026-12-27), worth 50.00.", late]
  expect asked(payslips, calendar_year(2027))
    == ["Check: no allowance line covers 2 days (2027-01-03 to 2027-01-04), worth 175.00.", late]
  expect asked(payslips, calendar_year(2028)) == [late]
}

test "a day whose allowance is 0.00 needs no line, and doesn't place one" {
  files = Files {
    more_rules: "FR,,,midnight,608,0",
    itinerary: "2026-12-26,2027-01-05,show,Paris,FR",
    payslips: "{whole_tour}Ann,2027-01-07,allowance,2026-12-25,{each("2026-12-25", "2026-12-26")},50,,",
  }

  expect report.remarks(files.statement()) == [
    "Check: payslips.csv, line 3 covers no allowance, so it's placed at home.",
    "Check: no allowance line covers 10 days (2026-12-27 to 2027-01-05), worth 6,080.00.",
  ]
}

test "tax without earnings is pointed out, unless it's national, for home or refunded" {
  taxes = ["1200,London,UK", "5,,US", "5,Buffalo,NY", "5,,MA", "-5,Boston,MA"].map(
    cells => "Ann,2028-01-07,tax,2026-12-26,,{cells}\n"
  )
  files = Files { more_rules: "US,,,any_part,0,0", payslips: whole_tour + taxes.join("") }
  late = offsets(3, 7).map(
    line => "Check: payslips.csv, line {line} is paid on 2028-01-07, but runs from 2026-12-26."
  )
  expect report.remarks(files.statement()) == late
  expect report.remarks(files.statement(calendar_year(2028)))
    == ["Check: 1,200.00 was withheld for UK, where nothing was earned."] + late
}

type Gap = Int where 298 <= it <= 303

data DistantLine { kind: PayKind, gap: Gap, is_early: Bool }

test "just the lines paid over 300 days from their first date come last, in file order" (
  lines: List<DistantLine>,
  period: Period,
) {
  var payslips = "", expected = List<Text>()
  for at, line in lines {
    paid = on(if line.is_early { -line.gap } else { line.gap })
    last = on(if line.kind == :fee { 0 } else { 6 })
    place = if line.kind is :fee | :tax { "Boston,MA" } else { "," }
    payslips += "Ann,{paid},{line.kind.name},{on(0)},{last},10,{place}\n"
    if line.gap > 300 {
      expected.push("Check: payslips.csv, line {at + 2} is paid on {paid}, but runs from {on(0)}.")
    }
  }

  remarks = asked(payslips, period.span())
  expect remarks == remarks.filter(remark => not remark.contains("is paid on")) + expected
}
