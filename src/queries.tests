import ./fixtures { Files }
import ./report
import ./spans { all_time, calendar_year }

fn asked(payslips: Str, period: Span = all_time) -> List<Text> {
  report.remarks(Files { payslips }.statement(period))
}

const whole_tour = "Ann,2027-01-07,salary,2026-12-26,2027-01-05,9000,,\n"

test "December's days aren't unpaid just because their slip came in January" {
  expect asked(whole_tour, calendar_year(each(2026, 2027))) == []
}

test "a missing slip is pointed out" {
  expect asked("Ann,2027-01-07,salary,2026-12-26,2026-12-31,900,,")
    == ["Check: no salary covers 4 duty days (2027-01-01 to 2027-01-04)."]
}

test "a repeated line is pointed out, and still counted" {
  payslips = whole_tour.repeat(2)
  expect asked(payslips) == ["Check: payslips.csv, line 3 repeats line 2. Both are counted."]
  expect Files { payslips }.statement().ledger.total().salary == 18000
}

test "salary that went home for lack of duty days is pointed out" {
  expect asked("{whole_tour}Ann,2027-01-07,salary,2027-01-05,2027-01-05,50,,")
    == ["Check: payslips.csv, line 3 covers no duty day, so its salary is placed at home."]
}

test "a fee in a place where the performer wasn't is pointed out" {
  expect asked("{whole_tour}Ann,2027-01-07,fee,2026-12-30,,90,Boston,MA") == []
  expect asked("{whole_tour}Ann,2027-01-07,fee,2026-12-31,,90,Boston,MA")
    == ["Check: payslips.csv, line 3 has a fee in Boston (MA), but that day isn't counted there."]
}
