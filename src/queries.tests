import ./fixtures { Files }
import ./report
import ./spans { all_time }

pub fn asked(payslips: Str, period: Span = all_time) -> List<Text> {
  report.remarks(Files { payslips }.statement(period))
}

pub const whole_tour = "Ann,2027-01-07,salary,2026-12-26,2027-01-05,9000,,\n"
