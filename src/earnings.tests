import ./fixtures { Files }
import ./spans { all_time, calendar_year }

fn shares(payslips: Str, absences: Str = "", period: Span = all_time) -> List<Text> {
  Files { payslips, absences }.statement(period).ledger.shares
    .map(share => "{share.place.city} {share.duty_days} {share.amount}")
}

const december = "Ann,2027-01-02,salary,2026-12-26,2026-12-31,1000,,\n"

test "salary follows the duty days, and a travel day counts once, where it ends" {
  expect shares(december) == ["New York 1 200.00", "Boston 2 400.00", "London 2 400.00"]
}

test "a day of absence takes no salary" {
  expect shares(december, "Ann,2026-12-28,,{each("sick", "leave")},,")
    == ["New York 1 250.00", "Boston 1 250.00", "London 2 500.00"]
}

test "odd cents go to the largest remainder, and a reversal takes the same cents back" {
  sign = each("", "-")
  expect shares("Ann,2027-01-02,salary,2026-12-26,2026-12-28,{sign}100,,")
    == ["New York 1 {sign}33.33", "Boston 2 {sign}66.67"]
}

test "a tied cent goes to the place that was worked first" {
  expect shares("Ann,2027-01-02,salary,2026-12-28,2026-12-30,0.01,,")
    == ["Boston 1 0.01", "London 1 0.00"]
}

test "a fee isn't spread with the salary" {
  expect shares("{december}Ann,2027-01-02,fee,2026-12-28,,99.99,,")
    == shares(december) + ["Boston 0 99.99"]
}

test "salary for a period with no duty day goes home" {
  expect shares("Ann,2027-01-02,salary,2026-12-29,2026-12-29,50,,") == ["New York 0 50.00"]
}

test "pay belongs to the year it was received, but to the places where it was earned" {
  expect shares(december, period: calendar_year(2026)).is_empty()
  expect shares(december, period: calendar_year(2027)) == shares(december)
}

test "salary with no duty day goes to the performer's own home" {
  files = Files {
    cast: "Ann,New York,NY,,\nBo,London,UK,,",
    payslips: "Bo,2027-01-02,salary,2026-12-29,2026-12-29,50,,",
  }

  expect files.statement(position: 1).ledger.shares.map(share => share.place.city) == ["London"]
}
