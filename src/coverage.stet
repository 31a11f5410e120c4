// Matches the allowances that the company paid with those that the performer earned.
import time { Date }
import ./allowances { Allowance }
import ./money { Money }
import ./payslips { SlipLine }
import ./places { Place }
import ./spans { Span }

// The part of an allowance line that falls to one place.
pub data Portion { place: Place, amount: Money }

pub fn earns_anything(dates: Span, earned: [Allowance]) -> Bool {
  earned.any(allowance => dates.has(allowance.date) and allowance.amount > 0)
}

// Shares out what was paid for `dates`. `earned` is for the whole record, whatever the period.
pub fn share(amount: Money, dates: Span, earned: [Allowance], home: Place) -> List<Portion> {
  due = earned.filter(allowance => dates.has(allowance.date))
  if earns_anything(dates, due) { split(amount, due) } else { [Portion { place: home, amount }] }
}

fn split(amount: Money, due: [Allowance]) -> List<Portion> {
  by_place = due.group_by(allowance => allowance.place)
  stays = by_place.entry_list()
  weights = stays.map(stay => stay.value.sum(allowance => allowance.amount.units))
  amounts = amount.split_by_weights(weights) else panic("something was earned")
  List.filled_by(stays.size, i => Portion { place: stays[i].key, amount: amounts[i] })
}

// The allowances whose earliest-paid line was paid in `period`, whenever they were earned.
pub fn covered(earned: [Allowance], lines: [SlipLine], period: Span) -> List<Allowance> {
  allowance_lines = lines.filter(line => line.item is :allowance(_))
  earned.filter(
    allowance => first_paid(allowance.date, allowance_lines) is some(paid) and period.has(paid)
  )
}

// The allowances above zero that no line includes. A performer with no allowance line has none.
pub fn uncovered(earned: [Allowance], lines: [SlipLine]) -> List<Allowance> {
  allowance_lines = lines.filter(line => line.item is :allowance(_))
  if allowance_lines.is_empty() { return [] }
  earned.filter(
    allowance => allowance.amount > 0 and first_paid(allowance.date, allowance_lines) is none
  )
}

// Returns none if no allowance line includes `date`.
fn first_paid(date: Date, lines: [SlipLine]) -> Date? {
  var first: Date? = none
  for line in lines {
    if line.item is :allowance(dates) and dates.has(date) {
      first = min(first else line.paid, line.paid)
    }
  }

  first
}
