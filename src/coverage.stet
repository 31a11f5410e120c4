// Matches the allowances that the company paid with those that the performer earned.
import time { Date }
import ./allowances { Allowance }
import ./money { Money }
import ./payslips { SlipLine }
import ./places { Place }
import ./spans { Span }

// The part of an allowance line that falls to one place.
pub data Portion { place: Place, amount: Money }

spec fn cents_earned(days: [Allowance]) -> Int { days.sum(allowance => allowance.amount.units) }

// Whether each place that's due an allowance has one portion, less than a cent from its exact
// fraction.
spec fn are_fair(portions: [Portion], paid: Money, due: [Allowance]) -> Bool {
  whole = cents_earned(due)
  portions.all_distinct(portion => portion.place)
    and (every allowance in due {
      any portion in portions { portion.place == allowance.place }
    })
    and (every portion in portions {
      here = cents_earned(due.filter(allowance => allowance.place == portion.place))
      (portion.amount.units * whole - paid.units * here).abs() < whole
    })
}

spec fn includes(line: SlipLine, date: Date) -> Bool {
  line.item is :allowance(dates) and dates.first <= date <= dates.last
}

// Whether a line that includes `date` was paid in `period`, and none was paid before it.
pub spec fn is_covered_in(period: Span, date: Date, lines: [SlipLine]) -> Bool {
  (any line in lines {
    includes(line, date) and period.first <= line.paid <= period.last
  }) and not (any line in lines { includes(line, date) and line.paid < period.first })
}

pub fn earns_anything(dates: Span, earned: [Allowance]) -> Bool {
  earned.any(allowance => dates.has(allowance.date) and allowance.amount > 0)
}

// Shares out what was paid for `dates`. `earned` is for the whole record, whatever the period.
pub fn share(amount: Money, dates: Span, earned: [Allowance], home: Place) -> List<Portion> {
  claim result.sum(portion => portion.amount.units) == amount.units

  spec days = earned.filter(allowance => dates.first <= allowance.date <= dates.last)
  claim if cents_earned(days) > 0 {
    are_fair(result, amount, days)
  } else {
    result == [Portion { place: home, amount }]
  }

  due = earned.filter(allowance => dates.has(allowance.date))
  if earns_anything(dates, due) { split(amount, due) } else { [Portion { place: home, amount }] }
}

fn split(amount: Money, due: [Allowance]) -> List<Portion> {
  claim result.sum(portion => portion.amount.units) == amount.units
  claim are_fair(result, amount, due)

  by_place = due.group_by(allowance => allowance.place)
  stays = by_place.entry_list()
  weights = stays.map(stay => stay.value.sum(allowance => allowance.amount.units))
  proof sum_by_groups(
    due,
    allowance => allowance.place,
    by_place,
    allowance => allowance.amount.units,
  )
  prove weights.sum() == cents_earned(due)
  prove every i, stay in stays {
    weights[i] == cents_earned(due.filter(allowance => allowance.place == stay.key))
  }

  amounts = amount.split_by_weights(weights) else panic("something was earned")
  List.filled_by(stays.size, i => Portion { place: stays[i].key, amount: amounts[i] })
}

// The allowances whose earliest-paid line was paid in `period`, whenever they were earned.
pub fn covered(earned: [Allowance], lines: [SlipLine], period: Span) -> List<Allowance> {
  claim result == earned.filter(allowance => is_covered_in(period, allowance.date, lines))

  allowance_lines = lines.filter(line => line.item is :allowance(_))
  earned.filter(
    allowance => first_paid(allowance.date, allowance_lines) is some(paid) and period.has(paid)
  )
}

// The allowances above zero that no line includes. A performer with no allowance line has none.
pub fn uncovered(earned: [Allowance], lines: [SlipLine]) -> List<Allowance> {
  allowance_lines = lines.filter(line => line.item is :allowance(_))
  if allowance_lines.is_empty() { return [] }
  earned.filter(
    allowance => allowance.amount > 0 and first_paid(allowance.date, allowance_lines) is none
  )
}

// Returns none if no allowance line includes `date`.
fn first_paid(date: Date, lines: [SlipLine]) -> Date? {
  claim if result is some(paid) {
    any line in lines { includes(line, date) and line.paid == paid }
  }

  claim every line in lines {
    if includes(line, date) { result is some(paid) and paid <= line.paid }
  }

  var first: Date? = none
  for line in lines {
    if line.item is :allowance(dates) and dates.has(date) {
      first = min(first else line.paid, line.paid)
    }
  }

  first
}

pub proof fn no_day_is_covered_twice(
  earned: [Allowance],
  lines: [SlipLine],
  earlier: Span,
  later: Span,
) {
  require earned.all_distinct(allowance => allowance.date), earlier.last < later.first
  claim (covered(earned, lines, earlier) + covered(earned, lines, later)).all_distinct(
    allowance => allowance.date
  )
}
