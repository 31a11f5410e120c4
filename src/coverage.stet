// Matches the allowances that the company paid with those that the performer earned.
import time { Date }
import ./allowances { Allowance }
import ./money { Money }
import ./payslips { SlipLine }
import ./places { Place }
import ./portions { Portion }
import ./spans { Span }

// What a period covers of one day's allowance.
pub data Covered { place: Place, amount: Money }

spec fn cents_earned(days: [Allowance]) -> Int { days.sum(allowance => allowance.amount.units) }

// Whether each place that's due an allowance has one portion, less than a cent from its exact
// fraction.
spec fn are_fair(shared: [Portion], paid: Money, due: [Allowance]) -> Bool {
  whole = cents_earned(due)
  shared.all_distinct(portion => portion.place)
    and (every allowance in due {
      any portion in shared { portion.place == allowance.place }
    })
    and (every portion in shared {
      here = cents_earned(due.filter(allowance => allowance.place == portion.place))
      (portion.amount.units * whole - paid.units * here).abs() < whole
    })
}

spec fn cents_kept(dates: Span, lines: [SlipLine]) -> Int {
  lines.sum(line => if line.item == :allowance(dates) { line.amount.units } else { 0 })
}

// Whether the allowance lines for some run of dates that includes `date` add up to more than zero.
spec fn is_covered(date: Date, lines: [SlipLine]) -> Bool {
  any line in lines {
    line.item is :allowance(dates)
      and dates.first <= date <= dates.last
      and cents_kept(dates, lines) > 0
  }
}

spec fn cents_covered_by(lines: [SlipLine], day: Allowance) -> Int {
  if is_covered(day.date, lines) { day.amount.units } else { 0 }
}

// What's covered of a day's allowance at the end of `period`, less what was before it began.
pub spec fn cents_covered_in(period: Span, day: Allowance, lines: [SlipLine]) -> Int {
  cents_covered_by(lines.filter(line => line.paid <= period.last), day)
    - cents_covered_by(lines.filter(line => line.paid < period.first), day)
}

pub fn earns_anything(dates: Span, earned: [Allowance]) -> Bool {
  earned.any(allowance => dates.has(allowance.date) and allowance.amount > 0)
}

// Shares out what was paid for `dates`. `earned` is for the whole record, whatever the period.
pub fn share(amount: Money, dates: Span, earned: [Allowance], home: Place) -> List<Portion> {
  claim result.sum(portion => portion.amount.units) == amount.units

  spec days = earned.filter(allowance => dates.first <= allowance.date <= dates.last)
  claim if cents_earned(days) > 0 {
    are_fair(result, amount, days)
  } else {
    result == [Portion { place: home, weight: 0, amount }]
  }

  due = earned.filter(allowance => dates.has(allowance.date))
  if not earns_anything(dates, due) { return [Portion { place: home, weight: 0, amount }] }
  portions.split(amount, due, allowance => allowance.place, allowance => allowance.amount.units)
}

// What the lines paid in `period` cover of each allowance, whenever it was earned. That's negative
// if they take back what had covered it.
pub fn covered(earned: [Allowance], lines: [SlipLine], period: Span) -> List<Covered> {
  claim result.size == earned.size
  claim every i, day in earned {
    result[i].place == day.place and result[i].amount.units == cents_covered_in(period, day, lines)
  }

  before = covered_dates(lines.filter(line => line.paid < period.first))
  after = covered_dates(lines.filter(line => line.paid <= period.last))
  earned.map(day => Covered {
    place: day.place,
    amount: amount_within(after, day) - amount_within(before, day),
  })
}

// The allowances above zero that aren't covered once every line is paid. A performer with no
// allowance line has none.
pub fn uncovered(earned: [Allowance], lines: [SlipLine]) -> List<Allowance> {
  if not lines.any(line => line.item is :allowance(_)) { return [] }

  kept = covered_dates(lines)
  earned.filter(day => day.amount > 0 and not spans.any_has(kept, day.date))
}

fn amount_within(runs: [Span], day: Allowance) -> Money {
  if spans.any_has(runs, day.date) { day.amount } else { 0 }
}

fn covered_dates(lines: [SlipLine]) -> List<Span> {
  claim every date: Date {
    is_covered(date, lines) == any dates in result { dates.first <= date <= dates.last }
  }

  payslips.kept_dates(:allowance, lines)
}

// Net of reversals, the periods so far have covered a day once or not at all. Any number of them
// can be joined into these two, by `covering_adds_up`.
pub proof fn no_day_is_covered_twice(
  day: Allowance,
  lines: [SlipLine],
  earlier: Span,
  later: Span,
) {
  require every line in lines { earlier.first <= line.paid }
  require later.first.day_number() == earlier.last.day_number() + 1

  spec net = cents_covered_in(earlier, day, lines) + cents_covered_in(later, day, lines)
  claim net == 0 or net == day.amount.units

  covering_adds_up(day, lines, earlier, later)
}

pub proof fn covering_adds_up(day: Allowance, lines: [SlipLine], earlier: Span, later: Span) {
  require later.first.day_number() == earlier.last.day_number() + 1
  claim cents_covered_in(earlier, day, lines) + cents_covered_in(later, day, lines)
    == cents_covered_in(Span { first: earlier.first, last: later.last }, day, lines)

  prove every line in lines { (line.paid <= earlier.last) == (line.paid < later.first) }
}
