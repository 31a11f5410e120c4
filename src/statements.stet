// All that is worked out for one performer.
import ./allowances
import ./cast { Performer }
import ./days
import ./earnings
import ./limits { Notice }
import ./payslips { SlipLine }
import ./queries { Facts, Query }
import ./settlements { Settlement }
import ./spans { Span }
import ./totals { Ledger, TotalsRow }
import ./tour { Tour }

pub data Statement {
  performer: Performer,
  period: Span,
  payments: List<SlipLine>,  // the salaries and fees that were paid in the period
  ledger: Ledger,
  cities: List<TotalsRow>,
  jurisdictions: List<TotalsRow>,
  settlement: Settlement,
  has_allowance_or_tax: Bool,  // whether any such line was paid in the period
  recorded: Span,              // the dates on which limits were checked, whatever the period
  has_limits: Bool,            // whether any limit applies to the performer
  notices: List<Notice>,
  queries: List<Query>,
}

spec fn received(lines: [SlipLine], period: Span) -> [SlipLine] {
  lines
    .filter(line => period.first <= line.paid <= period.last)
    .filter(line => line.item is :salary(_) | :fee(_, _))
}

spec fn cents_received(lines: [SlipLine], period: Span) -> Int {
  received(lines, period).sum(line => line.amount.units)
}

spec fn cents_earned(rows: [TotalsRow]) -> Int {
  rows.sum(row => row.figures.salary.units + row.figures.fees.units)
}

spec fn cents_allowed(rows: [TotalsRow]) -> Int { rows.sum(row => row.figures.allowances.units) }

// `position` is the performer's place in the cast.
pub fn prepare(tour: Tour, position: Size, period: Span) -> Statement {
  // Earnings by place add up to the pay received.
  claim cents_earned(result.cities) == cents_received(tour.slip_lines[position], period)
  claim cents_earned(result.jurisdictions) == cents_earned(result.cities)

  // No date has two allowances, and the totals count each allowance once.
  claim result.ledger.allowances.all_distinct(allowance => allowance.date)
  claim cents_allowed(result.cities) == result.ledger.allowances.sum(paid => paid.amount.units)
  claim cents_allowed(result.jurisdictions) == cents_allowed(result.cities)

  // Each place's row has just what happened there.
  claim totals.are_totals_of(result.cities, result.ledger, :city, tour.rules)
  claim totals.are_totals_of(result.jurisdictions, result.ledger, :jurisdiction, tour.rules)

  // The rest are about this performer's own home and whole record, whatever the period.
  spec home = tour.cast.performers[position].home
  spec all_days = days.classify(tour.cast.performers[position], tour.itinerary)

  // The statement has each of the record's days that is in the period.
  claim result.performer == tour.cast.performers[position] and result.period == period
  claim result.ledger.days == all_days.filter(day => period.first <= day.date <= period.last)

  // It has just the allowances that those days earned, and none for the performer's own city.
  claim every at, day in all_days {
    if period.first <= day.date <= period.last and allowances.is_owed(all_days, at, home) {
      any paid in result.ledger.allowances { paid.date == day.date }
    }
  }

  claim every paid in result.ledger.allowances {
    period.first <= paid.date <= period.last
      and allowances.is_earned(paid, all_days, home, tour.rules)
      and paid.place != home
  }

  // Each payment received in the period is divided in full among the places where it was earned.
  claim result.payments == received(tour.slip_lines[position], period)
  claim every payment in result.payments {
    earnings.adds_up(result.ledger.shares, payment, result.payments)
      and earnings.reaches_every_place(result.ledger.shares, payment, all_days)
  }

  claim every share in result.ledger.shares {
    result.payments.has(share.payment)
      and earnings.is_rightful(share, all_days, home)
      and not earnings.is_stray(share, all_days, home)
  }

  // Allowances paid and tax withheld add up to the slips, beside the same earnings.
  spec all_earned = allowances.earned(all_days, home, tour.rules)
  claim settlements.adds_up(result.settlement, tour.slip_lines[position], all_earned, period)
  claim settlements.is_placed(
    result.settlement,
    tour.slip_lines[position],
    all_earned,
    home,
    period,
  )
  claim result.settlement.total.earnings.units == cents_earned(result.cities)

  // Every window of every limit that applies is checked.
  claim limits.miss_nothing(result.notices, tour.limits, all_days, home)
  claim limits.have_no_false_alarm(result.notices, tour.limits, all_days, home)

  // An all-clear has the dates that were checked, and a warning if days at home are missing.
  claim result.recorded == Span { first: all_days[0].date, last: all_days[all_days.size - 1].date }
  claim result.has_limits == any limit in tour.limits { limits.applies(limit, home) }
  claim queries.tell_of_undercounts(result.queries, tour.limits, result.performer, all_days[0].date)

  // A limit that can count no day never passes for one that isn't near.
  claim queries.tell_of_idle_limits(result.queries, tour, home)

  // No choice of period hides a fee that shows a day to be missing from a limit.
  claim queries.tell_of_uncounted_fees(
    result.queries,
    tour.slip_lines[position],
    all_days,
    tour.limits,
    home,
  )

  // Nor does it hide a line whose year may be mistyped.
  claim queries.tell_of_misdated_lines(result.queries, tour.slip_lines[position])

  performer = tour.cast.performers[position]
  lines = tour.slip_lines[position]
  record = days.classify(performer, tour.itinerary)
  earned = allowances.earned(record, performer.home, tour.rules)
  paid_lines = lines.filter(line => period.has(line.paid))
  payments = paid_lines.filter(line => line.is_pay())
  ledger = Ledger {
    days: record.filter(day => period.has(day.date)),
    allowances: earned.filter(allowance => period.has(allowance.date)),
    shares: earnings.apportion_all(payments, record, performer.home),
  }

  settlement = settlements.settle(ledger.shares, lines, earned, performer.home, period)
  whole = Facts { lines, days: record, allowances: earned }
  reported = Facts { lines: paid_lines, days: ledger.days, allowances: ledger.allowances }
  found = queries.find(tour, position, whole, reported, settlement, period)
  Statement {
    performer,
    period,
    payments,
    ledger,
    cities: ledger.rows(:city, tour.rules),
    jurisdictions: ledger.rows(:jurisdiction, tour.rules),
    settlement,
    has_allowance_or_tax: paid_lines.any(line => not line.is_pay()),
    recorded: Span { first: record[0].date, last: record[record.size - 1].date },
    has_limits: tour.limits.any(limit => limit.binds(performer.home)),
    notices: limits.notices(tour.limits, record, performer.home),
    queries: found,
  }
}
