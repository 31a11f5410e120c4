// Finds what an accountant should ask about: pay that's allowed, but may well be a slip of the pen,
// and answers that rest on something that the files leave out.
import time { Date }
import ./allowances { Allowance }
import ./cast { Performer }
import ./coverage
import ./days { Day }
import ./limits { Limit }
import ./money { Money }
import ./payslips { SlipLine }
import ./places { Place }
import ./rules { RatedCity }
import ./settlements { Settlement }
import ./sheets { Source }
import ./spans { Span }
import ./tour { Tour }

// A line that's paid further than this from its first date may have the wrong year.
const max_days_from_payment = 300

pub type Query =
  | no_duty_days(Source)
  | fee_elsewhere(Source, venue: Place)
  | repeated(Source, first: Source)
  | unpaid_duty(count: Int, between: Span)
  | undercounted(Limit, recorded_from: Date)
  | idle_limits(List<Limit>)
  | joined_early(joined: Date, itinerary_from: Date)
  | unlisted_days(Source, count: Int)
  | unused_rates(RatedCity)
  | no_allowance(Source)
  | uncovered_days(count: Int, between: Span, worth: Money)
  | tax_without_earnings(jurisdiction: Text, withheld: Money)
  | misdated(Source, paid: Date, from: Date)

// Whether each limit that misses a day at home is pointed out, with the record's first date.
pub spec fn tell_of_undercounts(
  found: [Query],
  all_limits: [Limit],
  performer: Performer,
  recorded_from: Date,
) -> Bool {
  every limit in all_limits {
    if limits.misses_a_day_at_home(limit, performer, recorded_from) {
      found.has(:undercounted(limit, recorded_from))
    }
  }
}

spec fn is_idle(limit: Limit, tour: Tour) -> Bool {
  every name in limit.jurisdictions { not tour.has_anyone_in(name) }
}

// Whether the limits that apply but name nowhere that anyone goes are pointed out, together and in
// order.
pub spec fn tell_of_idle_limits(found: [Query], tour: Tour, home: Place) -> Bool {
  idle = tour.limits.filter(limit => limits.applies(limit, home) and is_idle(limit, tour))
  idle.size == 0 or any query in found { query is :idle_limits(listed) and listed == idle }
}

spec fn is_recorded_in(venue: Place, date: Date, record: [Day]) -> Bool {
  any day in record {
    day.date == date and (day.morning == venue or day.night == venue)
  }
}

// Whether each fee that was earned under a limit is either on a day that's recorded in its city, or
// pointed out.
pub spec fn tell_of_uncounted_fees(
  found: [Query],
  lines: [SlipLine],
  record: [Day],
  all_limits: [Limit],
  home: Place,
) -> Bool {
  every line in lines {
    if line.item is :fee(date, venue) and limits.is_limited(venue, all_limits, home) {
      is_recorded_in(venue, date, record) or found.has(:fee_elsewhere(line.source, venue))
    }
  }
}

// Whether each line that's paid more than 300 days from its first date is pointed out.
pub spec fn tell_of_misdated_lines(found: [Query], lines: [SlipLine]) -> Bool {
  every line in lines {
    from = line.item.span().first
    -300 <= line.paid.day_number() - from.day_number() <= 300
      or found.has(:misdated(line.source, line.paid, from))
  }
}

// `position` is the performer's place in the cast, `record` and `earned` are all of their days and
// allowances, and `settlement` is for `period`.
pub fn find(
  tour: Tour,
  position: Size,
  record: [Day],
  earned: [Allowance],
  settlement: Settlement,
  period: Span,
) -> List<Query> {
  spec home = tour.cast.performers[position].home
  claim tell_of_undercounts(result, tour.limits, tour.cast.performers[position], record[0].date)
  claim tell_of_idle_limits(result, tour, home)
  claim tell_of_uncounted_fees(result, tour.slip_lines[position], record, tour.limits, home)
  claim tell_of_misdated_lines(result, tour.slip_lines[position])

  performer = tour.cast.performers[position]
  lines = tour.slip_lines[position]
  allowed = earned.filter(allowance => period.has(allowance.date))
  about_pay = check_pay(lines, record, tour.limits, performer.home, period)
  about_record = check_record(performer, record[0].date, tour)
  about_period = lines
      .filter(line => period.has(line.paid))
      .filter_map(line => check_listed(line, performer, record, tour.itinerary.span))
    + check_rates(allowed, tour)
    + check_allowance_lines(lines, earned, period)
    + check_covered(allowed, lines)
    + check_taxes(settlement, performer.home, tour)
  about_pay + about_record + about_period + check_dates(lines)
}

// `lines` and `record` are all that the performer has, since a slip that's paid after `period`
// may cover days inside it.
fn check_pay(
  lines: [SlipLine],
  record: [Day],
  all_limits: [Limit],
  home: Place,
  period: Span,
) -> List<Query> {
  claim tell_of_uncounted_fees(result, lines, record, all_limits, home)

  var queries = List<Query>()
  for at, line in lines {
    if (period.has(line.paid) or is_limited_fee(line, all_limits, home))
        and check_work(line, record) is some(query) {
      queries.push(query)
    }

    if not period.has(line.paid) { continue }
    if lines[..at].first_where(earlier => is_repeat(line, earlier)) is some(first) {
      queries.push(:repeated(line.source, first.source))
    }
  }

  salaried = payslips.kept_dates(:salary, lines)
  unpaid = record.filter(
    day => day.kind.is_duty and period.has(day.date) and not spans.any_has(salaried, day.date)
  )
  if unpaid.first() is some(first) and unpaid.last() is some(last) {
    queries.push(:unpaid_duty(unpaid.size, Span { first: first.date, last: last.date }))
  }

  queries
}

// Limits are checked over the whole record, so such a fee matters whenever it was paid.
fn is_limited_fee(line: SlipLine, all_limits: [Limit], home: Place) -> Bool {
  line.item is :fee(_, venue) and all_limits.any(limit => limit.binds(home) and limit.covers(venue))
}

fn check_work(line: SlipLine, record: [Day]) -> Query? {
  match line.item {
    :salary(period) => if has_duty(record, period) { none } else { :no_duty_days(line.source) }
    :fee(date, venue) => {
      was_there =
        record.any(day => day.date == date and day.is_present(:any_part, place => place == venue))
      if was_there { none } else { :fee_elsewhere(line.source, venue) }
    }
    :allowance(_) | :tax(_, _) => none
  }
}

fn has_duty(record: [Day], period: Span) -> Bool {
  record.any(day => day.kind.is_duty and period.has(day.date))
}

fn is_repeat(a: SlipLine, b: SlipLine) -> Bool {
  a.paid == b.paid and a.item == b.item and a.amount == b.amount
}

// Limits are checked over the whole record, so these don't depend on the reported period.
fn check_record(performer: Performer, recorded_from: Date, tour: Tour) -> List<Query> {
  claim tell_of_undercounts(result, tour.limits, performer, recorded_from)
  claim tell_of_idle_limits(result, tour, performer.home)

  var queries = List<Query>()
  for limit in tour.limits {
    if limit.is_undercounted(performer, recorded_from) {
      queries.push(:undercounted(limit, recorded_from))
    }
  }

  idle = idle_limits(tour, performer.home)
  if not idle.is_empty() { queries.push(:idle_limits(idle)) }

  if performer.joined is some(joined) and joined < tour.itinerary.span.first {
    queries.push(:joined_early(joined, tour.itinerary.span.first))
  }

  queries
}

fn idle_limits(tour: Tour, home: Place) -> List<Limit> {
  claim result == tour.limits.filter(limit => limits.applies(limit, home) and is_idle(limit, tour))

  visited = tour.visited_jurisdictions()
  tour.limits.filter(
    limit => limit.binds(home) and not limit.jurisdictions.any(name => visited.has(name))
  )
}

// A salary is shared among the duty days that are listed, so any others' pay goes to those too.
fn check_listed(line: SlipLine, performer: Performer, record: [Day], listed: Span) -> Query? {
  :salary(period) = line.item else return none
  first = max(period.first, performer.joined else period.first)
  last = min(period.last, performer.left else period.last)
  count = count_dates(first, last) - count_dates(max(first, listed.first), min(last, listed.last))
  if count > 0 and has_duty(record, period) { :unlisted_days(line.source, count) } else { none }
}

// There are none if `last` is before `first`.
fn count_dates(first: Date, last: Date) -> Int { max(time.days_between(first, last) + 1, 0) }

// Rates for a city that the tour never visits may have been meant for one that has none.
fn check_rates(allowed: [Allowance], tour: Tour) -> List<Query> {
  paid_in = Set.of(allowed.map(allowance => allowance.place))
  unrated = paid_in.filter(place => not tour.rules.has_city_rates(place))
  tour.rules.rated_cities_except(tour.itinerary.places())
    .filter(rated => unrated.any(place => place.jurisdiction == rated.jurisdiction))
    .map(rated => Query.unused_rates(rated))
}

fn check_allowance_lines(lines: [SlipLine], earned: [Allowance], period: Span) -> List<Query> {
  lines
    .filter(
      line => period.has(line.paid)
        and line.item is :allowance(dates)
        and not coverage.earns_anything(dates, earned)
    )
    .map(line => Query.no_allowance(line.source))
}

fn check_covered(allowed: [Allowance], lines: [SlipLine]) -> List<Query> {
  missed = coverage.uncovered(allowed, lines)
  if missed.is_empty() { return [] }

  between = Span { first: missed[0].date, last: missed[missed.size - 1].date }
  [:uncovered_days(missed.size, between, missed.sum(allowance => allowance.amount))]
}

// A national tax is for no jurisdiction on the itinerary, and a home may tax what's earned
// elsewhere.
fn check_taxes(settlement: Settlement, home: Place, tour: Tour) -> List<Query> {
  var queries = List<Query>()
  for region in settlement.jurisdictions {
    (name, amounts) = (region.area.jurisdiction, region.amounts)
    if amounts.withheld <= 0 or amounts.earnings != 0 or name == home.jurisdiction { continue }
    if tour.itinerary.jurisdictions().has(name) {
      queries.push(:tax_without_earnings(name, amounts.withheld))
    }
  }

  queries
}

// A wrong year can move a line out of the reported period, so these don't depend on it.
fn check_dates(lines: [SlipLine]) -> List<Query> {
  claim tell_of_misdated_lines(result, lines)

  var queries = List<Query>()
  for line in lines {
    from = line.item.span().first
    if time.days_between(from, line.paid).abs() > max_days_from_payment {
      queries.push(:misdated(line.source, line.paid, from))
    }
  }

  queries
}
