// Finds what an accountant should ask about: pay that's allowed, but may well be a slip of the pen,
// and answers that rest on something that the files leave out.
import time { Date }
import ./allowances { Allowance }
import ./cast { Performer }
import ./coverage
import ./days { Day }
import ./limits { Limit }
import ./money { Money }
import ./payslips { SlipLine }
import ./places { Place }
import ./rules { RatedCity }
import ./settlements { Settlement }
import ./sheets { Source }
import ./spans { Span }
import ./tour { Tour }

// A line that's paid further than this from its first date may have the wrong year.
const max_days_from_payment = 300

pub type Query =
  | no_duty_days(Source)
  | fee_elsewhere(Source, venue: Place)
  | repeated(Source, first: Source)
  | unpaid_duty(count: Int, between: Span)
  | undercounted(Limit, recorded_from: Date)
  | idle_limits(List<Limit>)
  | joined_early(joined: Date, itinerary_from: Date)
  | unlisted_days(Source, count: Int)
  | unused_rates(RatedCity)
  | no_allowance(Source)
  | uncovered_days(count: Int, between: Span, worth: Money)
  | tax_without_earnings(jurisdiction: Text, withheld: Money)
  | misdated(Source, paid: Date, from: Date)

// A performer's slip lines, days and earned allowances: either all of them, or one period's.
pub data Facts { lines: [SlipLine], days: [Day], allowances: [Allowance] }

// Whether each limit that misses a day at home is pointed out, with the record's first date.
pub spec fn tell_of_undercounts(
  found: [Query],
  all_limits: [Limit],
  performer: Performer,
  recorded_from: Date,
) -> Bool {
  every limit in all_limits {
    if limits.misses_a_day_at_home(limit, performer, recorded_from) {
      found.has(:undercounted(limit, recorded_from))
    }
  }
}

spec fn is_idle(limit: Limit, tour: Tour) -> Bool {
  every name in limit.jurisdictions { not tour.has_anyone_in(name) }
}

// Whether the limits that apply but name nowhere that anyone goes are pointed out, together and in
// order.
pub spec fn tell_of_idle_limits(found: [Query], tour: Tour, home: Place) -> Bool {
  idle = tour.limits.filter(limit => limits.applies(limit, home) and is_idle(limit, tour))
  idle.size == 0 or any query in found { query is :idle_limits(listed) and listed == idle }
}

spec fn is_recorded_in(venue: Place, date: Date, record: [Day]) -> Bool {
  any day in record {
    day.date == date and (day.morning == venue or day.night == venue)
  }
}

// Whether each fee that was earned under a limit is either on a day that's recorded in its city, or
// pointed out.
pub spec fn tell_of_uncounted_fees(
  found: [Query],
  lines: [SlipLine],
  record: [Day],
  all_limits: [Limit],
  home: Place,
) -> Bool {
  every line in lines {
    if line.item is :fee(date, venue) and limits.is_limited(venue, all_limits, home) {
      is_recorded_in(venue, date, record) or found.has(:fee_elsewhere(line.source, venue))
    }
  }
}

// Whether each line that's paid more than 300 days from its first date is pointed out.
pub spec fn tell_of_misdated_lines(found: [Query], lines: [SlipLine]) -> Bool {
  every line in lines {
    from = line.item.span().first
    -300 <= line.paid.day_number() - from.day_number() <= 300
      or found.has(:misdated(line.source, line.paid, from))
  }
}

// `position` is the performer's place in the cast, and `whole` is all that they have. `reported`
// and `settlement` are for `period`.
pub fn find(
  tour: Tour,
  position: Size,
  whole: Facts,
  reported: Facts,
  settlement: Settlement,
  period: Span,
) -> List<Query> {
  spec home = tour.cast.performers[position].home
  claim tell_of_undercounts(result, tour.limits, tour.cast.performers[position], whole.days[0].date)
  claim tell_of_idle_limits(result, tour, home)
  claim tell_of_uncounted_fees(result, whole.lines, whole.days, tour.limits, home)
  claim tell_of_misdated_lines(result, whole.lines)

  // The checks are printed in this order. Each looks through its first argument, so it follows the
  // period if that comes from `reported` or `settlement`. Any later argument from `whole` is there
  // because a slip may be for days in another period.
  performer = tour.cast.performers[position]
  line_by_line = salaries_without_duty(reported.lines, whole.days)
    + fees_elsewhere(whole.lines, whole.days, tour.limits, performer.home, period)
    + repeated_lines(reported.lines)
  var found = in_file_order(line_by_line)
  prove tell_of_uncounted_fees(found, whole.lines, whole.days, tour.limits, home)
  found += unpaid_duty(reported.days, whole.lines)
  found += undercounted_limits(tour.limits, performer, whole.days[0].date)
  found += idle_limits(tour, performer.home)
  found += early_joining(performer, tour.itinerary.span)
  found += salaries_with_unlisted_days(reported.lines, whole.days, performer, tour.itinerary.span)
  found += unused_rates(reported.allowances, tour)
  found += unearned_allowance_lines(reported.lines, whole.allowances)
  found += uncovered_days(reported.allowances, whole.lines)
  found += taxes_without_earnings(settlement, performer.home, tour)
  found += misdated_lines(whole.lines)
  found
}

// The sort is stable, so one line's queries keep their order.
fn in_file_order(queries: [Query]) -> List<Query> {
  claim every query in queries { result.has(query) }

  queries.sorted_by(query => match query {
    :no_duty_days(source) | :fee_elsewhere(source, _) | :repeated(source, _) => source.line
    else => panic("only these three kinds are sorted together")
  })
}

fn salaries_without_duty(lines: [SlipLine], record: [Day]) -> List<Query> {
  lines
    .filter(line => line.item is :salary(dates) and not has_duty(record, dates))
    .map(line => Query.no_duty_days(line.source))
}

fn has_duty(record: [Day], dates: Span) -> Bool {
  record.any(day => day.kind.is_duty and dates.has(day.date))
}

// This check only partly follows the period. Limits are checked over the whole record, so a fee
// that was earned under one is checked whenever it was paid.
fn fees_elsewhere(
  lines: [SlipLine],
  record: [Day],
  all_limits: [Limit],
  home: Place,
  period: Span,
) -> List<Query> {
  claim tell_of_uncounted_fees(result, lines, record, all_limits, home)

  var queries = List<Query>()
  for line in lines {
    :fee(date, venue) = line.item else continue
    is_checked =
      period.has(line.paid) or all_limits.any(limit => limit.binds(home) and limit.covers(venue))
    if is_checked and not was_in(venue, date, record) {
      queries.push(:fee_elsewhere(line.source, venue))
    }
  }

  queries
}

fn was_in(venue: Place, date: Date, record: [Day]) -> Bool {
  record.any(day => day.date == date and day.is_present(:any_part, place => place == venue))
}

// A line is paid on the same date as the one that it repeats, so any period has both or neither.
fn repeated_lines(lines: [SlipLine]) -> List<Query> {
  var queries = List<Query>()
  for at, line in lines {
    if lines[..at].first_where(earlier => is_repeat(line, earlier)) is some(first) {
      queries.push(:repeated(line.source, first.source))
    }
  }

  queries
}

fn is_repeat(a: SlipLine, b: SlipLine) -> Bool {
  a.paid == b.paid and a.item == b.item and a.amount == b.amount
}

fn unpaid_duty(days: [Day], lines: [SlipLine]) -> List<Query> {
  salaried = payslips.kept_dates(:salary, lines)
  unpaid = days.filter(day => day.kind.is_duty and not spans.any_has(salaried, day.date))
  if unpaid.is_empty() { return [] }

  between = Span { first: unpaid[0].date, last: unpaid[unpaid.size - 1].date }
  [:unpaid_duty(unpaid.size, between)]
}

fn undercounted_limits(
  all_limits: [Limit],
  performer: Performer,
  recorded_from: Date,
) -> List<Query> {
  claim tell_of_undercounts(result, all_limits, performer, recorded_from)

  all_limits
    .filter(limit => limit.is_undercounted(performer, recorded_from))
    .map(limit => Query.undercounted(limit, recorded_from))
}

fn idle_limits(tour: Tour, home: Place) -> List<Query> {
  claim tell_of_idle_limits(result, tour, home)

  idle = limits_where_nobody_is(tour, home)
  if idle.is_empty() { [] } else { [:idle_limits(idle)] }
}

fn limits_where_nobody_is(tour: Tour, home: Place) -> List<Limit> {
  claim result == tour.limits.filter(limit => limits.applies(limit, home) and is_idle(limit, tour))

  visited = tour.visited_jurisdictions()
  tour.limits.filter(
    limit => limit.binds(home) and not limit.jurisdictions.any(name => visited.has(name))
  )
}

fn early_joining(performer: Performer, listed: Span) -> List<Query> {
  joined = performer.joined else return []
  if joined < listed.first { [:joined_early(joined, listed.first)] } else { [] }
}

// A salary is shared among the duty days that are listed, so any others' pay goes to those too.
fn salaries_with_unlisted_days(
  lines: [SlipLine],
  record: [Day],
  performer: Performer,
  listed: Span,
) -> List<Query> {
  var queries = List<Query>()
  for line in lines {
    :salary(dates) = line.item else continue
    first = max(dates.first, performer.joined else dates.first)
    last = min(dates.last, performer.left else dates.last)
    count = count_dates(first, last) - count_dates(max(first, listed.first), min(last, listed.last))
    if count > 0 and has_duty(record, dates) { queries.push(:unlisted_days(line.source, count)) }
  }

  queries
}

// There are none if `last` is before `first`.
fn count_dates(first: Date, last: Date) -> Int { max(time.days_between(first, last) + 1, 0) }

// Rates for a city that the tour never visits may have been meant for one that has none.
fn unused_rates(earned: [Allowance], tour: Tour) -> List<Query> {
  paid_in = Set.of(earned.map(allowance => allowance.place))
  unrated = paid_in.filter(place => not tour.rules.has_city_rates(place))
  tour.rules.rated_cities_except(tour.itinerary.places())
    .filter(rated => unrated.any(place => place.jurisdiction == rated.jurisdiction))
    .map(rated => Query.unused_rates(rated))
}

fn unearned_allowance_lines(lines: [SlipLine], earned: [Allowance]) -> List<Query> {
  lines
    .filter(line => line.item is :allowance(dates) and not coverage.earns_anything(dates, earned))
    .map(line => Query.no_allowance(line.source))
}

fn uncovered_days(earned: [Allowance], lines: [SlipLine]) -> List<Query> {
  missed = coverage.uncovered(earned, lines)
  if missed.is_empty() { return [] }

  between = Span { first: missed[0].date, last: missed[missed.size - 1].date }
  [:uncovered_days(missed.size, between, missed.sum(allowance => allowance.amount))]
}

// A national tax is for no jurisdiction on the itinerary, and a home may tax what's earned
// elsewhere.
fn taxes_without_earnings(settlement: Settlement, home: Place, tour: Tour) -> List<Query> {
  var queries = List<Query>()
  for region in settlement.jurisdictions {
    (name, amounts) = (region.jurisdiction, region.amounts)
    if amounts.withheld <= 0 or amounts.earnings != 0 or name == home.jurisdiction { continue }
    if tour.itinerary.jurisdictions().has(name) {
      queries.push(:tax_without_earnings(name, amounts.withheld))
    }
  }

  queries
}

// A wrong year can move a line out of the reported period, so this check doesn't follow it.
fn misdated_lines(lines: [SlipLine]) -> List<Query> {
  claim tell_of_misdated_lines(result, lines)

  var queries = List<Query>()
  for line in lines {
    from = line.item.span().first
    if time.days_between(from, line.paid).abs() > max_days_from_payment {
      queries.push(:misdated(line.source, line.paid, from))
    }
  }

  queries
}
