// Rolling limits on the days that a performer may spend in a group of jurisdictions.
import csv
import time { Date }
import ./cast { Performer }
import ./days { Day }
import ./names
import ./places { Place }
import ./rules { Rules }
import ./sheets { Row }
import ./spans { Span }
import ./windows { Stretch }

pub type DayCount = Int where it >= 1

// A limit counts days of presence, in one of the three ways, or else duty days.
pub type Measure = any_part | midnight | whole_day | duty

pub type Audience = everyone | visitors

pub data Limit {
  name: Text,
  jurisdictions: List<Text>,
  counting: Measure,
  max_days: DayCount,
  window_days: DayCount,
  warn_at: DayCount,
  applies_to: Audience,
} where warn_at <= max_days

// An unbroken run of dates on which a performer is near a limit or over it, with at most one
// breach.
pub data Notice { limit: Limit, during: Span, peak_days: Int, peak_window: Span, first_over: Date? }

data LimitRow is csv.Csv {
  name: Text,
  jurisdictions: Text,
  counting: Measure,
  max_days: DayCount,
  window_days: DayCount,
  warn_at: DayCount,
  applies_to: Audience,
}

pub const file = "limits.csv"

pub fn read(text: Str, rules: Rules) -> List<Limit> {
  sheets.read<LimitRow>(file, text).map(row => read_limit(row, rules))
}

fn read_limit(row: Row<LimitRow>, rules: Rules) -> Limit {
  Row { source, cells } = row
  LimitRow { name, counting, max_days, window_days, warn_at, applies_to, .. } = cells
  if names.is_blank(name) { fail source.mistake("the limit's name is blank") }
  if max_days >= window_days {
    fail source.mistake("max_days has to be less than window_days")
  }

  if warn_at > max_days { fail source.mistake("warn_at can't be more than max_days") }

  jurisdictions =
    cells.jurisdictions.split(';').map(typed => rules.jurisdiction_name(typed.trim(), source))
  Limit { name, jurisdictions, counting, max_days, window_days, warn_at, applies_to }
}

pub fn Limit.covers(self, place: Place) -> Bool { @jurisdictions.has(place.jurisdiction) }

pub fn Limit.binds(self, home: Place) -> Bool { @applies_to == :everyone or not @covers(home) }

// Whether days at home from before `recorded_from` would count when the engagement begins.
pub fn Limit.is_undercounted(self, performer: Performer, recorded_from: Date) -> Bool {
  claim result == misses_a_day_at_home(self, performer, recorded_from)

  days_recorded = time.days_between(recorded_from, performer.engagement.first) + 1
  @binds(performer.home)
    and @covers(performer.home)
    and @counting != :duty
    and days_recorded < @window_days
}

fn Limit.counts(self, day: Day) -> Bool {
  match @counting {
    :any_part => day.is_present(:any_part, place => @covers(place))
    :midnight => day.is_present(:midnight, place => @covers(place))
    :whole_day => day.is_present(:whole_day, place => @covers(place))
    :duty => day.kind.is_duty and @covers(day.night)
  }
}

// The claims use these in place of `binds` and `counts`, so that a slip in those is caught.
pub spec fn applies(limit: Limit, home: Place) -> Bool {
  match limit.applies_to {
    :everyone => true
    :visitors => every name in limit.jurisdictions { name != home.jurisdiction }
  }
}

pub spec fn is_limited(place: Place, limits: [Limit], home: Place) -> Bool {
  any limit in limits {
    applies(limit, home) and limit.jurisdictions.has(place.jurisdiction)
  }
}

spec fn uses_a_day(limit: Limit, day: Day) -> Bool {
  wakes_inside = limit.jurisdictions.has(day.morning.jurisdiction)
  sleeps_inside = limit.jurisdictions.has(day.night.jurisdiction)
  match limit.counting {
    :any_part => wakes_inside or sleeps_inside
    :midnight => sleeps_inside
    :whole_day => wakes_inside and sleeps_inside
    :duty => sleeps_inside and day.kind is :show | :rehearsal | :travel
  }
}

// Whether the window that ends on the engagement's first day reaches the day before
// `recorded_from`, and would count that day if it was spent at home.
pub spec fn misses_a_day_at_home(limit: Limit, performer: Performer, recorded_from: Date) -> Bool {
  home = performer.home
  day_at_home = Day { date: recorded_from, kind: :off_tour, morning: home, night: home }
  window_start = performer.engagement.first.day_number() + 1 - limit.window_days
  applies(limit, home)
    and uses_a_day(limit, day_at_home)
    and window_start < recorded_from.day_number()
}

// The days that count toward a limit in the window that ends with `record[last]`.
spec fn days_used(limit: Limit, record: [Day], last: Int) -> Int {
  record[max(last + 1 - limit.window_days, 0)..last + 1].count(day => uses_a_day(limit, day))
}

// Whether the performer is over the limit on `record[last]`, and wasn't on the day before.
spec fn goes_over(limit: Limit, record: [Day], last: Int) -> Bool {
  days_used(limit, record, last) > limit.max_days
    and (last == 0 or days_used(limit, record, last - 1) <= limit.max_days)
}

// Whether a notice tells of the window that ends with `record[last]`, without understating it. If
// the window breaks the limit, the notice says so, from the very date on which that breach began.
spec fn tells_of(notice: Notice, limit: Limit, record: [Day], last: Int) -> Bool {
  date = record[last].date
  used = days_used(limit, record, last)
  notice.limit == limit
    and notice.during.first <= date <= notice.during.last
    and notice.peak_days >= used
    and (used <= limit.max_days or notice.first_over is some(over) and over <= date)
    and (not goes_over(limit, record, last) or notice.first_over == date)
}

spec fn tells_of_every_window(found: [Notice], limit: Limit, record: [Day]) -> Bool {
  every last in 0..record.size {
    days_used(limit, record, last) < limit.warn_at
      or any notice in found { tells_of(notice, limit, record, last) }
  }
}

// Whether the limit is near on all of a notice's dates, its peak is the count of the window that it
// names, and any breach is a real one.
spec fn is_true_of(notice: Notice, record: [Day]) -> Bool {
  limit = notice.limit
  notice.peak_days >= limit.warn_at
    and is_near_throughout(notice, record)
    and (notice.first_over is not none) == (notice.peak_days > limit.max_days)
    and (any last in 0..record.size { peaks_at(notice, record, last) })
    and (notice.first_over is none
      or any last in 0..record.size { is_over_at(notice, record, last) })
}

spec fn is_near_throughout(notice: Notice, record: [Day]) -> Bool {
  Notice { limit, during, .. } = notice
  record.size > 0
    and record[0].date <= during.first
    and during.last <= record[record.size - 1].date
    and every last, day in record {
      if during.first <= day.date <= during.last { days_used(limit, record, last) >= limit.warn_at }
    }
}

spec fn peaks_at(notice: Notice, record: [Day], last: Int) -> Bool {
  notice.peak_days == days_used(notice.limit, record, last)
    and notice.peak_window.first == record[max(last + 1 - notice.limit.window_days, 0)].date
    and notice.peak_window.last == record[last].date
}

spec fn is_over_at(notice: Notice, record: [Day], last: Int) -> Bool {
  notice.first_over == record[last].date
    and days_used(notice.limit, record, last) > notice.limit.max_days
}

pub spec fn miss_nothing(found: [Notice], limits: [Limit], record: [Day], home: Place) -> Bool {
  every limit in limits {
    if applies(limit, home) { tells_of_every_window(found, limit, record) }
  }
}

pub spec fn have_no_false_alarm(
  found: [Notice],
  limits: [Limit],
  record: [Day],
  home: Place,
) -> Bool {
  every notice in found {
    limits.has(notice.limit) and applies(notice.limit, home) and is_true_of(notice, record)
  }
}

// `record` has to be all of a performer's days, and not one year's, or windows would be cut short.
pub fn notices(limits: [Limit], record: [Day], home: Place) -> List<Notice> {
  proved require days.are_consecutive(record)
  claim miss_nothing(result, limits, record, home)
  claim have_no_false_alarm(result, limits, record, home)

  var found = List<Notice>()
  for limit in limits {
    if limit.binds(home) { found.append(check(limit, record)) }
  }

  found
}

fn check(limit: Limit, record: [Day]) -> List<Notice> {
  proved require days.are_consecutive(record)
  claim tells_of_every_window(result, limit, record)
  claim every notice in result { notice.limit == limit and is_true_of(notice, record) }

  totals = windows.counts(record.map(day => limit.counts(day)), limit.window_days)
  prove every last, used in totals { used == days_used(limit, record, last) }
  windows.stretches(totals, limit.warn_at, limit.max_days)
    .map(stretch => notice_of(stretch, limit, record, totals))
}

fn notice_of(stretch: Stretch, limit: Limit, record: [Day], totals: [Int]) -> Notice {
  proved require days.are_consecutive(record), totals.size == record.size
  proved require every last, used in totals { used == days_used(limit, record, last) }
  proved require windows.peaks_at_fullest(stretch, totals)
  proved require windows.all_reach(stretch, totals, limit.warn_at)
  proved require windows.passes_at_most_once(stretch, totals, limit.max_days)
  claim result.limit == limit and is_true_of(result, record)
  claim every at in stretch.first..=stretch.last { tells_of(result, limit, record, at) }

  Stretch { first, fullest, last } = stretch
  window_start = max(fullest + 1 - limit.window_days, 0)
  days_until_over = totals[first..=fullest].find_where(used => used > limit.max_days)
  Notice {
    limit,
    during: Span { first: record[first].date, last: record[last].date },
    peak_days: totals[fullest],
    peak_window: Span { first: record[window_start].date, last: record[fullest].date },
    first_over: days_until_over.map(offset => record[first + offset].date),
  }
}
