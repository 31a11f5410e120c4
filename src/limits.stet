// Rolling limits on the days that a performer may spend in a group of jurisdictions.
import csv
import time { Date }
import unicode
import ./days { Day }
import ./places { Place }
import ./rules { Rules }
import ./sheets { Row }
import ./spans { Span }
import ./windows { Stretch }

pub type DayCount = Int where it >= 1

// A limit counts days of presence, in one of the three ways, or else duty days.
pub type Measure = any_part | midnight | whole_day | duty

pub type Audience = everyone | visitors

pub data Limit {
  name: Text,
  jurisdictions: List<Text>,
  counting: Measure,
  max_days: DayCount,
  window_days: DayCount,
  warn_at: DayCount,
  applies_to: Audience,
} where warn_at <= max_days

// An unbroken run of dates on which a performer is near a limit or over it.
pub data Notice { limit: Limit, during: Span, peak_days: Int, peak_window: Span, first_over: Date? }

data LimitRow is csv.Csv {
  name: Text,
  jurisdictions: Text,
  counting: Measure,
  max_days: DayCount,
  window_days: DayCount,
  warn_at: DayCount,
  applies_to: Audience,
}

pub const file = "limits.csv"

pub fn read(text: Str, rules: Rules) -> List<Limit> {
  sheets.read<LimitRow>(file, text).map(row => read_limit(row, rules))
}

fn read_limit(row: Row<LimitRow>, rules: Rules) -> Limit {
  Row { source, cells } = row
  LimitRow { name, counting, max_days, window_days, warn_at, applies_to, .. } = cells
  if name.is_empty() { fail source.mistake("the limit's name is blank") }
  if max_days >= window_days {
    fail source.mistake("max_days has to be less than window_days")
  }

  if warn_at > max_days { fail source.mistake("warn_at can't be more than max_days") }

  jurisdictions = cells.jurisdictions.split(';')
    .map(typed => rules.jurisdiction_name(unicode.trim(typed), source))
  Limit { name, jurisdictions, counting, max_days, window_days, warn_at, applies_to }
}

fn Limit.covers(self, place: Place) -> Bool { @jurisdictions.has(place.jurisdiction) }

fn Limit.binds(self, home: Place) -> Bool { @applies_to == :everyone or not @covers(home) }

fn Limit.counts(self, day: Day) -> Bool {
  match @counting {
    :any_part => day.is_present(:any_part, place => @covers(place))
    :midnight => day.is_present(:midnight, place => @covers(place))
    :whole_day => day.is_present(:whole_day, place => @covers(place))
    :duty => day.kind.is_duty and @covers(day.night)
  }
}

// `record` has to be all of a performer's days, and not one year's, or windows would be cut short.
pub fn notices(limits: [Limit], record: [Day], home: Place) -> List<Notice> {
  proved require days.are_consecutive(record)

  limits.filter(limit => limit.binds(home)).flat_map(limit => check(limit, record))
}

// The days that count toward a limit in the window that ends with `record[last]`.
spec fn days_used(limit: Limit, record: [Day], last: Int) -> Int {
  record[max(last + 1 - limit.window_days, 0)..last + 1].count(day => limit.counts(day))
}

fn check(limit: Limit, record: [Day]) -> List<Notice> {
  proved require days.are_consecutive(record)

  // Every window that reaches the warning level is in a notice, which doesn't understate it.
  claim every last, day in record {
    used = days_used(limit, record, last)
    used < limit.warn_at
      or any notice in result { notice.during.has(day.date) and notice.peak_days >= used }
  }

  // A breach is never passed off as a warning, and there are no false alarms.
  claim every notice in result {
    (notice.first_over is not none) == (notice.peak_days > limit.max_days)
  }

  claim every notice in result {
    notice.peak_days >= limit.warn_at
      and any last in 0..record.size { notice.peak_days == days_used(limit, record, last) }
  }

  totals = windows.counts(record.map(day => limit.counts(day)), limit.window_days)
  prove every last, used in totals { used == days_used(limit, record, last) }
  windows.stretches(totals, limit.warn_at).map(stretch => notice_of(stretch, limit, record, totals))
}

fn notice_of(stretch: Stretch, limit: Limit, record: [Day], totals: [Int]) -> Notice {
  proved require windows.peaks_at_fullest(stretch, totals)
  claim (result.first_over is not none) == (result.peak_days > limit.max_days)
  claim result.peak_days == totals[stretch.fullest]
  claim result.during.first == record[stretch.first].date
  claim result.during.last == record[stretch.last].date

  Stretch { first, fullest, last } = stretch
  window_start = max(fullest + 1 - limit.window_days, 0)
  days_until_over = totals[first..=fullest].find_where(used => used > limit.max_days)
  Notice {
    limit,
    during: Span { first: record[first].date, last: record[last].date },
    peak_days: totals[fullest],
    peak_window: Span { first: record[window_start].date, last: record[fullest].date },
    first_over: days_until_over.map(offset => record[first + offset].date),
  }
}
