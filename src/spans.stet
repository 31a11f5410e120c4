import time { Date, Year }
import ./sheets { Source }

// A run of dates that includes both of its ends.
pub data Span { first: Date, last: Date } where first <= last

pub const all_time = Span {
  first: Date { year: 0, month: 1, day: 1 },
  last: Date { year: 9999, month: 12, day: 31 },
}

pub Span is Shown {
  fn text(self) -> Text {
    if @first == @last { "{@first}" } else { "{@first} to {@last}" }
  }
}

pub fn calendar_year(year: Year) -> Span {
  Span { first: Date { year, month: 1, day: 1 }, last: Date { year, month: 12, day: 31 } }
}

pub fn Span.has(self, date: Date) -> Bool { @first <= date <= @last }
pub fn Span.overlaps(self, other: Span) -> Bool { @first <= other.last and other.first <= @last }

pub fn any_has(runs: [Span], date: Date) -> Bool { runs.any(run => run.has(date)) }

pub fn Span.dates(self) -> List<Date> {
  claim result.size > 0 and result[0] == @first and result[result.size - 1] == @last
  claim every i, date in result { date.day_number() == @first.day_number() + i }

  @first.through(@last)
}

// Reads a row's `from` and `to`. A blank `to` means a single day.
pub fn from_cells(from: Date, to: Date?, source: Source) -> Span {
  last = to else from
  if last < from {
    fail source.mistake("it ends on {last}, before it begins on {from}")
  }

  Span { first: from, last }
}
