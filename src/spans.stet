import time { Date }
import ./sheets { Source }

// A run of dates that includes both of its ends.
pub data Span { first: Date, last: Date }

pub const all_time = Span {
  first: Date { year: 0, month: 1, day: 1 },
  last: Date { year: 9999, month: 12, day: 31 },
}

pub Span is Shown {
  fn text(self) -> Text {
    if @first == @last { "{@first}" } else { "{@first} to {@last}" }
  }
}

pub fn Span.has(self, date: Date) -> Bool { @first <= date <= @last }
pub fn Span.overlaps(self, other: Span) -> Bool { @first <= other.last and other.first <= @last }

// Reads a row's `from` and `to`. A blank `to` means a single day.
pub fn from_cells(from: Date, to: Date?, source: Source) -> Span {
  last = to else from
  if last < from {
    fail source.mistake("it ends on {last}, before it begins on {from}")
  }

  Span { first: from, last }
}
