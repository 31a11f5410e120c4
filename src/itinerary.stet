// What the whole company does on each day of the tour.
import csv
import time { Date }
import ./places { Place }
import ./rules { Rules }
import ./sheets { Row, Source }
import ./spans { Span }

pub type Activity = show | rehearsal | travel | rest | layoff

// `place` is where each of the entry's days ends, and none stands for each performer's own home.
pub data Entry { source: Source, span: Span, activity: Activity, place: Place? }

// The entries are in order, and cover each date of `span` once.
pub type Itinerary { entries: List<Entry>, pub readonly span: Span }

data ItineraryRow is csv.Csv {
  from: Date,
  to: Date?,
  activity: Activity,
  city: Text,
  jurisdiction: Text,
}

pub const file = "itinerary.csv"

pub fn read(text: Str, edit rules: Rules) -> Itinerary {
  var entries = sheets.read<ItineraryRow>(file, text).map(row => read_entry(row, edit rules))
  if entries.is_empty() {
    fail Source { file, line: 1 }.mistake("the itinerary has no days")
  }

  entries.sort_by(entry => entry.span.first)
  for i in 1..entries.size { check_follows(entries[i - 1], entries[i]) }

  span = Span { first: entries[0].span.first, last: entries[entries.size - 1].span.last }
  Itinerary { entries, span }
}

fn read_entry(row: Row<ItineraryRow>, edit rules: Rules) -> Entry {
  Row { source, cells } = row
  span = spans.from_cells(cells.from, cells.to, source)
  place = rules.optional_place(cells.city, cells.jurisdiction, source)
  match cells.activity {
    :show | :rehearsal | :rest => if place is none {
      fail source.mistake("a {cells.activity.name} day needs a city and a jurisdiction")
    }
    :layoff => if place is not none {
      fail source.mistake("a layoff is spent at home, so leave its place blank")
    }
    :travel => {}
  }

  Entry { source, span, activity: cells.activity, place }
}

// A gap is refused because guessing where the company was could hide a breach of a day limit.
fn check_follows(earlier: Entry, later: Entry) {
  step = time.days_between(earlier.span.last, later.span.first)
  if step < 1 {
    fail later.source.mistake("{later.span.first} is also on line {earlier.source.line}")
  }

  if step > 1 {
    fail later.source.mistake("days are missing between {earlier.span.last} and {later.span.first}")
  }
}

pub fn Itinerary.entry_on(self, date: Date) -> read Entry? {
  if not @span.has(date) { return none }
  @entries[@entries.partition_point(entry => entry.span.last < date)]
}
