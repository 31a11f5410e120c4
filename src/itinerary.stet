// What the whole company does on each day of the tour.
import csv
import time { Date }
import ./places { Place }
import ./rules { Rules }
import ./sheets { Row, Source }
import ./spans { Span }

pub type Activity = show | rehearsal | travel | rest | layoff

// `place` is where each of the entry's days ends, and none stands for each performer's own home.
pub data Entry { source: Source, span: Span, activity: Activity, place: Place? }

pub type Itinerary { entries: List<Entry>, pub readonly span: Span }
  // The entries are in order, and cover each date of `span` once.
  claim @entries.size > 0
    and @span.first == @entries[0].span.first
    and @span.last == @entries[@entries.size - 1].span.last
  claim every i in 1..@entries.size { follows(@entries[i - 1], @entries[i]) }

spec fn follows(earlier: Entry, later: Entry) -> Bool {
  later.span.first.day_number() == earlier.span.last.day_number() + 1
}

data ItineraryRow is csv.Csv {
  from: Date,
  to: Date?,
  activity: Activity,
  city: Text,
  jurisdiction: Text,
}

pub const file = "itinerary.csv"

pub fn read(text: Str, edit rules: Rules) -> Itinerary {
  var entries = sheets.read<ItineraryRow>(file, text).map(row => read_entry(row, edit rules))
  if entries.is_empty() {
    fail Source { file, line: 1 }.mistake("the itinerary has no days")
  }

  entries.sort_by(entry => entry.span.first)
  for i in 1..entries.size { check_follows(entries[i - 1], entries[i]) }

  span = Span { first: entries[0].span.first, last: entries[entries.size - 1].span.last }
  Itinerary { entries, span }
}

fn read_entry(row: Row<ItineraryRow>, edit rules: Rules) -> Entry {
  Row { source, cells } = row
  span = spans.from_cells(cells.from, cells.to, source)
  place = rules.optional_place(cells.city, cells.jurisdiction, source)
  match cells.activity {
    :show | :rehearsal | :rest => if place is none {
      fail source.mistake("a {cells.activity.name} day needs a city and a jurisdiction")
    }
    :layoff => if place is not none {
      fail source.mistake("a layoff is spent at home, so leave its place blank")
    }
    :travel => {}
  }

  Entry { source, span, activity: cells.activity, place }
}

// A gap is refused because guessing where the company was could hide a breach of a day limit.
fn check_follows(earlier: Entry, later: Entry) {
  claim succeeds == follows(earlier, later)

  step = time.days_between(earlier.span.last, later.span.first)
  if step < 1 {
    fail later.source.mistake("{later.span.first} is also on line {earlier.source.line}")
  }

  if step > 1 {
    fail later.source.mistake("days are missing between {earlier.span.last} and {later.span.first}")
  }
}

pub fn Itinerary.places(self) -> Set<Place> { Set.of(@entries.filter_map(entry => entry.place)) }

pub spec fn Itinerary.goes_to(self, jurisdiction: Text) -> Bool {
  any entry in @entries {
    entry.place is some(place) and place.jurisdiction == jurisdiction
  }
}

pub fn Itinerary.jurisdictions(self) -> Set<Text> {
  claim every name: Text { result.has(name) == @goes_to(name) }

  Set.of(@entries.filter_map(entry => entry.place?.jurisdiction))
}

pub spec fn Itinerary.listed_on(self, date: Date) -> Entry? {
  @entries.first_where(entry => entry.span.first <= date <= entry.span.last)
}

pub fn Itinerary.entry_on(self, date: Date) -> read Entry? {
  claim result == @listed_on(date)
  claim (result is not none) == (@span.first <= date <= @span.last)

  proof entries_are_apart(@entries)
  if not @span.has(date) { return none }

  at = @entries.partition_point(entry => entry.span.last < date)
  prove if at > 0 { @entries[at].span.first <= date } by {
    leaves_no_gap(@entries[at - 1], @entries[at], date)
  }

  @entries[at]
}

proof fn entries_are_apart(entries: [Entry]) {
  require every i in 1..entries.size { follows(entries[i - 1], entries[i]) }
  claim every later in 0..entries.size {
    every earlier in 0..later { entries[earlier].span.last < entries[later].span.first }
  }

  if entries.size > 0 { entries_are_apart(entries[..entries.size - 1]) }
}

proof fn leaves_no_gap(earlier: Entry, later: Entry, date: Date) {
  require follows(earlier, later), earlier.span.last < date
  claim later.span.first <= date
}
