// The supplied table of day-counting rules and allowance rates.
import csv
import time { Date }
import ./money { Rate }
import ./names
import ./places { Place }
import ./sheets { Row, Source }
import ./spans { all_time }

// What it takes for a day to count as presence somewhere.
pub type Counting = any_part | midnight | whole_day

pub data Rates { daily: Rate, travel: Rate }

// Rates that replace a jurisdiction's standard ones in one city, or from a date, or both.
data SpecialRates { city_key: Text?, from: Date?, rates: Rates }

data Jurisdiction { counting: Counting, standard: Rates, specials: List<SpecialRates> = [] }

// The first row that gives a city its own rates, and that row's spelling of it.
pub data RatedCity { source: Source, jurisdiction: Text, city: Text }

pub type Rules {
  jurisdictions: Map<Text, Jurisdiction> = Map(),
  // These two give the first spelling of each name, by its `names.key`.
  jurisdiction_names: Map<Text, Text> = Map(),
  city_names: Map<Text, Text> = Map(),
  places: Map<PlaceKey, Place> = Map(),  // the one Place that stands for each city
  rated_cities: Map<PlaceKey, RatedCity> = Map(),
}

// León and Leon are one city only if they're in the same jurisdiction.
data PlaceKey { jurisdiction: Text, city_key: Text }

fn PlaceKey.new(jurisdiction: Str, city: Str) -> PlaceKey {
  PlaceKey { jurisdiction, city_key: names.city_key(city) }
}

data RuleRow is csv.Csv {
  jurisdiction: Text,
  city: Text,
  from: Date?,
  counting: Counting?,
  daily_allowance: Rate,
  travel_allowance: Rate,
}

fn RuleRow.city_key(self) -> Text? {
  if names.is_blank(@city) { none } else { names.city_key(@city) }
}

fn RuleRow.is_standard(self) -> Bool { @city_key() is none and @from is none }
fn RuleRow.rates(self) -> Rates { Rates { daily: @daily_allowance, travel: @travel_allowance } }

pub const file = "rules.csv"

pub fn read(text: Str) -> Rules {
  rows = sheets.read<RuleRow>(file, text)
  var rules = Rules {}
  for row in rows {
    if row.cells.is_standard() { rules.add_jurisdiction(row) }
  }

  for row in rows {
    if not row.cells.is_standard() { rules.add_special_rates(row) }
  }

  rules
}

fn Rules.add_jurisdiction(edit self, row: Row<RuleRow>) {
  Row { source, cells } = row
  name = cells.jurisdiction
  if names.is_blank(name) { fail source.mistake("the jurisdiction is blank") }
  if @jurisdiction_names.has(names.key(name)) { fail source.mistake("{name} is listed twice") }
  counting =
    cells.counting else fail source.mistake("counting has to be any_part, midnight or whole_day")

  @jurisdiction_names[names.key(name)] = name
  @jurisdictions[name] = Jurisdiction { counting, standard: cells.rates() }
}

fn Rules.add_special_rates(edit self, row: Row<RuleRow>) {
  Row { source, cells } = row
  name = @jurisdiction_name(cells.jurisdiction, source)
  edit jurisdiction = @jurisdictions[name]
  if cells.counting is some(counting) and counting != jurisdiction.counting {
    fail source.mistake("{name} already counts days by {jurisdiction.counting.name}")
  }

  city_key = cells.city_key()
  if jurisdiction.specials.any(other => other.city_key == city_key and other.from == cells.from) {
    fail source.mistake("an earlier row has rates for the same place and date")
  }

  jurisdiction.specials.push(SpecialRates { city_key, from: cells.from, rates: cells.rates() })
  if city_key is not none {
    rated = RatedCity { source, jurisdiction: name, city: cells.city }
    _ = @rated_cities.get_or_insert(PlaceKey(name, cells.city), rated)
  }
}

// Returns the table's own spelling of a jurisdiction.
pub fn Rules.jurisdiction_name(self, typed: Str, source: Source) -> Text {
  @jurisdiction_names.get(names.key(typed))
    else fail source.mistake("{file} has no standard row for the jurisdiction \"{typed}\"")
}

// Every Place in the program comes from here, so its jurisdiction is always in the table.
//
// A city has two first spellings, because case and accents reach differently. `city_names` ignores
// case across the whole tour, so PORTLAND in Maine is shown like an earlier Portland in Oregon.
// `places` ignores accents too, but only within a jurisdiction, so Montreal and Montréal become
// equal Places, while Leon in Iowa doesn't take the accent of León in Spain.
pub fn Rules.place(edit self, city: Str, jurisdiction: Str, source: Source) -> Place {
  if names.is_blank(city) or names.is_blank(jurisdiction) {
    fail source.mistake("a place needs both a city and a jurisdiction")
  }

  name = @jurisdiction_name(jurisdiction, source)
  place = Place { jurisdiction: name, city: @city_names.get_or_insert(names.key(city), city) }
  @places.get_or_insert(PlaceKey(name, city), place)
}

// Returns none if both cells are blank.
pub fn Rules.optional_place(edit self, city: Str, jurisdiction: Str, source: Source) -> Place? {
  if names.is_blank(city) and names.is_blank(jurisdiction) { return none }
  @place(city, jurisdiction, source)
}

pub spec fn Rules.listed_counting(self, jurisdiction: Str) -> Counting? {
  @jurisdictions.get(jurisdiction)?.counting
}

pub fn Rules.counting(self, jurisdiction: Str) -> Counting {
  claim @listed_counting(jurisdiction) == result

  @jurisdictions[jurisdiction].counting
}

// A city's own rates beat its jurisdiction's, and then the latest that have begun apply.
pub fn Rules.rates(self, place: Place, date: Date) -> Rates {
  jurisdiction = @jurisdictions[place.jurisdiction]
  jurisdiction.latest_rates(names.city_key(place.city), date)
    else jurisdiction.latest_rates(none, date)
    else jurisdiction.standard
}

// Whether any row names the city, whatever the date on which its rates begin.
pub fn Rules.has_city_rates(self, place: Place) -> Bool {
  @rated_cities.has(PlaceKey(place.jurisdiction, place.city))
}

// The cities that have rates but aren't among `places`, in the order of the file.
pub fn Rules.rated_cities_except(self, places: Set<Place>) -> List<RatedCity> {
  excepted = Set.of(places.map(place => PlaceKey(place.jurisdiction, place.city)))
  @rated_cities.filter_map((key, rated) => if excepted.has(key) { none } else { rated })
}

fn Jurisdiction.latest_rates(self, city_key: Text?, date: Date) -> Rates? {
  begun = @specials.filter(special => special.city_key == city_key and special.start() <= date)
  begun.max_by(special => special.start())?.rates
}

fn SpecialRates.start(self) -> Date { @from else all_time.first }
