import ./names

// Names are spelled as they first appeared in the input, so places can be compared with `==`.
pub data Place { jurisdiction: Text, city: Text }

pub Place is Ordered

pub Place is Shown {
  fn text(self) -> Text { "{@city} ({@jurisdiction})" }
}

// What a row of totals adds up: one city, or with no city, the whole jurisdiction.
pub data Area { jurisdiction: Text, city: Text? }

pub fn Area.has(self, place: Place) -> Bool {
  if place.jurisdiction != @jurisdiction { return false }
  if @city is some(city) { place.city == city } else { true }
}

// Where an amount is settled: in one city, or in none, for a tax that names just a jurisdiction.
// Unlike areas, locations never overlap.
pub type Location = city(Place) | no_city(jurisdiction: Text)

pub fn Location.jurisdiction(self) -> Text {
  match self {
    :city(place) => place.jurisdiction
    :no_city(name) => name
  }
}

pub fn Location.city_or_blank(self) -> Text {
  if self is :city(place) { place.city } else { "" }
}

pub fn Area.sort_key(self) -> (Text, Text) { sort_key_of(@jurisdiction, @city else "") }
pub fn Location.sort_key(self) -> (Text, Text) { sort_key_of(@jurisdiction(), @city_or_blank()) }

// Places are listed by jurisdiction and then by city, and a blank city comes first.
fn sort_key_of(jurisdiction: Str, city: Str) -> (Text, Text) {
  (names.sort_key(jurisdiction), names.sort_key(city))
}
