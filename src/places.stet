import ./names

// Names are spelled as they first appeared in the input, so places can be compared with `==`.
pub data Place { jurisdiction: Text, city: Text }

pub Place is Ordered

pub Place is Shown {
  fn text(self) -> Text { "{@city} ({@jurisdiction})" }
}

// A whole jurisdiction, or one city in it.
pub data Area { jurisdiction: Text, city: Text? }

pub fn Place.area(self) -> Area { Area { jurisdiction: @jurisdiction, city: @city } }

// The order is alphabetical, with a jurisdiction before its cities.
pub fn Area.sort_key(self) -> (Text, Text) {
  (names.sort_key(@jurisdiction), names.sort_key(@city else ""))
}
