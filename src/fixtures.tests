// Values and helpers that several modules' tests share.
import time { Date }
import ./places { Place }
import ./sheets { Mistake }

pub const new_york = Place { jurisdiction: "NY", city: "New York" }
pub const buffalo = Place { jurisdiction: "NY", city: "Buffalo" }
pub const boston = Place { jurisdiction: "MA", city: "Boston" }
pub const london = Place { jurisdiction: "UK", city: "London" }

pub const rules_csv = """
  jurisdiction,city,from,counting,daily_allowance,travel_allowance
  NY,,,any_part,80,60
  MA,,,any_part,70,50
  UK,,,midnight,100,75

  """

pub fn date(text: Str) -> Date { Date.parse(text) else panic("that isn't a date") }

// Returns the message with which `read` refuses its input.
pub fn refusal(read: fn() fails Mistake) -> Text {
  read() catch mistake { return "{mistake}" }
  "accepted"
}
