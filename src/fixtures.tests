// Values and helpers that several modules' tests share.
import time { Date }
import ./places { Place }
import ./sheets { Mistake }

pub const new_york = Place { jurisdiction: "NY", city: "New York" }
pub const buffalo = Place { jurisdiction: "NY", city: "Buffalo" }
pub const boston = Place { jurisdiction: "MA", city: "Boston" }
pub const london = Place { jurisdiction: "UK", city: "London" }

pub const rules_csv = """
  jurisdiction,city,from,counting,daily_allowance,travel_allowance
  NY,,,any_part,80,60
  MA,,,any_part,70,50
  UK,,,midnight,100,75

  """

// Eleven days that span the new year.
pub const itinerary_csv = """
  from,to,activity,city,jurisdiction
  2026-12-26,,rehearsal,New York,NY
  2026-12-27,,travel,Boston,MA
  2026-12-28,,show,Boston,MA
  2026-12-29,,rest,Boston,MA
  2026-12-30,,travel,London,UK
  2026-12-31,2027-01-03,show,London,UK
  2027-01-04,,travel,,
  2027-01-05,,layoff,,

  """

pub fn date(text: Str) -> Date { Date.parse(text) else panic("that isn't a date") }

// Returns the message with which `read` refuses its input.
pub fn refusal(read: fn() fails Mistake) -> Text {
  read() catch mistake { return "{mistake}" }
  "accepted"
}
