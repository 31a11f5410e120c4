// Values and helpers that several modules' tests share.
import time { Date }
import ./places { Place }
import ./sheets { Mistake }
import ./spans { Span, all_time }
import ./statements { Statement }
import ./tour { Tour }

pub const new_york = Place { jurisdiction: "NY", city: "New York" }
pub const buffalo = Place { jurisdiction: "NY", city: "Buffalo" }
pub const boston = Place { jurisdiction: "MA", city: "Boston" }
pub const london = Place { jurisdiction: "UK", city: "London" }

pub const rules_csv = """
  jurisdiction,city,from,counting,daily_allowance,travel_allowance
  NY,,,any_part,80,60
  MA,,,any_part,70,50
  UK,,,midnight,100,75

  """

// Eleven days that span the new year.
const itinerary_rows = """
  2026-12-26,,rehearsal,New York,NY
  2026-12-27,,travel,Boston,MA
  2026-12-28,,show,Boston,MA
  2026-12-29,,rest,Boston,MA
  2026-12-30,,travel,London,UK
  2026-12-31,2027-01-03,show,London,UK
  2027-01-04,,travel,,
  2027-01-05,,layoff,,

  """

// The rows of each input file. Only `rules` has its header.
pub data Files {
  rules: Text = rules_csv,
  more_rules: Text = "",  // these follow the rows of `rules`
  itinerary: Text = itinerary_rows,
  cast: Text = "Ann,New York,NY,,",
  absences: Text = "",
  payslips: Text = "",
  limits: Text = "",
}

pub fn Files.by_name(self) -> Map<Text, Text> {
  var files = Map<Text, Text>()
  files["rules.csv"] = @rules + @more_rules
  files["itinerary.csv"] = "from,to,activity,city,jurisdiction\n{@itinerary}"
  files["cast.csv"] = "performer,home_city,home_jurisdiction,joined,left\n{@cast}"
  files["absences.csv"] = "performer,from,to,reason,city,jurisdiction\n{@absences}"
  files["payslips.csv"] = "performer,paid,kind,from,to,amount,city,jurisdiction\n{@payslips}"
  files["limits.csv"] =
    "name,jurisdictions,counting,max_days,window_days,warn_at,applies_to\n{@limits}"
  files
}

pub fn Files.tour(self) -> Tour {
  files = @by_name()
  tour.read(name => files[name])
}

pub fn Files.statement(self, period: Span = all_time, position: Size = 0) -> Statement {
  statements.prepare(@tour(), position, period)
}

pub fn date(text: Str) -> Date { Date.parse(text) else panic("that isn't a date") }

// Returns the message with which `read` refuses its input.
pub fn refusal(read: fn() fails Mistake) -> Text {
  read() catch mistake { return "{mistake}" }
  "accepted"
}
