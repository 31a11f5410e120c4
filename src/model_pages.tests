// What one performer's printed statement should say, according to the slow model.
import ./model { Model, Warning }
import ./model_checks { checks }
import ./model_tables { Expected }
import ./money { Money }
import ./spans { Span }
import ./worlds { Cap, Region, Town, on }

// The lines of a page that give money, places or limits, with one space between words.
pub fn expected_page(name: Str, expected: Expected) -> List<Text> {
  received = Money.units(expected.slips().sum(slip => Int(slip.cents)))
  var lines: List<Text> = ["== {name} ==", "Pay received: {received}"]
  for region in Region.all {
    if expected.totals(region.towns()) is some(totals) { lines.push("{region.name} {totals}") }
    for town in region.towns() {
      if expected.totals([town]) is some(totals) { lines.push("{town.city} {totals}") }
    }
  }

  lines.push("Total {expected.days().size} {expected.figures(Town.all)}")
  lines += expected.settled().printed_rows()
  var warnings = expected_warnings(expected)
  if warnings.is_empty() { warnings.push(all_clear(expected.model)) }
  lines.map(line => line.replace(",", " ")) + warnings + checks(expected)
}

// What an export writes to standard error, after the performer's name.
pub fn expected_remarks(expected: Expected) -> List<Text> {
  expected_warnings(expected) + checks(expected)
}

// The model gives every line of a page but the blank ones and these headings.
pub fn is_modeled(line: Str) -> Bool {
  line.cut(' ').0 is not "" | "Home:" | "Period:" | "Days:" | "Place"
}

fn all_clear(model: Model) -> Text {
  if not model.world.caps.any(cap => model.is_bound(cap)) { return "No day limit applies." }

  record = model.record()
  last = if record.size == 1 { "" } else { " to {on(record[record.size - 1])}" }
  "No day limit is near on the recorded days, {on(record[0])}{last}."
}

fn expected_warnings(expected: Expected) -> List<Text> {
  var lines = List<Text>()
  for number, cap in expected.model.world.caps {
    for warning in expected.model.warnings(cap) { lines.push(sentence("L{number}", cap, warning)) }
  }

  lines
}

fn sentence(name: Str, cap: Cap, warning: Warning) -> Text {
  rule = "{name} ({cap.max_days().with_noun("day")} in any {cap.window()})"
  window = Span { first: on(warning.peak_from), last: on(warning.peak_to) }
  peak = "{warning.peak.with_noun("day")} in {window}"
  details = "{rule}. Peak: {peak}, {(warning.peak - cap.max_days()).abs()}"
  (first, last) = (on(warning.from), on(warning.to))
  match warning.first_over {
    some(at) => "OVER THE LIMIT from {on(at)}: {details} too many. Near or over it from {first}, and still on {last}."
    none => "Near the limit from {first}: {details} to spare. Still near it on {last}."
  }
}
