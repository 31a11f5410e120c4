// A slow model of the `Check:` lines. It follows README.md and NOTES.md, and calls none of the
// program's calculations.
//
// It has every kind but one. No generated line is paid over 300 days from its dates, so that check
// draws its own lines, in queries_lines.tests.
import ./model { Model }
import ./model_tables { Expected }
import ./money { Money }
import ./worlds { Cap, Member, Region, Slip, offsets, on }

pub fn checks(expected: Expected) -> List<Text> {
  sentences = doubtful_lines(expected)
    + unpaid_duty(expected)
    + undercounts(expected.model)
    + idle_caps(expected.model)
    + early_joining(expected.model)
    + unlisted_salaries(expected)
    + unused_rates(expected)
    + unearned_allowances(expected)
    + uncovered_days(expected)
    + taxes_without_earnings(expected)
  sentences.map(sentence => "Check: {sentence}")
}

// `number` counts from 0 through the performer's salaries and fees, allowances, and then taxes.
fn source(expected: Expected, number: Int) -> Text {
  "payslips.csv, line {expected.first_line + number}"
}

fn shown(cents: Int) -> Text { Money.units(cents).text().with_commas() }

fn doubtful_lines(expected: Expected) -> List<Text> {
  member = expected.model.member
  lines = line_contents(member)
  var found = List<Text>()
  for number, line in lines {
    if member.slips.get(number) is some(slip) and doubt(expected, slip) is some(words) {
      found.push("{source(expected, number)} {words}")
    }

    if expected.has(line.0) and lines.find(line) is some(first) and first < number {
      found.push(
        "{source(expected, number)} repeats line {expected.first_line + first}. Both are counted."
      )
    }
  }

  found
}

// Pairs each line's date of payment with all else that it says.
fn line_contents(member: Member) -> List<(Int, Text)> {
  pay = member.slips.map(slip => {
    work = slip.fee_at.map(town => "fee {town.name}") else "salary {slip.extra_days}"
    (Int(slip.paid), "{work} {slip.from} {slip.cents}")
  })

  allowances = member.allowances.map(
    slip => (Int(slip.paid), "allowance {slip.extra_days} {slip.from} {slip.cents}")
  )
  taxes = member.taxes.map(tax => {
    place = if tax.names_city { tax.town.name } else { tax.town.region.name }
    (Int(tax.paid), "tax {place} {tax.from} {tax.cents}")
  })

  pay + allowances + taxes
}

fn doubt(expected: Expected, slip: Slip) -> Text? {
  model = expected.model
  town = slip.fee_at else {
    if not expected.has(slip.paid) or slip.dates().any(at => model.works(at)) { return none }
    return "covers no duty day, so its salary is placed at home."
  }

  limited = model.world.caps.filter(cap => model.is_bound(cap)).flat_map(cap => cap.regions())
  if model.record().has(slip.from) and model.counts(slip.from, "any_part", [town]) { return none }
  if not expected.has(slip.paid) and not limited.has(town.region) { return none }
  "has a fee in {town.city} ({town.region.name}), but that day isn't counted there."
}

fn unpaid_duty(expected: Expected) -> List<Text> {
  salaries = expected.model.member.slips.filter(slip => slip.fee_at is none)
  kept = salaries.filter(
    slip => salaries.filter(other => other.dates() == slip.dates()).sum(other => Int(other.cents))
      > 0
  )
  unpaid = expected.days()
    .filter(at => expected.model.works(at) and not kept.any(slip => slip.dates().has(at)))
  if unpaid.is_empty() { return [] }
  ["no salary covers {count_and_dates(unpaid, "duty day")}."]
}

fn undercounts(model: Model) -> List<Text> {
  var found = List<Text>()
  for number, cap in model.world.caps {
    if not is_undercounted(model, cap) { continue }
    found.push(
      "L{number} may be undercounted, as days before {on(model.record()[0])} aren't recorded."
    )
  }

  found
}

// Whether a day at home before the record would be in the window that ends on joining.
fn is_undercounted(model: Model, cap: Cap) -> Bool {
  record = model.record()
  model.is_bound(cap)
    and cap.regions().has(model.member.home.region)
    and cap.counting != :duty
    and offsets(model.joined + 1 - cap.window(), model.joined).any(at => not record.has(at))
}

fn idle_caps(model: Model) -> List<Text> {
  var idle = List<Text>()
  for number, cap in model.world.caps {
    if is_idle(model, cap) { idle.push("L{number}") }
  }

  if idle.is_empty() { return [] }
  ["no day can count toward {idle.join(" or ")}, as nobody is ever in the jurisdictions named."]
}

// Whether a limit that applies has no region with a leg, anyone's home or anyone's absence.
fn is_idle(model: Model, cap: Cap) -> Bool {
  towns = model.world.legs.filter_map(leg => leg.bed())
    + model.world.cast.map(member => member.home)
    + model.world.cast.flat_map(member => member.absences.filter_map(away => away.town))
  model.is_bound(cap) and not towns.any(town => cap.regions().has(town.region))
}

fn early_joining(model: Model) -> List<Text> {
  at = model.member.joins else return []
  if at >= 0 { return [] }
  ["joined on {on(at)}, but the itinerary begins on {on(0)}."]
}

fn unlisted_salaries(expected: Expected) -> List<Text> {
  var found = List<Text>()
  for number, slip in expected.model.member.slips {
    count = unlisted_days(expected.model, slip)
    if count == 0 or not expected.has(slip.paid) { continue }
    found.push(
      "{source(expected, number)} covers {count.with_noun("day")} that the itinerary doesn't list."
    )
  }

  found
}

// The days of a salary on which the performer was in the company, for all that the cast list says,
// but that the itinerary doesn't have. A fee has none, and nor does a salary with no duty day.
fn unlisted_days(model: Model, slip: Slip) -> Int {
  dates = slip.dates()
  if slip.fee_at is not none or not dates.any(at => model.works(at)) { return 0 }

  dates.count(at => {
    is_too_early = model.member.joins is some(joins) and at < min(joins, model.joined)
    is_too_late = model.member.extra_days is some(days) and at > model.joined + days
    not (0 <= at < model.calendar.size or is_too_early or is_too_late)
  })
}

fn unused_rates(expected: Expected) -> List<Text> {
  world = expected.model.world
  rows = world.city_rows()
  paid_in = expected.days().filter_map(at => expected.model.allowance(at)?.town)
  unrated = paid_in.filter(town => not rows.any(row => row.1 == town.region and row.2 == town.city))
  visited = world.legs.filter_map(leg => leg.bed())
  rows.filter_map(((line, region, city)) => {
    if rows.any(row => row.0 < line and row.1 == region and row.2 == city) { return none }
    if visited.any(town => town.region == region and town.city == city) { return none }
    if not unrated.any(town => town.region == region) { return none }
    "rules.csv, line {line} has rates for {city} ({region.name}), which isn't on the itinerary."
  })
}

fn unearned_allowances(expected: Expected) -> List<Text> {
  model = expected.model
  var found = List<Text>()
  for number, slip in model.member.allowances {
    if not expected.has(slip.paid) or slip.dates().any(at => cents_earned(model, at) > 0) {
      continue
    }

    line = source(expected, model.member.slips.size + number)
    found.push("{line} covers no allowance, so it's placed at home.")
  }

  found
}

fn cents_earned(model: Model, at: Int) -> Int { model.allowance(at)?.cents else 0 }

fn uncovered_days(expected: Expected) -> List<Text> {
  (model, settled) = (expected.model, expected.settled())
  missed = expected.days()
    .filter(at => cents_earned(model, at) > 0 and not settled.is_covered(at, _ => true))
  if model.member.allowances.is_empty() or missed.is_empty() { return [] }

  worth = shown(missed.sum(at => cents_earned(model, at)))
  ["no allowance line covers {count_and_dates(missed, "day")}, worth {worth}."]
}

fn count_and_dates(days: [Int], noun: Str) -> Text {
  if days.size == 1 { return "1 {noun} ({on(days[0])})" }
  "{days.size} {noun}s ({on(days[0])} to {on(days[days.size - 1])})"
}

fn taxes_without_earnings(expected: Expected) -> List<Text> {
  (model, settled) = (expected.model, expected.settled())
  var found = List<Text>()
  for region in Region.all {
    [earnings, _, _, _, withheld] = settled.in_region(region) else panic("there are five figures")
    is_toured = model.world.legs.any(leg => leg.bed()?.region == region)
    if withheld > 0 and earnings == 0 and is_toured and region != model.member.home.region {
      found.push("{shown(withheld)} was withheld for {region.name}, where nothing was earned.")
    }
  }

  found
}
