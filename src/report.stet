// Lays out statements for people to read.
import printf { replace_control_chars }
import unicode { Align }
import ./days { Kind }
import ./limits { Notice }
import ./money { Money }
import ./queries { Query }
import ./rules { RatedCity }
import ./settlements { Amounts, Settlement }
import ./spans { Span, all_time }
import ./statements { Statement }
import ./totals { Figures }

pub fn write(statements: [Statement]) -> Text {
  statements.map(statement => page(statement)).join("\n\n")
}

fn page(statement: Statement) -> Text {
  Statement { performer, period, .. } = statement
  heading = paragraph([
    "== {performer.name} ==",
    "Home: {performer.home}",
    "Period: {describe_period(period)}",
    "Days: {describe_days(statement)}",
    "Pay received: {figure(statement.payments.sum(payment => payment.amount))}",
  ])
  var tables = places_table(statement)
  if statement.has_allowance_or_tax { tables.add("\n{settlement_table(statement.settlement)}") }
  "{heading}\n{tables}\n{all_clear(statement)}{paragraph(remarks(statement))}"
}

fn all_clear(statement: Statement) -> Text {
  if not statement.notices.is_empty() { return "" }
  if not statement.has_limits { return "No day limit applies.\n" }
  "No day limit is near on the recorded days, {statement.recorded}.\n"
}

// What a reader of the figures mustn't miss, one sentence or two for each.
pub fn remarks(statement: Statement) -> List<Text> {
  statement.notices.map(notice => describe_notice(notice))
    + statement.queries.map(query => "Check: {describe_query(query)}")
}

fn paragraph(lines: [Text]) -> Text {
  lines.map(line => "{replace_control_chars(line)}\n").join("")
}

fn figure(amount: Money) -> Text { amount.text().with_commas() }

fn describe_period(period: Span) -> Text {
  match (period.first == all_time.first, period.last == all_time.last) {
    (true, true) => "the whole tour"
    (true, false) => "up to {period.last}"
    (false, true) => "from {period.first}"
    (false, false) => "{period}"
  }
}

fn describe_days(statement: Statement) -> Text {
  parts = Kind.all.filter_map(kind => {
    count = statement.ledger.days.count(day => day.kind == kind)
    if count == 0 { none } else { "{count} {kind.name.replace("_", " ")}" }
  })

  if parts.is_empty() { "none" } else { parts.join(", ") }
}

fn places_table(statement: Statement) -> Text {
  var rows: List<List<Text>> = [
    ["Place", "Present", "Duty", "Salary", "Fees", "Earnings", "Allow. days", "Allowances"],
  ]
  for region in statement.jurisdictions {
    rows.push(row(region.area.jurisdiction, region.days_present, region.figures))
    for place in statement.cities {
      if place.area.jurisdiction == region.area.jurisdiction and place.area.city is some(city) {
        rows.push(row("  {city}", place.days_present, place.figures))
      }
    }
  }

  rows.push(row("Total", statement.ledger.days.size, statement.ledger.total()))
  lay_out(rows)
}

fn lay_out(rows: [List<Text>]) -> Text {
  unicode.format_table(rows, [Align.left] + List.filled(rows[0].size - 1, Align.right))
}

fn row(name: Str, days_present: Int, figures: Figures) -> List<Text> {
  [
    name,
    "{days_present}",
    "{figures.duty_days}",
    figure(figures.salary),
    figure(figures.fees),
    figure(figures.earnings()),
    "{figures.allowance_days}",
    figure(figures.allowances),
  ]
}

fn settlement_table(settlement: Settlement) -> Text {
  var rows: List<List<Text>> = [
    ["Place", "Earnings", "Allow. paid", "Covered", "Excess", "Withheld"],
  ]
  for region in settlement.jurisdictions {
    rows.push(settlement_row(region.jurisdiction, region.amounts))
    for balance in settlement.places {
      if balance.location is :city(place) and place.jurisdiction == region.jurisdiction {
        rows.push(settlement_row("  {place.city}", balance.amounts))
      }
    }
  }

  rows.push(settlement_row("Total", settlement.total))
  lay_out(rows)
}

fn settlement_row(name: Str, amounts: Amounts) -> List<Text> {
  [
    name,
    figure(amounts.earnings),
    figure(amounts.allowances_paid),
    figure(amounts.covered),
    figure(amounts.excess()),
    figure(amounts.withheld),
  ]
}

fn describe_notice(notice: Notice) -> Text {
  Notice { limit, during, peak_days, peak_window, first_over } = notice
  rule = "{limit.name} ({limit.max_days.with_noun("day")} in any {limit.window_days})"
  peak = "{peak_days.with_noun("day")} in {peak_window}"

  // These don't say "until", since a notice may end just because the record does.
  if first_over is some(date) {
    "OVER THE LIMIT from {date}: {rule}. Peak: {peak}, {peak_days - limit.max_days} too many."
      + " Near or over it from {during.first}, and still on {during.last}."
  } else {
    "Near the limit from {during.first}: {rule}. Peak: {peak}, {limit.max_days - peak_days} to spare."
      + " Still near it on {during.last}."
  }
}

fn describe_query(query: Query) -> Text {
  match query {
    :no_duty_days(source) => "{source} covers no duty day, so its salary is placed at home."
    :fee_elsewhere(source, venue) =>
      "{source} has a fee in {venue}, but that day isn't counted there."
    :repeated(source, first) => "{source} repeats line {first.line}. Both are counted."
    :unpaid_duty(count, between) => "no salary covers {count.with_noun("duty day")} ({between})."
    :undercounted(limit, recorded_from) =>
      "{limit.name} may be undercounted, as days before {recorded_from} aren't recorded."
    :idle_limits(idle) => "no day can count toward {idle.map(limit => limit.name).join(" or ")},"
      + " as nobody is ever in the jurisdictions named."
    :joined_early(joined, itinerary_from) =>
      "joined on {joined}, but the itinerary begins on {itinerary_from}."
    :unlisted_days(source, count) =>
      "{source} covers {count.with_noun("day")} that the itinerary doesn't list."
    :unused_rates(RatedCity { source, jurisdiction, city }) =>
      "{source} has rates for {city} ({jurisdiction}), which isn't on the itinerary."
    :no_allowance(source) => "{source} covers no allowance, so it's placed at home."
    :uncovered_days(count, between, worth) =>
      "no allowance line covers {count.with_noun("day")} ({between}), worth {figure(worth)}."
    :tax_without_earnings(jurisdiction, withheld) =>
      "{figure(withheld)} was withheld for {jurisdiction}, where nothing was earned."
    :misdated(source, paid, from) => "{source} is paid on {paid}, but runs from {from}."
  }
}
