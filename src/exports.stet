// Writes statements as CSV tables, for an accountant's spreadsheet.
import csv
import ./allowances { Allowance }
import ./days { Day }
import ./earnings { Share }
import ./limits { Notice }
import ./places { Place }
import ./returns { Return }
import ./settlements { Amounts, Balance }
import ./spans { Span }
import ./statements { Statement }
import ./totals { Figures, TotalsRow }

pub type Table = jurisdictions | cities | days | allowances | pay | notices | settlement | returns

pub fn write(table: Table, statements: [Statement]) -> Text {
  var writer = csv.Writer.for_people(',', line_ending: :lf)
  writer.write_cell("performer")
  for heading in headings(table).words() { writer.write_cell(heading) }
  for statement in statements {
    for row in rows(table, statement) { writer.write_row([statement.performer.name] + row) }
  }

  // Without the byte-order mark, Excel garbles accented names.
  "\u{feff}{writer.take_text()}"
}

const figure_headings = "days_present duty_days salary fees earnings allowance_days allowances"

fn headings(table: Table) -> Text {
  match table {
    :jurisdictions => "jurisdiction {figure_headings}"
    :cities => "city jurisdiction {figure_headings}"
    :days => "date kind start_city start_jurisdiction end_city end_jurisdiction"
    :allowances => "date city jurisdiction rate amount"
    :pay => "line paid kind from to city jurisdiction duty_days amount"
    :notices => "limit max_days window_days from to first_over peak_days peak_from peak_to"
    :settlement => "city jurisdiction earnings allowances_paid covered excess withheld"
    :returns => "jurisdiction earnings excess withheld"
  }
}

fn rows(table: Table, statement: Statement) -> List<List<Text>> {
  match table {
    :jurisdictions => statement.jurisdictions.map(row => totals_cells(row))
    :cities => statement.cities.map(row => totals_cells(row))
    :days => statement.ledger.days.map(day => day_cells(day))
    :allowances => statement.ledger.allowances.map(allowance => allowance_cells(allowance))
    :pay => statement.ledger.shares.map(share => share_cells(share))
    :notices => statement.notices.map(notice => notice_cells(notice))
    :settlement => statement.settlement.places.map(balance => balance_cells(balance))
    :returns => returns.fill_in(statement.settlement).map(filed => return_cells(filed))
  }
}

fn span_cells(span: Span) -> List<Text> { ["{span.first}", "{span.last}"] }
fn place_cells(place: Place) -> List<Text> { [place.city, place.jurisdiction] }

fn totals_cells(row: TotalsRow) -> List<Text> {
  var cells: List<Text> = [row.area.jurisdiction, "{row.days_present}"]
  if row.area.city is some(city) { cells.insert(0, city) }

  Figures { duty_days, salary, fees, allowance_days, allowances } = row.figures
  earnings = row.figures.earnings()
  cells + ["{duty_days}", "{salary}", "{fees}", "{earnings}", "{allowance_days}", "{allowances}"]
}

fn day_cells(day: Day) -> List<Text> {
  ["{day.date}", "{day.kind.name}"] + place_cells(day.morning) + place_cells(day.night)
}

fn allowance_cells(allowance: Allowance) -> List<Text> {
  Allowance { date, place, scale, amount } = allowance
  ["{date}", place.city, place.jurisdiction, scale.name, "{amount}"]
}

fn share_cells(share: Share) -> List<Text> {
  Share { payment, place, duty_days, amount } = share
  slip: List<Text> = ["{payment.source.line}", "{payment.paid}", payment.item.kind().name]
  slip + span_cells(payment.item.span()) + place_cells(place) + ["{duty_days}", "{amount}"]
}

fn notice_cells(notice: Notice) -> List<Text> {
  Notice { limit, during, peak_days, peak_window, first_over } = notice
  rule: List<Text> = [limit.name, "{limit.max_days}", "{limit.window_days}"]
  breach = first_over.map(date => "{date}") else ""
  rule + span_cells(during) + [breach, "{peak_days}"] + span_cells(peak_window)
}

fn balance_cells(balance: Balance) -> List<Text> {
  Amounts { earnings, allowances_paid, covered, withheld } = balance.amounts
  excess = balance.amounts.excess()
  place: List<Text> = [balance.location.city_or_blank(), balance.location.jurisdiction()]
  place + ["{earnings}", "{allowances_paid}", "{covered}", "{excess}", "{withheld}"]
}

fn return_cells(filed: Return) -> List<Text> {
  [filed.jurisdiction, "{filed.earnings}", "{filed.excess}", "{filed.withheld}"]
}
