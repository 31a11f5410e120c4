// A slow model of allowances paid and tax withheld. It follows README.md, and calls none of the
// program's calculations.
import ./model { Model }
import ./money { Money }
import ./spans { Span }
import ./worlds { AllowanceSlip, Region, TaxSlip, Town, cells, offsets, on }

pub data Settled { model: Model, period: Span }

fn Settled.has(self, at: Int) -> Bool { @period.first <= on(at) <= @period.last }

// The cents of one line that fall to `town`.
fn Settled.portion(self, slip: AllowanceSlip, town: Town) -> Int {
  due = slip.dates().filter_map(at => @model.allowance(at))
  whole = due.sum(each => each.cents)
  if whole == 0 {
    return if town == @model.member.home { slip.cents } else { 0 }
  }

  var towns = List<Town>()
  for each in due { towns.push_unique(each.town) }
  mine = towns.find(town) else return 0

  // A town gets an odd cent if fewer towns are ahead of it than there are odd cents.
  cents = Int(slip.cents).abs()
  exact = towns.map(other => cents * due.filter(each => each.town == other).sum(each => each.cents))
  odd_cents = cents - exact.sum(part => part / whole)
  ahead =
    offsets(0, towns.size - 1).count(i => (exact[i] % whole, -i) > (exact[mine] % whole, -mine))
  Int(slip.cents).sign() * (exact[mine] / whole + Int(ahead < odd_cents))
}

// Whether the lines whose dates of payment meet `is_paid` leave the day covered.
pub fn Settled.is_covered(self, at: Int, is_paid: fn(Int) -> Bool) -> Bool {
  slips = @model.member.allowances.filter(
    slip => is_paid(slip.paid) and 0 <= at - slip.from <= slip.extra_days
  )
  slips.any(slip => {
    alike = slips.filter(other => other.from == slip.from and other.extra_days == slip.extra_days)
    alike.sum(other => Int(other.cents)) > 0
  })
}

fn Settled.cents_covered(self, towns: [Town], is_paid: fn(Int) -> Bool) -> Int {
  @model.record()
    .filter(at => @is_covered(at, is_paid))
    .filter_map(at => @model.allowance(at))
    .filter(each => towns.has(each.town))
    .sum(each => each.cents)
}

// Earnings, allowances paid, covered, excess and withheld, in cents.
fn Settled.figures(self, towns: [Town], is_counted: fn(TaxSlip) -> Bool) -> List<Int> {
  member = @model.member
  parts = member.slips.filter(slip => @has(slip.paid)).flat_map(slip => @model.parts(slip))
  earnings = parts.filter(part => towns.has(part.town)).sum(part => part.cents)
  paid = member.allowances
    .filter(slip => @has(slip.paid))
    .sum(slip => towns.sum(town => @portion(slip, town)))
  covered = @cents_covered(towns, at => on(at) <= @period.last)
    - @cents_covered(towns, at => on(at) < @period.first)
  withheld =
    member.taxes.filter(tax => @has(tax.paid) and is_counted(tax)).sum(tax => Int(tax.cents))
  [earnings, paid, covered, paid - covered, withheld]
}

fn Settled.in_town(self, town: Town) -> List<Int> {
  @figures([town], tax => tax.names_city and tax.town == town)
}

pub fn Settled.in_region(self, region: Region) -> List<Int> {
  @figures(region.towns(), tax => tax.town.region == region)
}

fn row(name: Str, figures: [Int]) -> Text {
  "{name},{figures.map(cents => "{Money.units(cents)}").join(",")}"
}

fn nonzero_row(name: Str, figures: [Int]) -> Text? {
  if figures.all(cents => cents == 0) { none } else { row(name, figures) }
}

pub fn Settled.csv_rows(self) -> List<Text> {
  var rows = List<Text>()
  for region in Region.all {
    no_city = @figures([], tax => not tax.names_city and tax.town.region == region)
    if nonzero_row(",{region.name}", no_city) is some(found) { rows.push(found) }
    rows += region.towns().filter_map(town => nonzero_row(cells(town), @in_town(town)))
  }

  rows
}

pub fn Settled.return_rows(self) -> List<Text> {
  exact = Region.all.map(region => @in_region(region))

  // These are the earnings, the excess and the tax withheld.
  columns = [0, 3, 4].map(column => exact.map(figures => figures[column]))
  var rows = List<Text>()
  for at, region in Region.all {
    if columns.all(cents => cents[at] == 0) { continue }
    rows.push("{region.name},{columns.map(cents => "{whole_dollars(cents, at)}").join(",")}")
  }

  rows
}

// A figure moves if fewer figures are ahead of it than there are dollars to make up.
pub fn whole_dollars(column: [Int], mine: Int) -> Int {
  gap = nearest_dollar(column.sum()) - column.sum(cents => nearest_dollar(cents))
  lost = column.map(cents => gap.sign() * (cents - 100 * nearest_dollar(cents)))
  ahead = offsets(0, column.size - 1).count(i => (lost[i], -i) > (lost[mine], -mine))
  nearest_dollar(column[mine]) + gap.sign() * Int(ahead < gap.abs())
}

fn nearest_dollar(cents: Int) -> Int { cents.sign() * ((cents.abs() + 50) / 100) }

// The rows of a statement's second table, if it has one.
pub fn Settled.printed_rows(self) -> List<Text> {
  member = @model.member
  if not member.allowances.any(slip => @has(slip.paid))
      and not member.taxes.any(tax => @has(tax.paid)) {
    return []
  }

  var rows = List<Text>()
  for region in Region.all {
    towns = region.towns().filter_map(town => nonzero_row(town.city, @in_town(town)))
    figures = @in_region(region)
    if towns.is_empty() and figures.all(cents => cents == 0) { continue }
    rows += [row(region.name, figures)] + towns
  }

  rows + [row("Total", @figures(Town.all, _ => true))]
}
