// The rows that each CSV table should have for one performer, according to the slow model.
import ./exports { Table }
import ./model { Model, Warning }
import ./model_settlements { Settled }
import ./money { Money }
import ./spans { Span }
import ./worlds { Region, Slip, Town, cells, on }

// `first_line` is where the performer's slips begin in payslips.csv.
pub data Expected { model: Model, period: Span, first_line: Int }

pub fn Expected.new(world: worlds.World, position: Int, period: Span) -> Expected {
  first_line = 2 + world.cast[..position].sum(
    member => member.slips.size + member.allowances.size + member.taxes.size
  )
  Expected { model: Model(world, world.cast[position]), period, first_line }
}

// Each row leaves out the performer's name.
pub fn Expected.rows(self, table: Table) -> List<Text> {
  match table {
    :jurisdictions => Region.all.filter_map(
      region => @totals(region.towns()).map(figures => "{region.name},{figures}")
    )
    :cities =>
      Town.all.filter_map(town => @totals([town]).map(figures => "{cells(town)},{figures}"))
    :days => @days().map(at => @day_row(at))
    :allowances => @days().filter_map(at => @allowance_row(at))
    :pay => @pay_rows()
    :notices => @notice_rows()
    :settlement => @settled().csv_rows()
    :returns => @settled().return_rows()
  }
}

pub fn Expected.settled(self) -> Settled { Settled { model: @model, period: @period } }

pub fn Expected.has(self, at: Int) -> Bool { @period.first <= on(at) <= @period.last }

pub fn Expected.days(self) -> List<Int> { @model.record().filter(at => @has(at)) }

pub fn Expected.slips(self) -> List<Slip> { @model.member.slips.filter(slip => @has(slip.paid)) }

// Returns none for towns that have no day and no pay in the period.
pub fn Expected.totals(self, towns: [Town]) -> Text? {
  is_visited = @days().any(at => @model.counts(at, "any_part", towns))
  is_paid = @slips().any(slip => @model.parts(slip).any(part => towns.has(part.town)))
  if not is_visited and not is_paid { return none }

  counting = @model.world.countings[Int(towns[0].region)]
  "{@days().count(at => @model.counts(at, counting.name, towns))},{@figures(towns)}"
}

pub fn Expected.figures(self, towns: [Town]) -> Text {
  duty_days = @days().count(at => @model.counts(at, "duty", towns))
  salary = @earned(towns, slip => slip.fee_at is none)
  fees = @earned(towns, slip => slip.fee_at is not none)
  paid = @days().filter_map(at => @model.allowance(at)).filter(each => towns.has(each.town))
  allowances = Money.units(paid.sum(each => each.cents))
  "{duty_days},{salary},{fees},{salary + fees},{paid.size},{allowances}"
}

fn Expected.earned(self, towns: [Town], is_wanted: fn(Slip) -> Bool) -> Money {
  parts = @slips().filter(is_wanted).flat_map(slip => @model.parts(slip))
  Money.units(parts.filter(part => towns.has(part.town)).sum(part => part.cents))
}

fn Expected.day_row(self, at: Int) -> Text {
  "{on(at)},{@model.kind(at)},{cells(@model.bed(at - 1))},{cells(@model.bed(at))}"
}

fn Expected.allowance_row(self, at: Int) -> Text? {
  paid = try @model.allowance(at)
  scale = if paid.is_travel { "travel" } else { "daily" }
  "{on(at)},{cells(paid.town)},{scale},{Money.units(paid.cents)}"
}

fn Expected.pay_rows(self) -> List<Text> {
  var rows = List<Text>()
  for number, slip in @model.member.slips {
    if not @has(slip.paid) { continue }
    (kind, extra_days) = if slip.fee_at is none { ("salary", slip.extra_days) } else { ("fee", 0) }
    line = "{@first_line + number},{on(slip.paid)},{kind}"
    dates = "{on(slip.from)},{on(slip.from + extra_days)}"
    for part in @model.parts(slip) {
      rows.push("{line},{dates},{cells(part.town)},{part.duty_days},{Money.units(part.cents)}")
    }
  }

  rows
}

fn Expected.notice_rows(self) -> List<Text> {
  var rows = List<Text>()
  for number, cap in @model.world.caps {
    for warning in @model.warnings(cap) {
      Warning { from, to, first_over, peak, peak_from, peak_to } = warning
      limit = "L{number},{cap.max_days()},{cap.window()}"
      breach = first_over.map(at => "{on(at)}") else ""
      rows.push("{limit},{on(from)},{on(to)},{breach},{peak},{on(peak_from)},{on(peak_to)}")
    }
  }

  rows
}

// Returns the rows below an export's header, without the quotes that a negative amount brings.
pub fn rows_of(output: Str) -> List<Text> { output.lines()[1..].map(row => row.replace("\"", "")) }
