// Compares statements with a slow model, on generated tours that go through the real CSV readers.
// The model follows README.md, and calls none of the program's calculations.
import time { Date }
import ./cast { Reason }
import ./fixtures { Files, date }
import ./itinerary { Activity }
import ./money { Money }
import ./spans { calendar_year }

// The rates are those of `fixtures.rules_csv`, in cents.
table Town | region: Str | daily: Int | travel: Int {
  albany   | "NY"        | 8000       | 6000
  buffalo  | "NY"        | 8000       | 6000
  boston   | "MA"        | 7000       | 5000
  london   | "UK"        | 10000      | 7500
}

data Step { activity: Activity, town: Town, absence: (Reason, Town?)? }

// A date, as a number of days from the start of the tour.
type Offset = Int where 0 <= it <= 12
data Slip { from: Offset, extra_days: Offset, paid: Offset, cents: i32, fee_at: Town? }

data World { home: Town, steps: List<Step>, slips: List<Slip> } where 1 <= steps.size <= 40

fn on(offset: Int) -> Date {
  date("2026-12-29").plus_days(offset) else panic("offsets are small")
}

fn cells(town: Town?) -> Text { town.map(known => "{known.name},{known.region}") else "," }

fn World.files(self, limits: Str = "") -> Files {
  var files = Files { itinerary: "", cast: "Ann,{cells(@home)},,", limits }
  for at, step in @steps {
    town = if step.activity == :layoff { none } else { some(step.town) }
    files.itinerary += "{on(at)},,{step.activity.name},{cells(town)}\n"
    if step.absence is some((reason, away)) {
      files.absences += "Ann,{on(at)},,{reason.name},{cells(away)}\n"
    }
  }

  for slip in @slips {
    work = if slip.fee_at is none {
      "salary,{on(slip.from)},{on(slip.from + slip.extra_days)}"
    } else {
      "fee,{on(slip.from)},"
    }

    files.payslips += "Ann,{on(slip.paid)},{work},{Money.units(slip.cents)},{cells(slip.fee_at)}\n"
  }

  files
}

fn World.bed(self, at: Int) -> Town {
  step = @steps.get(at) else return @home
  if step.absence is some((_, some(away))) { return away }
  if step.activity == :layoff { @home } else { step.town }
}

fn World.works(self, at: Int) -> Bool {
  @steps.get(at) is some(step) and step.absence is none and step.activity is not :rest | :layoff
}

fn World.allowance(self, at: Int, towns: [Town]) -> Int {
  (morning, night) = (@bed(at - 1), @bed(at))
  town = if night == @home and @is_kept(at - 1) { morning } else { night }
  if not @is_kept(at) or town == @home or not towns.has(town) { return 0 }
  if morning == night { town.daily } else { town.travel }
}

fn World.is_kept(self, at: Int) -> Bool {
  @steps.get(at) is some(step)
    and step.activity != :layoff
    and step.absence is not some((:leave, _))
}

// Returns the exact earnings in some towns, with each share rounded down and with each rounded up.
fn World.earnings(self, towns: [Town], year: Int) -> (Int, Int) {
  var low = 0, high = 0
  for slip in @slips.filter(each => on(each.paid).year == year) {
    var sources = List<Town>()
    for at in slip.from..=slip.from + slip.extra_days {
      if @works(at) { sources.push(@bed(at)) }
    }

    if sources.is_empty() { sources = [@home] }
    if slip.fee_at is some(venue) { sources = [venue] }
    for town in towns {
      scaled = Int(slip.cents) * sources.count(source => source == town)
      low += scaled.floor_div(sources.size)
      high += scaled.ceil_div(sources.size)
    }
  }

  (low, high)
}

test "totals by place match the model" (world: World, is_next_year: Bool) {
  year = if is_next_year { 2027 } else { 2026 }
  statement = world.files().statement(calendar_year(year))
  length = world.steps.size + Int(world.bed(world.steps.size - 1) != world.home)
  offsets = List.filled_by(length, at => at).filter(at => on(at).year == year)
  expect statement.ledger.days.size == offsets.size

  received = world.slips.filter(slip => on(slip.paid).year == year).sum(slip => Int(slip.cents))
  for lines in [statement.cities, statement.jurisdictions] {
    expect lines.sum(line => line.figures.earnings()).units == received
    expect lines.sum(line => line.figures.duty_days) == offsets.count(at => world.works(at))
    expect lines.sum(line => line.figures.allowances).units
      == offsets.sum(at => world.allowance(at, Town.all))
    for line in lines { world.expect_line(line, offsets, year) }
  }
}

fn World.expect_line(self, line: Line, offsets: [Int], year: Int) {
  Line { area, days_present, figures } = line
  towns = Town.all.filter(
    town => town.region == area.jurisdiction and (area.city else town.name) == town.name
  )
  counts_mornings = area.jurisdiction != "UK"
  expect days_present
    == offsets.count(at => towns.has(@bed(at)) or counts_mornings and towns.has(@bed(at - 1)))
  expect figures.duty_days == offsets.count(at => @works(at) and towns.has(@bed(at)))
  expect figures.allowances.units == offsets.sum(at => @allowance(at, towns))
  expect figures.allowance_days == offsets.count(at => @allowance(at, towns) > 0)

  fees = @slips.filter(
    slip => on(slip.paid).year == year and slip.fee_at is some(venue) and towns.has(venue)
  )
  expect figures.fees.units == fees.sum(slip => Int(slip.cents))
  (low, high) = @earnings(towns, year)
  expect low <= figures.earnings().units <= high
}

type Few = Int where 1 <= it <= 4

test "notices match a count of every window" (world: World, warn_at: Few, margin: Few, slack: Few) {
  max_days = warn_at + margin - 1
  window = max_days + slack
  files = world.files("Stay,MA;UK,any_part,{max_days},{window},{warn_at},everyone")
  notices = files.statement(calendar_year(2027)).notices

  length = world.steps.size + Int(world.bed(world.steps.size - 1) != world.home)
  present = List
    .filled_by(length, at => at)
    .filter(at => world.bed(at).region != "NY" or world.bed(at - 1).region != "NY")
  var peak = 0, breaches = List<Date>()
  for start in -window..length + window {
    used = present.count(at => start <= at < start + window)
    peak = max(peak, used)
    if used > max_days { breaches.push(on(start + window - 1)) }
  }

  expect notices.map(notice => notice.peak_days).max()
    == if peak >= warn_at { some(peak) } else { none }
  expect notices.filter_map(notice => notice.first_over).min() == breaches.min()
}
