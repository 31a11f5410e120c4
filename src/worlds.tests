// Tours for tests to generate, and the CSV files that describe them. A date here is a number of
// days from the start of the tour, which is three days before the new year.
import time { Date }
import ./cast { Reason }
import ./fixtures { Files, date }
import ./itinerary { Activity }
import ./limits { Audience, Measure }
import ./money { Money }
import ./rules { Counting }
import ./spans { Span, all_time }

pub type Region = east | north | south

// These are in the order that a statement lists them. Two share a name, as Portland does with
// Portland.
pub table Town | region: Region | city: Str {
  east_bay     | :east          | "Bay"
  east_port    | :east          | "Port"
  north_port   | :north         | "Port"
  south_hill   | :south         | "Hill"
}

pub fn Region.towns(self) -> List<Town> { Town.all.filter(town => town.region == self) }

pub type Few = Int where 1 <= it <= 4
pub type Offset = Int where 0 <= it <= 12
pub type SignedOffset = Int where -4 <= it <= 12  // this may be before the tour

// A row of the itinerary.
pub data Leg { activity: Activity, days: Few, town: Town, travels_home: Bool }

// An absence, which begins `gap` days after the one before it.
pub data Away { gap: Offset, days: Few, reason: Reason, town: Town? }

pub data Slip { from: SignedOffset, extra_days: Offset, paid: Offset, cents: i32, fee_at: Town? }

pub data AllowanceSlip { from: SignedOffset, extra_days: Offset, paid: Offset, cents: i32 }

// This is withheld in `town`'s region, and in the town itself if it `names_city`.
pub data TaxSlip { from: SignedOffset, paid: Offset, cents: i32, town: Town, names_city: Bool }

pub data Member {
  home: Town,
  joins: SignedOffset?,
  extra_days: Offset?,
  absences: List<Away>,
  slips: List<Slip>,
  allowances: List<AllowanceSlip>,
  taxes: List<TaxSlip>,
} where absences.size <= 40

pub data Cap {
  region: Region,
  more_regions: List<Region>,
  counting: Measure,
  warn_at: Few,
  margin: Few,
  slack: Few,
  applies_to: Audience,
}

// Rates for the city that has `namesake`'s name in `region`, where there may be no such town. They
// begin years after the tour, so they change no figure.
pub data LaterRates { region: Region, namesake: Town }

pub data World {
  countings: [Counting; 3],  // one for each Region
  legs: List<Leg>,
  cast: List<Member>,
  caps: List<Cap>,
  later_rates: List<LaterRates>,
} where 1 <= legs.size <= 40, 1 <= cast.size <= 4

pub type Period = whole_tour | this_year | next_year | dates(from: Offset, extra_days: Offset)

pub fn Period.span(self) -> Span {
  match self {
    :whole_tour => all_time
    :this_year => Span { first: date("2026-01-01"), last: date("2026-12-31") }
    :next_year => Span { first: date("2027-01-01"), last: date("2027-12-31") }
    :dates(from, extra_days) => Span { first: on(from), last: on(from + extra_days) }
  }
}

pub fn on(offset: Int) -> Date {
  Date { year: 2026, month: 12, day: 29 }.plus_days(offset) else panic("offsets are small")
}

pub fn offsets(first: Int, last: Int) -> List<Int> {
  List.filled_by(last + 1 - first, i => first + i)
}

// These are a salary's dates. A fee has only `from`.
pub fn Slip.dates(self) -> List<Int> { offsets(@from, @from + @extra_days) }

pub fn AllowanceSlip.dates(self) -> List<Int> { offsets(@from, @from + @extra_days) }

pub fn Cap.max_days(self) -> Int { @warn_at + @margin - 1 }
pub fn Cap.window(self) -> Int { @max_days() + @slack }
pub fn Cap.regions(self) -> List<Region> { [@region] + @more_regions }

// Returns none if everyone sleeps at home.
pub fn Leg.bed(self) -> Town? {
  if @activity == :layoff or @activity == :travel and @travels_home { none } else { @town }
}

// The leg that the company is on, for each day of the tour.
pub fn World.calendar(self) -> List<Leg> { @legs.flat_map(leg => List.filled(leg.days, leg)) }

// The first day of the engagement. Nobody joins after the last day, which the cast list would
// refuse.
pub fn World.joined(self, member: Member) -> Int {
  min(max(member.joins else 0, 0), @legs.sum(leg => Int(leg.days)) - 1)
}

// Pairs each absence with its first day, which may be before the tour or after it.
pub fn Member.dated_absences(self) -> List<(Int, Away)> {
  var dated = List<(Int, Away)>(), free_from = -4
  for away in @absences {
    dated.push((free_from + away.gap, away))
    free_from += away.gap + away.days
  }

  dated
}

pub fn cells(town: Town?) -> Text {
  town.map(known => "{known.city},{known.region.name}") else ","
}

// The line, region and city of each row of rules.csv that names a city.
pub fn World.city_rows(self) -> List<(Int, Region, Text)> {
  var rows: List<(Int, Region, Text)> = [(6, :east, "Port")]
  for number, later in @later_rates { rows.push((10 + number, later.region, later.namesake.city)) }
  rows
}

// The performers are named P0, P1 and so on, and the limits L0, L1 and so on.
pub fn World.files(self) -> Files {
  var files = Files { itinerary: "", cast: "" }
  files.more_rules = """
    east,,,{@countings[0].name},80,60
    east,Port,,,92,69
    east,,2027-01-02,,84,63
    north,,,{@countings[1].name},70,50
    south,,,{@countings[2].name},100,75
    """
  for number, later in @later_rates {
    files.more_rules += "\n{later.region.name},{later.namesake.city},{on(1000 + number)},,1,1"
  }

  // The latest leg is listed first, since rows may be in any order.
  var start = 0
  for leg in @legs {
    row = "{on(start)},{on(start + leg.days - 1)},{leg.activity.name},{cells(leg.bed())}\n"
    files.itinerary.insert(0, row)
    start += leg.days
  }

  for position, member in @cast {
    add_member(edit files, "P{position}", member, @joined(member))
  }

  for number, cap in @caps {
    regions = cap.regions().map(region => region.name).join(";")
    days = "{cap.max_days()},{cap.window()},{cap.warn_at}"
    files.limits += "L{number},{regions},{cap.counting.name},{days},{cap.applies_to.name}\n"
  }

  files
}

fn add_member(edit files: Files, name: Str, member: Member, joined: Int) {
  first = member.joins.map(at => "{on(min(at, joined))}") else ""
  last = member.extra_days.map(days => "{on(joined + days)}") else ""
  files.cast += "{name},{cells(member.home)},{first},{last}\n"
  for (start, away) in member.dated_absences() {
    dates = "{on(start)},{on(start + away.days - 1)}"
    files.absences += "{name},{dates},{away.reason.name},{cells(away.town)}\n"
  }

  for slip in member.slips {
    work = if slip.fee_at is none {
      "salary,{on(slip.from)},{on(slip.from + slip.extra_days)}"
    } else {
      "fee,{on(slip.from)},"
    }

    amount = Money.units(slip.cents)
    files.payslips += "{name},{on(slip.paid)},{work},{amount},{cells(slip.fee_at)}\n"
  }

  for slip in member.allowances {
    dates = "{on(slip.from)},{on(slip.from + slip.extra_days)}"
    files.payslips += "{name},{on(slip.paid)},allowance,{dates},{Money.units(slip.cents)},,\n"
  }

  for tax in member.taxes {
    place = if tax.names_city { cells(tax.town) } else { ",{tax.town.region.name}" }
    files.payslips += "{name},{on(tax.paid)},tax,{on(tax.from)},,{Money.units(tax.cents)},{place}\n"
  }
}
