// The lines of the performers' pay slips.
import csv
import time { Date }
import ./cast { Cast, Performer }
import ./days
import ./itinerary { Itinerary }
import ./money { Amount, Money }
import ./names
import ./places { Location, Place }
import ./rules { Rules }
import ./sheets { Row, Source }
import ./spans { Span }

pub type PayKind = salary | fee | allowance | tax

// What a line is for.
pub type Item =
  | salary(dates: Span)
  | fee(date: Date, venue: Place)         // one extra performance
  | allowance(dates: Span)                // paid by the company
  | tax(dates: Span, location: Location)  // withheld by the company

pub data SlipLine { source: Source, paid: Date, item: Item, amount: Amount }

// Only these lines are earnings.
pub fn SlipLine.is_pay(self) -> Bool { @item is :salary(_) | :fee(_, _) }

pub fn Item.kind(self) -> PayKind {
  match self {
    :salary(_) => :salary
    :fee(_, _) => :fee
    :allowance(_) => :allowance
    :tax(_, _) => :tax
  }
}

pub fn Item.span(self) -> Span {
  match self {
    :salary(dates) | :allowance(dates) | :tax(dates, _) => dates
    :fee(date, _) => Span { first: date, last: date }
  }
}

spec fn cents_for(kind: PayKind, dates: Span, lines: [SlipLine]) -> Int {
  lines.sum(line => if line.item.kind() == kind and line.item.span() == dates {
    line.amount.units
  } else {
    0
  })
}

// The runs of dates whose lines of one kind add up to more than zero, after their corrections.
pub fn kept_dates(kind: PayKind, lines: [SlipLine]) -> List<Span> {
  claim every dates: Span { result.has(dates) == (cents_for(kind, dates, lines) > 0) }

  var kept = Map<Span, Money>()
  for at, line in lines {
    invariant every dates: Span {
      (kept.get(dates)?.units else 0) == cents_for(kind, dates, lines[..at])
    }

    if line.item.kind() == kind { kept.get_or_insert(line.item.span(), 0) += line.amount }
  }

  kept.retain((_, amount) => amount > 0)
  kept.keys()
}

data PayRow is csv.Csv {
  performer: Text,
  paid: Date,
  kind: PayKind,
  from: Date,
  to: Date?,
  amount: Amount,
  city: Text,
  jurisdiction: Text,
}

pub const file = "payslips.csv"

// Returns each performer's lines, in the order of the cast.
pub fn read(
  text: Str,
  cast: Cast,
  itinerary: Itinerary,
  edit rules: Rules,
) -> List<List<SlipLine>> {
  var lines = cast.performers.map(_ => List<SlipLine>())
  for row in sheets.read<PayRow>(file, text) {
    Row { source, cells } = row
    position = cast.position(cells.performer, source)
    item = read_item(row, cast.performers[position], itinerary, edit rules)
    lines[position].push(SlipLine { source, paid: cells.paid, item, amount: cells.amount })
  }

  lines
}

fn read_item(
  row: Row<PayRow>,
  performer: Performer,
  itinerary: Itinerary,
  edit rules: Rules,
) -> Item {
  Row { source, cells } = row
  span = spans.from_cells(cells.from, cells.to, source)
  match cells.kind {
    :salary => {
      check_apportioned("a salary", row, edit rules)
      :salary(span)
    }
    :fee => {
      named = rules.optional_place(cells.city, cells.jurisdiction, source)
      if span.first != span.last { fail source.mistake("a fee is for a single date") }
      :fee(span.first, named else venue(performer, itinerary, span.first, source))
    }
    :allowance => {
      check_apportioned("an allowance", row, edit rules)
      :allowance(span)
    }
    :tax => :tax(span, taxed_location(row, edit rules))
  }
}

// A line that's shared among places needs all of its dates, and can't name a place.
fn check_apportioned(kind: Str, row: Row<PayRow>, edit rules: Rules) {
  Row { source, cells } = row
  named = rules.optional_place(cells.city, cells.jurisdiction, source)
  if cells.to is none {
    fail source.mistake("{kind} needs the last date of its period")
  }

  if named is not none {
    fail source.mistake("{kind} is apportioned, so leave its place blank")
  }
}

fn taxed_location(row: Row<PayRow>, edit rules: Rules) -> Location {
  Row { source, cells } = row
  if names.is_blank(cells.jurisdiction) { fail source.mistake("a tax needs a jurisdiction") }
  if names.is_blank(cells.city) {
    :no_city(rules.jurisdiction_name(cells.jurisdiction, source))
  } else {
    :city(rules.place(cells.city, cells.jurisdiction, source))
  }
}

// Finds where a fee that names no place was earned, unless that would be a guess.
fn venue(performer: Performer, itinerary: Itinerary, date: Date, source: Source) -> Place {
  (kind, place) = days.whereabouts(performer, itinerary, date)
  match kind {
    :show | :rehearsal | :rest => place
    :travel | :sick | :leave | :layoff | :off_tour => {
      fail source.mistake("say where this fee was earned, as {date} is classed as {kind.name}")
    }
  }
}
