// The lines of the performers' pay slips.
import csv
import time { Date }
import ./cast { Cast, Performer }
import ./days
import ./itinerary { Itinerary }
import ./money { Amount }
import ./names
import ./places { Area, Place }
import ./rules { Rules }
import ./sheets { Row, Source }
import ./spans { Span }

pub type PayKind = salary | fee | allowance | tax

// What a payment was for: a period's work, or one extra performance.
pub type Work = salary(period: Span) | fee(date: Date, place: Place)

// Only `pay` is earnings. The others are an allowance that the company paid, and tax that it
// withheld.
pub type Item = pay(Work) | allowance(dates: Span) | tax(dates: Span, area: Area)

pub data SlipLine { source: Source, paid: Date, item: Item, amount: Amount }

// A line that is a salary or a fee.
pub data Payment { source: Source, paid: Date, work: Work, amount: Amount }

pub fn SlipLine.payment(self) -> Payment? {
  :pay(work) = @item else return none
  Payment { source: @source, paid: @paid, work, amount: @amount }
}

pub fn payments(lines: [SlipLine]) -> List<Payment> { lines.filter_map(line => line.payment()) }

pub fn Work.kind(self) -> PayKind {
  match self {
    :salary(_) => :salary
    :fee(_, _) => :fee
  }
}

pub fn Work.span(self) -> Span {
  match self {
    :salary(period) => period
    :fee(date, _) => Span { first: date, last: date }
  }
}

pub fn Item.span(self) -> Span {
  match self {
    :pay(work) => work.span()
    :allowance(dates) | :tax(dates, _) => dates
  }
}

data PayRow is csv.Csv {
  performer: Text,
  paid: Date,
  kind: PayKind,
  from: Date,
  to: Date?,
  amount: Amount,
  city: Text,
  jurisdiction: Text,
}

pub const file = "payslips.csv"

// Returns each performer's lines, in the order of the cast.
pub fn read(
  text: Str,
  cast: Cast,
  itinerary: Itinerary,
  edit rules: Rules,
) -> List<List<SlipLine>> {
  var lines = cast.performers.map(_ => List<SlipLine>())
  for row in sheets.read<PayRow>(file, text) {
    Row { source, cells } = row
    position = cast.position(cells.performer, source)
    item = read_item(row, cast.performers[position], itinerary, edit rules)
    lines[position].push(SlipLine { source, paid: cells.paid, item, amount: cells.amount })
  }

  lines
}

fn read_item(
  row: Row<PayRow>,
  performer: Performer,
  itinerary: Itinerary,
  edit rules: Rules,
) -> Item {
  Row { source, cells } = row
  span = spans.from_cells(cells.from, cells.to, source)
  match cells.kind {
    :salary => {
      check_apportioned("a salary", row, edit rules)
      :pay(:salary(span))
    }
    :fee => {
      named = rules.optional_place(cells.city, cells.jurisdiction, source)
      if span.first != span.last { fail source.mistake("a fee is for a single date") }
      :pay(:fee(span.first, named else venue(performer, itinerary, span.first, source)))
    }
    :allowance => {
      check_apportioned("an allowance", row, edit rules)
      :allowance(span)
    }
    :tax => :tax(span, taxed_area(row, edit rules))
  }
}

// A line that's shared among places needs all of its dates, and can't name a place.
fn check_apportioned(kind: Str, row: Row<PayRow>, edit rules: Rules) {
  Row { source, cells } = row
  named = rules.optional_place(cells.city, cells.jurisdiction, source)
  if cells.to is none {
    fail source.mistake("{kind} needs the last date of its period")
  }

  if named is not none {
    fail source.mistake("{kind} is apportioned, so leave its place blank")
  }
}

fn taxed_area(row: Row<PayRow>, edit rules: Rules) -> Area {
  Row { source, cells } = row
  if names.is_blank(cells.jurisdiction) { fail source.mistake("a tax needs a jurisdiction") }
  if names.is_blank(cells.city) {
    Area { jurisdiction: rules.jurisdiction_name(cells.jurisdiction, source), city: none }
  } else {
    rules.place(cells.city, cells.jurisdiction, source).area()
  }
}

// Finds where a fee that names no place was earned, unless that would be a guess.
fn venue(performer: Performer, itinerary: Itinerary, date: Date, source: Source) -> Place {
  (kind, place) = days.whereabouts(performer, itinerary, date)
  match kind {
    :show | :rehearsal | :rest => place
    :travel | :sick | :leave | :layoff | :off_tour => {
      fail source.mistake("say where this fee was earned, as {date} is classed as {kind.name}")
    }
  }
}
