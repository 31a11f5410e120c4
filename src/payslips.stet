// The lines of the performers' pay slips.
import csv
import time { Date }
import ./cast { Cast, Performer }
import ./days
import ./itinerary { Itinerary }
import ./money { Amount }
import ./places { Place }
import ./rules { Rules }
import ./sheets { Row, Source }
import ./spans { Span }

pub type PayKind = salary | fee

// What a payment was for: a period's work, or one extra performance.
pub type Work = salary(period: Span) | fee(date: Date, place: Place)

pub data Payment { source: Source, paid: Date, work: Work, amount: Amount }

pub fn Work.kind(self) -> PayKind {
  match self {
    :salary(_) => :salary
    :fee(_, _) => :fee
  }
}

pub fn Work.span(self) -> Span {
  match self {
    :salary(period) => period
    :fee(date, _) => Span { first: date, last: date }
  }
}

data PayRow is csv.Csv {
  performer: Text,
  paid: Date,
  kind: PayKind,
  from: Date,
  to: Date?,
  amount: Amount,
  city: Text,
  jurisdiction: Text,
}

pub const file = "payslips.csv"

// Returns each performer's payments, in the order of the cast.
pub fn read(text: Str, cast: Cast, itinerary: Itinerary, edit rules: Rules) -> List<List<Payment>> {
  var payments = cast.performers.map(_ => List<Payment>())
  for row in sheets.read<PayRow>(file, text) {
    Row { source, cells } = row
    position = cast.position(cells.performer, source)
    work = read_work(row, cast.performers[position], itinerary, edit rules)
    payments[position].push(Payment { source, paid: cells.paid, work, amount: cells.amount })
  }

  payments
}

fn read_work(
  row: Row<PayRow>,
  performer: Performer,
  itinerary: Itinerary,
  edit rules: Rules,
) -> Work {
  Row { source, cells } = row
  span = spans.from_cells(cells.from, cells.to, source)
  named = rules.optional_place(cells.city, cells.jurisdiction, source)
  match cells.kind {
    :salary => {
      if cells.to is none {
        fail source.mistake("a salary needs the last date of its period")
      }

      if named is not none {
        fail source.mistake("a salary is apportioned, so leave its place blank")
      }

      :salary(span)
    }
    :fee => {
      if span.first != span.last { fail source.mistake("a fee is for a single date") }
      :fee(span.first, named else venue(performer, itinerary, span.first, source))
    }
  }
}

// Finds where a fee that names no place was earned, unless that would be a guess.
fn venue(performer: Performer, itinerary: Itinerary, date: Date, source: Source) -> Place {
  (kind, place) = days.whereabouts(performer, itinerary, date)
  match kind {
    :show | :rehearsal | :rest => place
    :travel | :sick | :leave | :layoff | :off_tour => {
      fail source.mistake("say where this fee was earned, as {date} is classed as {kind.name}")
    }
  }
}
