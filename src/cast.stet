// The performers, and the days on which each was absent from the company.
import csv
import time { Date }
import ./names
import ./places { Place }
import ./rules { Rules }
import ./sheets { Row, Source }
import ./spans { Span }

pub type Reason = sick | leave

// `place` is where each of the absence's days ends. With none, the performer stays with the
// company.
pub data Absence { source: Source, span: Span, reason: Reason, place: Place? }

pub data Performer {
  name: Text,
  home: Place,
  joined: Date?,
  left: Date?,
  engagement: Span,  // the part of the itinerary for which they are in the company
  absences: List<Absence> = [],
}

pub fn Performer.absence_on(self, date: Date) -> read Absence? {
  @absences.first_where(absence => absence.span.has(date))
}

// Whether the jurisdiction has the performer's home, or one of their absences.
pub spec fn Performer.stays_in(self, jurisdiction: Text) -> Bool {
  @home.jurisdiction == jurisdiction or any absence in @absences {
    absence.place is some(place) and place.jurisdiction == jurisdiction
  }
}

pub fn Performer.own_jurisdictions(self) -> List<Text> {
  claim every name: Text { result.has(name) == @stays_in(name) }

  @absences.filter_map(absence => absence.place?.jurisdiction) + [@home.jurisdiction]
}

// `positions` finds a performer by the `names.key` of their name.
pub type Cast { pub readonly performers: List<Performer> = [], positions: Map<Text, Size> = Map() }

pub fn Cast.find(self, name: Str) -> Size? { @positions.get(names.key(name)) }

pub fn Cast.position(self, name: Str, source: Source) -> Size {
  @find(name) else fail source.mistake("\"{name}\" isn't in {file}")
}

data PerformerRow is csv.Csv {
  performer: Text,
  home_city: Text,
  home_jurisdiction: Text,
  joined: Date?,
  left: Date?,
}

data AbsenceRow is csv.Csv {
  performer: Text,
  from: Date,
  to: Date?,
  reason: Reason,
  city: Text,
  jurisdiction: Text,
}

pub const file = "cast.csv"
pub const absences_file = "absences.csv"

pub fn read(text: Str, tour: Span, edit rules: Rules) -> Cast {
  var cast = Cast {}
  for row in sheets.read<PerformerRow>(file, text) { cast.add_performer(row, tour, edit rules) }
  if cast.performers.is_empty() { fail Source { file, line: 1 }.mistake("the cast is empty") }
  cast
}

fn Cast.add_performer(edit self, row: Row<PerformerRow>, tour: Span, edit rules: Rules) {
  Row { source, cells } = row
  name = cells.performer
  if names.is_blank(name) { fail source.mistake("the performer's name is blank") }
  if @find(name) is not none { fail source.mistake("{name} is listed twice") }

  first = max(cells.joined else tour.first, tour.first)
  last = min(cells.left else tour.last, tour.last)
  if last < first {
    fail source.mistake("no day of the itinerary is between joined and left")
  }

  home = rules.place(cells.home_city, cells.home_jurisdiction, source)
  @positions[names.key(name)] = @performers.size
  engagement = Span { first, last }
  @performers.push(Performer { name, home, joined: cells.joined, left: cells.left, engagement })
}

pub fn Cast.read_absences(edit self, text: Str, edit rules: Rules) {
  for row in sheets.read<AbsenceRow>(absences_file, text) {
    Row { source, cells } = row
    position = @position(cells.performer, source)
    span = spans.from_cells(cells.from, cells.to, source)
    place = rules.optional_place(cells.city, cells.jurisdiction, source)

    edit absences = @performers[position].absences
    if absences.first_where(absence => absence.span.overlaps(span)) is some(other) {
      fail source.mistake("this absence overlaps the one on line {other.source.line}")
    }

    absences.push(Absence { source, span, reason: cells.reason, place })
  }
}
