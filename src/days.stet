// Classifies each of a performer's days, and says where it began and ended.
import time { Date }
import ./cast { Performer, Reason }
import ./itinerary { Activity, Itinerary }
import ./places { Place }
import ./rules { Counting }
import ./spans { Span }

// Duty days share the salary, and company time earns an allowance away from home.
pub table Kind | is_duty: Bool | is_company_time: Bool {
  show         | true          | true
  rehearsal    | true          | true
  travel       | true          | true
  rest         | false         | true
  sick         | false         | true
  leave        | false         | false
  layoff       | false         | false
  off_tour     | false         | false
}

// A duty day is worked where it ends, so it belongs to one place even if it's spent in two.
pub data Day { date: Date, kind: Kind, morning: Place, night: Place }

pub fn Day.has_journey(self) -> Bool { @morning != @night }

// Whether the day counts as presence in an area, such as a city or a group of jurisdictions.
pub fn Day.is_present(self, counting: Counting, is_inside: fn(Place) -> Bool) -> Bool {
  match counting {
    :any_part => is_inside(@morning) or is_inside(@night)
    :midnight => is_inside(@night)
    :whole_day => is_inside(@morning) and is_inside(@night)
  }
}

// `activity` is none outside the performer's engagement.
table kind_of(activity: Activity?, absence: Reason?) -> Kind {
  none             | _            => :off_tour
  some(:layoff)    | _            => :layoff
  _                | some(:sick)  => :sick
  _                | some(:leave) => :leave
  some(:show)      | none         => :show
  some(:rehearsal) | none         => :rehearsal
  some(:travel)    | none         => :travel
  some(:rest)      | none         => :rest
}

pub spec fn are_consecutive(days: [Day]) -> Bool {
  every i, day in days { day.date.day_number() == days[0].date.day_number() + i }
}

// Returns the performer's whole record, which begins at home and ends with their return.
pub fn classify(performer: Performer, itinerary: Itinerary) -> List<Day> {
  // No date is repeated or skipped, and none of the engagement is left out.
  claim are_consecutive(result)
  claim result.size > 0 and result[0].date <= performer.engagement.first
  claim result[result.size - 1].date >= performer.engagement.last

  // Each day begins where the one before it ended.
  claim every i in 1..result.size { result[i].morning == result[i - 1].night }

  dates = recorded_span(performer, itinerary).dates()
  var days = List<Day>()
  for at, date in dates {
    invariant days.size == at and every i, day in days { day.date == dates[i] }

    morning = days.last()?.night else performer.home
    (kind, night) = whereabouts(performer, itinerary, date)
    days.push(Day { date, kind, morning, night })
  }

  days
}

// Trips before or after the engagement are included, because they count toward day limits.
fn recorded_span(performer: Performer, itinerary: Itinerary) -> Span {
  claim result.first <= performer.engagement.first and result.last >= performer.engagement.last

  var first = performer.engagement.first, last = performer.engagement.last
  for absence in performer.absences {
    first = min(first, absence.span.first)
    last = max(last, absence.span.last)
  }

  // Someone whose last night is away from home is still there on the next morning.
  (_, last_night) = whereabouts(performer, itinerary, last)
  if last_night != performer.home and last.plus_days(1) is some(next) { last = next }
  Span { first, last }
}

// Returns the kind of day that the performer had, and where it ended.
pub fn whereabouts(performer: Performer, itinerary: Itinerary, date: Date) -> (Kind, Place) {
  entry = if performer.engagement.has(date) { itinerary.entry_on(date) } else { none }
  absence = performer.absence_on(date)
  night = absence?.place else entry?.place else performer.home
  (kind_of(entry?.activity, absence?.reason), night)
}
