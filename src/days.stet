// Classifies each of a performer's days, and says where it began and ended.
import time { Date }
import ./cast { Absence, Performer, Reason }
import ./itinerary { Activity, Entry, Itinerary }
import ./places { Place }
import ./rules { Counting }
import ./spans { Span, all_time }

// Duty days share the salary, and company time earns an allowance away from home.
pub table Kind | is_duty: Bool | is_company_time: Bool {
  show         | true          | true
  rehearsal    | true          | true
  travel       | true          | true
  rest         | false         | true
  sick         | false         | true
  leave        | false         | false
  layoff       | false         | false
  off_tour     | false         | false
}

// A duty day is worked where it ends, so it belongs to one place even if it's spent in two.
pub data Day { date: Date, kind: Kind, morning: Place, night: Place }

pub fn Day.has_journey(self) -> Bool { @morning != @night }

// Whether the day counts as presence in an area, such as a city or a group of jurisdictions.
pub fn Day.is_present(self, counting: Counting, is_inside: fn(Place) -> Bool) -> Bool {
  match counting {
    :any_part => is_inside(@morning) or is_inside(@night)
    :midnight => is_inside(@night)
    :whole_day => is_inside(@morning) and is_inside(@night)
  }
}

// `activity` is none outside the performer's engagement.
table kind_of(activity: Activity?, absence: Reason?) -> Kind {
  none             | _            => :off_tour
  some(:layoff)    | _            => :layoff
  _                | some(:sick)  => :sick
  _                | some(:leave) => :leave
  some(:show)      | none         => :show
  some(:rehearsal) | none         => :rehearsal
  some(:travel)    | none         => :travel
  some(:rest)      | none         => :rest
}

pub spec fn are_consecutive(days: [Day]) -> Bool {
  every i, day in days { day.date.day_number() == days[0].date.day_number() + i }
}

spec fn entry_for(date: Date, performer: Performer, itinerary: Itinerary) -> Entry? {
  is_engaged = performer.engagement.first <= date <= performer.engagement.last
  if is_engaged { itinerary.listed_on(date) } else { none }
}

spec fn absence_for(date: Date, performer: Performer) -> Absence? {
  performer.absences.first_where(absence => absence.span.first <= date <= absence.span.last)
}

spec fn night_on(date: Date, performer: Performer, itinerary: Itinerary) -> Place {
  absence_for(date, performer)?.place
    else entry_for(date, performer, itinerary)?.place
    else performer.home
}

spec fn is_right_kind(kind: Kind, date: Date, performer: Performer, itinerary: Itinerary) -> Bool {
  entry = entry_for(date, performer, itinerary)
  absence = absence_for(date, performer)
  is_expected = entry is some(listed) and listed.activity != :layoff
  match kind {
    :show => absence is none and entry?.activity == :show
    :rehearsal => absence is none and entry?.activity == :rehearsal
    :travel => absence is none and entry?.activity == :travel
    :rest => absence is none and entry?.activity == :rest
    :sick => is_expected and absence?.reason == :sick
    :leave => is_expected and absence?.reason == :leave
    :layoff => entry?.activity == :layoff
    :off_tour => entry is none
  }
}

// Returns the performer's whole record, which begins at home and ends with their return.
pub fn classify(performer: Performer, itinerary: Itinerary) -> List<Day> {
  // No date is repeated or skipped, and none of the engagement is left out.
  claim are_consecutive(result)
  claim result.size > 0 and result[0].date <= performer.engagement.first
  claim result[result.size - 1].date >= performer.engagement.last

  // No day abroad is hidden from a limit: neither a private trip nor the morning of the last
  // journey.
  claim every absence in performer.absences {
    result[0].date <= absence.span.first and absence.span.last <= result[result.size - 1].date
  }

  claim result[result.size - 1].night == performer.home
    or result[result.size - 1].date == all_time.last

  // Each day begins where the one before it ended.
  claim result[0].morning == performer.home
  claim every i in 1..result.size { result[i].morning == result[i - 1].night }

  // Each day's kind and its end are what the itinerary and the absences say.
  claim every day in result {
    is_right_kind(day.kind, day.date, performer, itinerary)
      and day.night == night_on(day.date, performer, itinerary)
  }

  dates = recorded_span(performer, itinerary).dates()
  var days = List<Day>()
  for at, date in dates {
    invariant days.size == at and every i, day in days { day.date == dates[i] }
    invariant at == 0 or days[0].morning == performer.home

    morning = days.last()?.night else performer.home
    (kind, night) = whereabouts(performer, itinerary, date)
    days.push(Day { date, kind, morning, night })
  }

  days
}

// Trips before or after the engagement are included, because they count toward day limits.
fn recorded_span(performer: Performer, itinerary: Itinerary) -> Span {
  claim result.first <= performer.engagement.first and result.last >= performer.engagement.last
  claim every absence in performer.absences {
    result.first <= absence.span.first and absence.span.last <= result.last
  }

  claim night_on(result.last, performer, itinerary) == performer.home
    or result.last == all_time.last

  var first = performer.engagement.first, last = performer.engagement.last
  for absence in performer.absences {
    first = min(first, absence.span.first)
    last = max(last, absence.span.last)
  }

  // Someone whose last night is away from home is still there on the next morning.
  (_, last_night) = whereabouts(performer, itinerary, last)
  if last_night != performer.home and last.plus_days(1) is some(next) { last = next }
  Span { first, last }
}

// Returns the kind of day that the performer had, and where it ended.
pub fn whereabouts(performer: Performer, itinerary: Itinerary, date: Date) -> (Kind, Place) {
  claim is_right_kind(result.0, date, performer, itinerary)
  claim result.1 == night_on(date, performer, itinerary)

  entry = if performer.engagement.has(date) { itinerary.entry_on(date) } else { none }
  absence = performer.absence_on(date)
  night = absence?.place else entry?.place else performer.home
  (kind_of(entry?.activity, absence?.reason), night)
}
