// All that is worked out for one performer.
import ./cast { Performer }
import ./days { Day }
import ./spans { Span }
import ./tour { Tour }

pub data Statement { performer: Performer, period: Span, days: List<Day> }

pub fn prepare(tour: Tour, performer: Performer, period: Span) -> Statement {
  record = days.classify(performer, tour.itinerary)
  Statement { performer, period, days: record.filter(day => period.has(day.date)) }
}
