// All that is worked out for one performer.
import ./allowances { Allowance }
import ./cast { Performer }
import ./days { Day }
import ./spans { Span }
import ./tour { Tour }

pub data Statement {
  performer: Performer,
  period: Span,
  days: List<Day>,
  allowances: List<Allowance>,
}

pub fn prepare(tour: Tour, performer: Performer, period: Span) -> Statement {
  claim result.allowances.all_distinct(allowance => allowance.date)

  record = days.classify(performer, tour.itinerary)
  earned = allowances.earned(record, performer.home, tour.rules)
  Statement {
    performer,
    period,
    days: record.filter(day => period.has(day.date)),
    allowances: earned.filter(allowance => period.has(allowance.date)),
  }
}
