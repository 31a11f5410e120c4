// All that is worked out for one performer.
import ./allowances { Allowance }
import ./cast { Performer }
import ./days { Day }
import ./earnings { Share }
import ./payslips { Payment }
import ./spans { Span }
import ./tour { Tour }

pub data Statement {
  performer: Performer,
  period: Span,
  days: List<Day>,
  allowances: List<Allowance>,
  payments: List<Payment>,
  shares: List<Share>,
}

// `position` is the performer's place in the cast.
pub fn prepare(tour: Tour, position: Size, period: Span) -> Statement {
  claim result.allowances.all_distinct(allowance => allowance.date)

  performer = tour.cast.performers[position]
  record = days.classify(performer, tour.itinerary)
  earned = allowances.earned(record, performer.home, tour.rules)
  payments = tour.payments[position].filter(payment => period.has(payment.paid))
  shares = earnings.apportion_all(payments, record, performer.home)
  Statement {
    performer,
    period,
    days: record.filter(day => period.has(day.date)),
    allowances: earned.filter(allowance => period.has(allowance.date)),
    payments,
    shares,
  }
}
