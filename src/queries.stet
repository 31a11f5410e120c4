// Finds what an accountant should ask about: pay that's allowed, but may well be a slip of the pen.
import ./days { Day }
import ./money { Money }
import ./payslips { Payment }
import ./places { Place }
import ./sheets { Source }
import ./spans { Span }

pub type Query =
  | no_duty_days(Source)
  | fee_elsewhere(Source, venue: Place)
  | repeated(Source, first: Source)
  | unpaid_duty(count: Int, between: Span)

// `payments` and `record` are all that the performer has, since a slip that's paid after `period`
// may cover days inside it.
pub fn find(payments: [Payment], record: [Day], period: Span) -> List<Query> {
  var queries = List<Query>()
  for at, payment in payments {
    if not period.has(payment.paid) { continue }
    if check_work(payment, record) is some(query) { queries.push(query) }
    if payments[..at].first_where(earlier => is_repeat(payment, earlier)) is some(first) {
      queries.push(:repeated(payment.source, first.source))
    }
  }

  salaried = salaried_periods(payments)
  unpaid = record.filter(
    day => day.kind.is_duty
      and period.has(day.date)
      and not salaried.any(span => span.has(day.date))
  )
  if unpaid.first() is some(first) and unpaid.last() is some(last) {
    queries.push(:unpaid_duty(unpaid.size, Span { first: first.date, last: last.date }))
  }

  queries
}

fn check_work(payment: Payment, record: [Day]) -> Query? {
  match payment.work {
    :salary(period) => {
      has_duty = record.any(day => day.kind.is_duty and period.has(day.date))
      if has_duty { none } else { :no_duty_days(payment.source) }
    }
    :fee(date, venue) => {
      was_there =
        record.any(day => day.date == date and day.is_present(:any_part, place => place == venue))
      if was_there { none } else { :fee_elsewhere(payment.source, venue) }
    }
  }
}

fn is_repeat(a: Payment, b: Payment) -> Bool {
  a.paid == b.paid and a.work == b.work and a.amount == b.amount
}

// The periods that have some salary left after their corrections.
fn salaried_periods(payments: [Payment]) -> List<Span> {
  var kept = Map<Span, Money>()
  for payment in payments {
    if payment.work is :salary(period) { kept.get_or_insert(period, 0) += payment.amount }
  }

  kept.retain((_, amount) => amount > 0)
  kept.keys()
}
