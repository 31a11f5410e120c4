// Divides pay among the places where it was earned.
import ./days { Day }
import ./money { Money }
import ./payslips { SlipLine }
import ./places { Place }
import ./portions
import ./spans { Span }

// The part of a payment that was earned in one place, and the duty days that it stands for.
pub data Share { payment: SlipLine, place: Place, duty_days: Int, amount: Money }
  where payment.is_pay()

spec fn is_worked(day: Day, dates: Span) -> Bool {
  dates.first <= day.date <= dates.last and day.kind is :show | :rehearsal | :travel
}

// Whether a share is less than a cent from its place's exact fraction of the duty days.
spec fn is_fair(share: Share, salary: Money, duty: [Day]) -> Bool {
  here = duty.count(day => day.night == share.place)
  share.duty_days == here
    and (share.amount.units * duty.size - salary.units * here).abs() < duty.size
}

// A fee is whole at its venue. A salary follows its duty days, or is whole at home if it has none.
pub spec fn is_rightful(share: Share, days: [Day], home: Place) -> Bool {
  match share.payment.item {
    :fee(_, venue) => share.place == venue and share.amount == share.payment.amount
    :salary(dates) => {
      duty = days.filter(day => is_worked(day, dates))
      if duty.size == 0 {
        share.place == home and share.amount == share.payment.amount
      } else {
        is_fair(share, share.payment.amount, duty)
      }
    }
    :allowance(_) | :tax(_, _) => false
  }
}

// Whether a share would leave someone owing tax on salary where they neither live nor worked for
// it.
pub spec fn is_stray(share: Share, days: [Day], home: Place) -> Bool {
  share.payment.item is :salary(dates)
    and share.place != home
    and not any day in days { is_worked(day, dates) and day.night == share.place }
}

spec fn has_share(shares: [Share], payment: SlipLine, place: Place) -> Bool {
  any share in shares { share.payment == payment and share.place == place }
}

// Whether no place where a payment was earned has been left out.
pub spec fn reaches_every_place(shares: [Share], payment: SlipLine, days: [Day]) -> Bool {
  match payment.item {
    :fee(_, venue) => has_share(shares, payment, venue)
    :salary(dates) => every day in days {
      if is_worked(day, dates) { has_share(shares, payment, day.night) }
    }
    :allowance(_) | :tax(_, _) => false
  }
}

// Whether a payment's shares add up to it, or to nothing if it isn't one of `payments`.
pub spec fn adds_up(shares: [Share], payment: SlipLine, payments: [SlipLine]) -> Bool {
  shares.sum(share => if share.payment == payment { share.amount.units } else { 0 })
    == payments.sum(other => if other == payment { other.amount.units } else { 0 })
}

pub fn apportion_all(payments: [SlipLine], days: [Day], home: Place) -> List<Share> {
  proved require every payment in payments { payment.is_pay() }
  claim result.sum(share => share.amount.units) == payments.sum(payment => payment.amount.units)
  claim every payment: SlipLine { adds_up(result, payment, payments) }
  claim every payment in payments { reaches_every_place(result, payment, days) }
  claim every share in result { payments.has(share.payment) }
  claim every share in result {
    is_rightful(share, days, home) and not is_stray(share, days, home)
  }

  var shares = List<Share>()
  for at, payment in payments {
    invariant every other: SlipLine { adds_up(shares, other, payments[..at]) }

    shares.append(apportion(payment, days, home))
  }

  shares
}

fn apportion(payment: SlipLine, days: [Day], home: Place) -> List<Share> {
  proved require payment.is_pay()
  claim result.sum(share => share.amount.units) == payment.amount.units
  claim reaches_every_place(result, payment, days)
  claim every share in result { share.payment == payment }
  claim every share in result {
    is_rightful(share, days, home) and not is_stray(share, days, home)
  }

  claim if payment.item is :fee(_, _) { result.size == 1 }

  match payment.item {
    :fee(_, venue) => [whole(payment, venue)]
    :salary(dates) => {
      duty = duty_days(days, dates)
      if duty.is_empty() { [whole(payment, home)] } else { split(payment, duty) }
    }
    :allowance(_) | :tax(_, _) => panic("only pay is apportioned")
  }
}

fn duty_days(days: [Day], dates: Span) -> List<Day> {
  claim result == days.filter(day => is_worked(day, dates))

  days.filter(day => day.kind.is_duty and dates.has(day.date))
}

fn whole(payment: SlipLine, place: Place) -> Share {
  Share { payment, place, duty_days: 0, amount: payment.amount }
}

fn split(payment: SlipLine, duty: [Day]) -> List<Share> {
  require not duty.is_empty()
  claim result.sum(share => share.amount.units) == payment.amount.units
  claim every day in duty { has_share(result, payment, day.night) }
  claim every share in result {
    share.payment == payment and is_fair(share, payment.amount, duty)
  }

  claim every share in result {
    any day in duty { day.night == share.place }
  }

  portions.split(payment.amount, duty, day => day.night, _ => 1).map(portion => Share {
    payment,
    place: portion.place,
    duty_days: portion.weight,
    amount: portion.amount,
  })
}
