// Divides pay among the places where it was earned.
import ./days { Day }
import ./money { Money }
import ./payslips { Payment }
import ./places { Place }
import ./spans { Span }

// The part of a payment that was earned in one place, and the duty days that it stands for.
pub data Share { payment: Payment, place: Place, duty_days: Int, amount: Money }

spec fn is_worked(day: Day, period: Span) -> Bool {
  period.first <= day.date <= period.last and day.kind is :show | :rehearsal | :travel
}

// Whether a share is less than a cent from its place's exact fraction of the duty days.
spec fn is_fair(share: Share, salary: Money, duty: [Day]) -> Bool {
  here = duty.count(day => day.night == share.place)
  share.duty_days == here
    and (share.amount.units * duty.size - salary.units * here).abs() < duty.size
}

// A fee is whole at its venue. A salary follows its duty days, or is whole at home if it has none.
pub spec fn is_rightful(share: Share, days: [Day], home: Place) -> Bool {
  match share.payment.work {
    :fee(_, venue) => share.place == venue and share.amount == share.payment.amount
    :salary(period) => {
      duty = days.filter(day => is_worked(day, period))
      if duty.size == 0 {
        share.place == home and share.amount == share.payment.amount
      } else {
        is_fair(share, share.payment.amount, duty)
      }
    }
  }
}

// Whether a share would leave someone owing tax on salary where they neither live nor worked for
// it.
pub spec fn is_stray(share: Share, days: [Day], home: Place) -> Bool {
  share.payment.work is :salary(period)
    and share.place != home
    and not any day in days { is_worked(day, period) and day.night == share.place }
}

spec fn has_share(shares: [Share], payment: Payment, place: Place) -> Bool {
  any share in shares { share.payment == payment and share.place == place }
}

// Whether no place where a payment was earned has been left out.
pub spec fn reaches_every_place(shares: [Share], payment: Payment, days: [Day]) -> Bool {
  match payment.work {
    :fee(_, venue) => has_share(shares, payment, venue)
    :salary(period) => every day in days {
      if is_worked(day, period) { has_share(shares, payment, day.night) }
    }
  }
}

// Whether a payment's shares add up to it, or to nothing if it isn't one of `payments`.
pub spec fn adds_up(shares: [Share], payment: Payment, payments: [Payment]) -> Bool {
  shares.sum(share => if share.payment == payment { share.amount.units } else { 0 })
    == payments.sum(other => if other == payment { other.amount.units } else { 0 })
}

pub fn apportion_all(payments: [Payment], days: [Day], home: Place) -> List<Share> {
  claim result.sum(share => share.amount.units) == payments.sum(payment => payment.amount.units)
  claim every payment: Payment { adds_up(result, payment, payments) }
  claim every payment in payments { reaches_every_place(result, payment, days) }
  claim every share in result { payments.has(share.payment) }
  claim every share in result {
    is_rightful(share, days, home) and not is_stray(share, days, home)
  }

  var shares = List<Share>()
  for at, payment in payments {
    invariant every other: Payment { adds_up(shares, other, payments[..at]) }

    shares.append(apportion(payment, days, home))
  }

  shares
}

fn apportion(payment: Payment, days: [Day], home: Place) -> List<Share> {
  claim result.sum(share => share.amount.units) == payment.amount.units
  claim reaches_every_place(result, payment, days)
  claim every share in result { share.payment == payment }
  claim every share in result {
    is_rightful(share, days, home) and not is_stray(share, days, home)
  }

  claim if payment.work is :fee(_, _) { result.size == 1 }

  match payment.work {
    :fee(_, venue) => [whole(payment, venue)]
    :salary(period) => {
      duty = duty_days(days, period)
      if duty.is_empty() { [whole(payment, home)] } else { split(payment, duty) }
    }
  }
}

fn duty_days(days: [Day], period: Span) -> List<Day> {
  claim result == days.filter(day => is_worked(day, period))

  days.filter(day => day.kind.is_duty and period.has(day.date))
}

fn whole(payment: Payment, place: Place) -> Share {
  Share { payment, place, duty_days: 0, amount: payment.amount }
}

fn split(payment: Payment, duty: [Day]) -> List<Share> {
  require not duty.is_empty()
  claim result.sum(share => share.amount.units) == payment.amount.units
  claim every day in duty { has_share(result, payment, day.night) }
  claim every share in result {
    share.payment == payment and is_fair(share, payment.amount, duty)
  }

  claim every share in result {
    any day in duty { day.night == share.place }
  }

  by_place = duty.group_by(day => day.night)
  stays = by_place.entry_list()
  weights = stays.map(stay => Int(stay.value.size))
  proof sum_by_groups(duty, day => day.night, by_place, _ => 1)
  prove weights.sum() == duty.size
  prove every i, stay in stays { weights[i] == duty.count(day => day.night == stay.key) }

  salary: Money = payment.amount
  amounts = salary.split_by_weights(weights) else panic("each place has a duty day")
  List.filled_by(stays.size, i => Share {
    payment,
    place: stays[i].key,
    duty_days: weights[i],
    amount: amounts[i],
  })
}
