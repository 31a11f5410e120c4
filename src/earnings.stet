// Divides pay among the places where it was earned.
import ./days { Day }
import ./money { Money }
import ./payslips { Payment }
import ./places { Place }
import ./spans { Span }

// The part of a payment that was earned in one place, and the duty days that it stands for.
pub data Share { payment: Payment, place: Place, duty_days: Int, amount: Money }

spec fn is_worked(day: Day, period: Span) -> Bool {
  period.first <= day.date <= period.last and day.kind is :show | :rehearsal | :travel
}

// Whether a share is less than a cent from its place's exact fraction of the duty days.
spec fn is_fair(share: Share, salary: Money, duty: [Day]) -> Bool {
  here = duty.count(day => day.night == share.place)
  (share.amount.units * duty.size - salary.units * here).abs() < duty.size
}

pub fn apportion_all(payments: [Payment], days: [Day], home: Place) -> List<Share> {
  claim result.sum(share => share.amount.units) == payments.sum(payment => payment.amount.units)

  var shares = List<Share>()
  for payment in payments { shares.append(apportion(payment, days, home)) }
  shares
}

fn apportion(payment: Payment, days: [Day], home: Place) -> List<Share> {
  claim result.sum(share => share.amount.units) == payment.amount.units

  claim if payment.work is :fee(_, venue) {
    result.size == 1 and result[0].place == venue and result[0].amount == payment.amount
  }

  claim if payment.work is :salary(period) {
    duty = days.filter(day => is_worked(day, period))
    every share in result {
      if duty.size == 0 { share.place == home } else { is_fair(share, payment.amount, duty) }
    }
  }

  // Away from home, nobody is left owing tax on salary in a place where they didn't work for it.
  claim if payment.work is :salary(period) {
    every share in result {
      share.place == home or any day in days { is_worked(day, period) and day.night == share.place }
    }
  }

  match payment.work {
    :fee(_, venue) => [whole(payment, venue)]
    :salary(period) => {
      duty = duty_days(days, period)
      if duty.is_empty() { [whole(payment, home)] } else { split(payment, duty) }
    }
  }
}

fn duty_days(days: [Day], period: Span) -> List<Day> {
  claim result == days.filter(day => is_worked(day, period))

  days.filter(day => day.kind.is_duty and period.has(day.date))
}

fn whole(payment: Payment, place: Place) -> Share {
  Share { payment, place, duty_days: 0, amount: payment.amount }
}

fn split(payment: Payment, duty: [Day]) -> List<Share> {
  require not duty.is_empty()
  claim result.sum(share => share.amount.units) == payment.amount.units
  claim every share in result { is_fair(share, payment.amount, duty) }
  claim every share in result {
    any day in duty { day.night == share.place }
  }

  by_place = duty.group_by(day => day.night)
  stays = by_place.entry_list()
  weights = stays.map(stay => Int(stay.value.size))
  proof sum_by_groups(duty, day => day.night, by_place, _ => 1)
  prove weights.sum() == duty.size
  prove every i, stay in stays { weights[i] == duty.count(day => day.night == stay.key) }

  salary: Money = payment.amount
  amounts = salary.split_by_weights(weights) else panic("each place has a duty day")
  List.filled_by(stays.size, i => Share {
    payment,
    place: stays[i].key,
    duty_days: weights[i],
    amount: amounts[i],
  })
}
