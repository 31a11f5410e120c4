// The daily allowance for being away from home on the company's account.
import time { Date }
import ./days { Day, Kind }
import ./money { Rate }
import ./places { Place }
import ./rules { Rules }

pub type Scale = daily | travel

pub data Allowance { date: Date, place: Place, scale: Scale, amount: Rate }

spec fn is_own_time(day: Day) -> Bool { day.kind is :leave | :layoff | :off_tour }

// An allowance is owed for company time that ends away from home, and for the journey back from it.
pub spec fn is_owed(days: [Day], at: Int, home: Place) -> Bool {
  is_return = days[at].morning != home and at > 0 and not is_own_time(days[at - 1])
  not is_own_time(days[at]) and (days[at].night != home or is_return)
}

spec fn pays_for(paid: Allowance, day: Day, home: Place, rules: Rules) -> Bool {
  rates = rules.rates(paid.place, paid.date)
  paid.date == day.date
    and paid.place == (if day.night == home { day.morning } else { day.night })
    and (paid.scale == :daily) == (day.morning == day.night)
    and paid.amount == if paid.scale == :daily { rates.daily } else { rates.travel }
}

pub spec fn is_earned(paid: Allowance, days: [Day], home: Place, rules: Rules) -> Bool {
  any at in 0..days.size {
    is_owed(days, at, home) and pays_for(paid, days[at], home, rules)
  }
}

// `days` is a whole record, since the journey home depends on the day before it.
pub fn earned(days: [Day], home: Place, rules: Rules) -> List<Allowance> {
  proved require days.all_distinct(day => day.date)

  // No date is paid twice.
  claim result.all_distinct(allowance => allowance.date)

  // Each day that's owed an allowance gets the right one, and no other day gets any.
  claim every at, day in days {
    if is_owed(days, at, home) {
      any paid in result { paid.date == day.date }
    }
  }

  claim every paid in result { is_earned(paid, days, home, rules) }

  var allowances = List<Allowance>()
  for at, day in days {
    invariant every allowance in allowances {
      every i in at..days.size { allowance.date != days[i].date }
    }

    previous = if at == 0 { Kind.off_tour } else { days[at - 1].kind }
    if for_day(day, previous, home, rules) is some(allowance) { allowances.push(allowance) }
  }

  allowances
}

fn for_day(day: Day, previous: Kind, home: Place, rules: Rules) -> Allowance? {
  // Nothing is paid for the performer's home, their own time or a place where they weren't.
  claim if result is some(allowance) {
    allowance.date == day.date
      and allowance.place != home
      and (allowance.place == day.morning or allowance.place == day.night)
  }

  claim if result is some(allowance) { pays_for(allowance, day, home, rules) }
  claim if day.kind is :leave | :layoff | :off_tour { result is none }

  // A working day that ends away from home is always paid.
  claim if day.kind.is_duty and day.night != home { result is not none }

  place = try paying_place(day, previous, home)
  rates = rules.rates(place, day.date)
  if day.has_journey() {
    Allowance { date: day.date, place, scale: :travel, amount: rates.travel }
  } else {
    Allowance { date: day.date, place, scale: :daily, amount: rates.daily }
  }
}

fn paying_place(day: Day, previous: Kind, home: Place) -> Place? {
  if not day.kind.is_company_time { return none }
  if day.night != home { return day.night }

  // The journey home is paid at the rate of the place that's left, unless that was a private trip.
  if day.has_journey() and previous.is_company_time { day.morning } else { none }
}
