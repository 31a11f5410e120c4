// The daily allowance for being away from home on the company's account.
import time { Date }
import ./days { Day, Kind }
import ./money { Rate }
import ./places { Place }
import ./rules { Rules }

pub type Scale = daily | travel

pub data Allowance { date: Date, place: Place, scale: Scale, amount: Rate }

// `days` is a whole record, since the journey home depends on the day before it.
pub fn earned(days: [Day], home: Place, rules: Rules) -> List<Allowance> {
  proved require days.all_distinct(day => day.date)

  // No date is paid twice.
  claim result.all_distinct(allowance => allowance.date)

  var allowances = List<Allowance>()
  for at, day in days {
    invariant every allowance in allowances {
      every i in at..days.size { allowance.date != days[i].date }
    }

    previous = if at == 0 { Kind.off_tour } else { days[at - 1].kind }
    if for_day(day, previous, home, rules) is some(allowance) { allowances.push(allowance) }
  }

  allowances
}

fn for_day(day: Day, previous: Kind, home: Place, rules: Rules) -> Allowance? {
  // Nothing is paid for the performer's home, their own time or a place where they weren't.
  claim if result is some(allowance) {
    allowance.date == day.date
      and allowance.place != home
      and (allowance.place == day.morning or allowance.place == day.night)
  }

  claim if day.kind is :leave | :layoff | :off_tour { result is none }

  // A working day that ends away from home is always paid.
  claim if day.kind.is_duty and day.night != home { result is not none }

  place = try paying_place(day, previous, home)
  rates = rules.rates(place, day.date)
  if day.has_journey() {
    Allowance { date: day.date, place, scale: :travel, amount: rates.travel }
  } else {
    Allowance { date: day.date, place, scale: :daily, amount: rates.daily }
  }
}

fn paying_place(day: Day, previous: Kind, home: Place) -> Place? {
  if not day.kind.is_company_time { return none }
  if day.night != home { return day.night }

  // The journey home is paid at the rate of the place that's left, unless that was a private trip.
  if day.has_journey() and previous.is_company_time { day.morning } else { none }
}
