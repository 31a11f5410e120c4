// Sets the allowances that were paid and the tax that was withheld beside earnings, by place.
import ./allowances { Allowance }
import ./coverage
import ./money { Money }
import ./payslips { SlipLine }
import ./places { Area, Place }
import ./spans { Span }
import ./totals { Line }

pub data Amounts {
  earnings: Money = 0,
  allowances_paid: Money = 0,
  covered: Money = 0,
  withheld: Money = 0,
}

pub fn Amounts.excess(self) -> Money { @allowances_paid - @covered }

pub data Balance { area: Area, amounts: Amounts }

// Both lists are in alphabetical order.
pub data Settlement {
  // Each city, and each jurisdiction's tax that names no city, unless all of its amounts are zero.
  places: List<Balance>,
  jurisdictions: List<Balance>,  // the subtotals of `places`
  total: Amounts,
}

// `cities` has the period's earnings. `lines` and `earned` are all that the performer has.
pub fn settle(
  cities: [Line],
  lines: [SlipLine],
  earned: [Allowance],
  home: Place,
  period: Span,
) -> Settlement {
  earnings = cities.map(city => Balance {
    area: city.area,
    amounts: Amounts { earnings: city.figures.earnings() },
  })

  covered = coverage.covered(earned, lines, period)
    .map(day => Balance { area: day.place.area(), amounts: Amounts { covered: day.amount } })
  paid =
    lines.filter(line => period.has(line.paid)).flat_map(line => place_line(line, earned, home))

  places = merge(earnings + covered + paid).filter(place => place.amounts != Amounts {})
  jurisdictions =
    merge(places.map(place => Balance { ..place, area: Area { ..place.area, city: none } }))
  Settlement { places, jurisdictions, total: total(places) }
}

// A salary or a fee has no entries, as it's already in the cities' earnings.
fn place_line(line: SlipLine, earned: [Allowance], home: Place) -> List<Balance> {
  match line.item {
    :pay(_) => []
    :allowance(dates) => coverage.share(line.amount, dates, earned, home).map(portion => Balance {
      area: portion.place.area(),
      amounts: Amounts { allowances_paid: portion.amount },
    })
    :tax(_, area) => [Balance { area, amounts: Amounts { withheld: line.amount } }]
  }
}

// Adds up the entries that have the same area.
fn merge(entries: [Balance]) -> List<Balance> {
  by_area = entries.group_by(entry => entry.area)
  merged =
    by_area.entry_list().map(group => Balance { area: group.key, amounts: total(group.value) })
  merged.sorted_by(balance => balance.area.sort_key())
}

fn total(entries: [Balance]) -> Amounts {
  Amounts {
    earnings: entries.sum(entry => entry.amounts.earnings),
    allowances_paid: entries.sum(entry => entry.amounts.allowances_paid),
    covered: entries.sum(entry => entry.amounts.covered),
    withheld: entries.sum(entry => entry.amounts.withheld),
  }
}
