// Sets the allowances that were paid and the tax that was withheld beside earnings, by place.
import ./allowances { Allowance }
import ./coverage { Covered }
import ./money { Money }
import ./payslips { SlipLine }
import ./places { Area, Place }
import ./spans { Span }
import ./totals { TotalsRow }

pub data Amounts {
  earnings: Money = 0,
  allowances_paid: Money = 0,
  covered: Money = 0,
  withheld: Money = 0,
}

pub fn Amounts.excess(self) -> Money { @allowances_paid - @covered }

pub data Balance { area: Area, amounts: Amounts }

// Both lists are in alphabetical order.
pub data Settlement {
  // Each city, and each jurisdiction's tax that names no city, unless all of its amounts are zero.
  places: List<Balance>,
  jurisdictions: List<Balance>,  // the subtotals of `places`
  total: Amounts,
}

pub spec type Column = earnings | allowances_paid | covered | withheld

spec fn cents(amounts: Amounts, column: Column) -> Int {
  match column {
    :earnings => amounts.earnings.units
    :allowances_paid => amounts.allowances_paid.units
    :covered => amounts.covered.units
    :withheld => amounts.withheld.units
  }
}

pub spec fn cents_of(balances: [Balance], column: Column) -> Int {
  balances.sum(balance => cents(balance.amounts, column))
}

spec fn cents_in(area: Area, balances: [Balance], column: Column) -> Int {
  balances.sum(balance => if balance.area == area { cents(balance.amounts, column) } else { 0 })
}

spec fn paid_in(period: Span, lines: [SlipLine]) -> [SlipLine] {
  lines.filter(line => period.first <= line.paid <= period.last)
}

// What a line adds to a column.
spec fn cents_on(line: SlipLine, column: Column) -> Int {
  match (line.item, column) {
    (:allowance(_), :allowances_paid) | (:tax(_, _), :withheld) => line.amount.units
    else => 0
  }
}

spec fn cents_withheld(line: SlipLine, area: Area) -> Int {
  if line.item is :tax(_, named) and named == area { line.amount.units } else { 0 }
}

spec fn cents_covered(day: Allowance, area: Area, lines: [SlipLine], period: Span) -> Int {
  if is_in(day.place, area) { coverage.cents_covered_in(period, day, lines) } else { 0 }
}

spec fn is_in(place: Place, area: Area) -> Bool {
  place.jurisdiction == area.jurisdiction and place.city == area.city
}

spec fn cents_shared(line: SlipLine, area: Area, earned: [Allowance], home: Place) -> Int {
  :allowance(dates) = line.item else return 0
  coverage.share(line.amount, dates, earned, home)
    .sum(portion => if portion.place.area() == area { portion.amount.units } else { 0 })
}

// Whether the total is that of the period's lines and covered days, and both lists add up to it.
pub spec fn adds_up(
  settlement: Settlement,
  lines: [SlipLine],
  earned: [Allowance],
  period: Span,
) -> Bool {
  Settlement { places, jurisdictions, total } = settlement
  total.allowances_paid.units
      == paid_in(period, lines).sum(line => cents_on(line, :allowances_paid))
    and total.withheld.units == paid_in(period, lines).sum(line => cents_on(line, :withheld))
    and total.covered.units == earned.sum(day => coverage.cents_covered_in(period, day, lines))
    and (every column: Column {
      cents_of(places, column) == cents(total, column)
        and cents_of(jurisdictions, column) == cents(total, column)
    })
}

// Whether each place has just its portions of the allowance lines, the taxes that name it, and the
// covered allowances that were earned there.
pub spec fn is_placed(
  settlement: Settlement,
  lines: [SlipLine],
  earned: [Allowance],
  home: Place,
  period: Span,
) -> Bool {
  every area: Area {
    cents_in(area, settlement.places, :allowances_paid)
        == paid_in(period, lines).sum(line => cents_shared(line, area, earned, home))
      and cents_in(area, settlement.places, :withheld)
        == paid_in(period, lines).sum(line => cents_withheld(line, area))
      and cents_in(area, settlement.places, :covered)
        == earned.sum(day => cents_covered(day, area, lines, period))
  }
}

// `cities` has the period's earnings. `lines` and `earned` are all that the performer has.
pub fn settle(
  cities: [TotalsRow],
  lines: [SlipLine],
  earned: [Allowance],
  home: Place,
  period: Span,
) -> Settlement {
  claim adds_up(result, lines, earned, period)
  claim is_placed(result, lines, earned, home, period)
  claim result.total.earnings.units
    == cities.sum(row => row.figures.salary.units + row.figures.fees.units)

  earnings = earnings_entries(cities)
  days = coverage.covered(earned, lines, period)
  covered = covered_entries(days)
  paid = paid_entries(lines.filter(line => period.has(line.paid)), earned, home)
  spec entries = earnings + covered + paid
  prove every column: Column {
    cents_of(entries, column)
      == cents_of(earnings, column) + cents_of(covered, column) + cents_of(paid, column)
  }

  prove every area: Area {
    every column: Column {
      cents_in(area, entries, column)
        == cents_in(area, earnings, column)
          + cents_in(area, covered, column)
          + cents_in(area, paid, column)
    }
  }

  prove cents_of(paid, :covered) == 0 and cents_of(paid, :earnings) == 0
  prove cents_of(entries, :covered) == days.sum(day => day.amount.units)
  summarize(earnings + covered + paid)
}

fn earnings_entries(cities: [TotalsRow]) -> List<Balance> {
  claim every column: Column {
    cents_of(result, column)
      == if column == :earnings {
        cities.sum(row => row.figures.salary.units + row.figures.fees.units)
      } else {
        0
      }
  }

  claim every area: Area {
    every column: Column { column == :earnings or cents_in(area, result, column) == 0 }
  }

  cities.map(city => Balance {
    area: city.area,
    amounts: Amounts { earnings: city.figures.earnings() },
  })
}

fn covered_entries(days: [Covered]) -> List<Balance> {
  claim every column: Column {
    cents_of(result, column)
      == if column == :covered { days.sum(day => day.amount.units) } else { 0 }
  }

  claim every area: Area {
    every column: Column {
      cents_in(area, result, column)
        == if column == :covered {
          days.sum(day => if is_in(day.place, area) { day.amount.units } else { 0 })
        } else {
          0
        }
    }
  }

  days
    .filter(day => day.amount != 0)
    .map(day => Balance { area: day.place.area(), amounts: Amounts { covered: day.amount } })
}

fn paid_entries(lines: [SlipLine], earned: [Allowance], home: Place) -> List<Balance> {
  claim every column: Column {
    cents_of(result, column) == lines.sum(line => cents_on(line, column))
  }

  claim every area: Area {
    cents_in(area, result, :withheld) == lines.sum(line => cents_withheld(line, area))
      and cents_in(area, result, :covered) == 0
  }

  claim every area: Area {
    cents_in(area, result, :allowances_paid)
      == lines.sum(line => cents_shared(line, area, earned, home))
  }

  lines.flat_map(line => place_line(line, earned, home))
}

// A salary or a fee has no entries, as it's already in the cities' earnings.
fn place_line(line: SlipLine, earned: [Allowance], home: Place) -> List<Balance> {
  claim every column: Column { cents_of(result, column) == cents_on(line, column) }
  claim every area: Area {
    cents_in(area, result, :withheld) == cents_withheld(line, area)
      and cents_in(area, result, :covered) == 0
  }

  claim every area: Area {
    cents_in(area, result, :allowances_paid) == cents_shared(line, area, earned, home)
  }

  match line.item {
    :salary(_) | :fee(_, _) => []
    :allowance(dates) => coverage.share(line.amount, dates, earned, home).map(portion => Balance {
      area: portion.place.area(),
      amounts: Amounts { allowances_paid: portion.amount },
    })
    :tax(_, area) => [Balance { area, amounts: Amounts { withheld: line.amount } }]
  }
}

fn summarize(entries: [Balance]) -> Settlement {
  claim every column: Column {
    cents(result.total, column) == cents_of(entries, column)
      and cents_of(result.places, column) == cents_of(entries, column)
      and cents_of(result.jurisdictions, column) == cents_of(entries, column)
  }

  claim every area: Area {
    every column: Column {
      cents_in(area, result.places, column) == cents_in(area, entries, column)
    }
  }

  places = merge(entries).filter(place => place.amounts != Amounts {})
  jurisdictions =
    merge(places.map(place => Balance { ..place, area: Area { ..place.area, city: none } }))
  Settlement { places, jurisdictions, total: total(places) }
}

// Adds up the entries that have the same area.
fn merge(entries: [Balance]) -> List<Balance> {
  claim every column: Column { cents_of(result, column) == cents_of(entries, column) }
  claim every area: Area {
    every column: Column {
      cents_in(area, result, column) == cents_in(area, entries, column)
    }
  }

  by_area = entries.group_by(entry => entry.area)
  merged =
    by_area.entry_list().map(group => Balance { area: group.key, amounts: total(group.value) })
  prove every column: Column { cents_of(merged, column) == cents_of(entries, column) } by {
    sum_by_groups(entries, entry => entry.area, by_area, entry => cents(entry.amounts, column))
  }

  prove every area: Area {
    every column: Column {
      cents_in(area, merged, column) == cents_in(area, entries, column)
    }
  } by {
    merging_keeps_area(entries, merged, area, column)
  }

  merged.sorted_by(balance => balance.area.sort_key())
}

proof fn merging_keeps_area(entries: [Balance], merged: [Balance], area: Area, column: Column) {
  require merged.all_distinct(balance => balance.area)
  require every balance in merged {
    cents(balance.amounts, column) == cents_in(balance.area, entries, column)
  }

  require every entry in entries {
    any balance in merged { balance.area == entry.area }
  }

  claim cents_in(area, merged, column) == cents_in(area, entries, column)
}

fn total(entries: [Balance]) -> Amounts {
  claim every column: Column { cents(result, column) == cents_of(entries, column) }

  Amounts {
    earnings: entries.sum(entry => entry.amounts.earnings),
    allowances_paid: entries.sum(entry => entry.amounts.allowances_paid),
    covered: entries.sum(entry => entry.amounts.covered),
    withheld: entries.sum(entry => entry.amounts.withheld),
  }
}

// Cutting a period in two neither loses a cent in any place nor counts one twice. Every statement's
// settlement meets `is_placed`.
pub proof fn periods_add_up(
  earlier: Span,
  later: Span,
  first: Settlement,
  second: Settlement,
  whole: Settlement,
  lines: [SlipLine],
  earned: [Allowance],
  home: Place,
  area: Area,
) {
  require later.first.day_number() == earlier.last.day_number() + 1

  spec both = Span { first: earlier.first, last: later.last }

  require is_placed(first, lines, earned, home, earlier)
  require is_placed(second, lines, earned, home, later)
  require is_placed(whole, lines, earned, home, both)

  claim every column: Column {
    column == :earnings
      or cents_in(area, first.places, column) + cents_in(area, second.places, column)
        == cents_in(area, whole.places, column)
  }

  prove every day in earned {
    coverage.cents_covered_in(earlier, day, lines) + coverage.cents_covered_in(later, day, lines)
      == coverage.cents_covered_in(both, day, lines)
  } by {
    coverage.covering_adds_up(day, lines, earlier, later)
  }

  prove cents_in(area, first.places, :allowances_paid)
      + cents_in(area, second.places, :allowances_paid)
    == cents_in(area, whole.places, :allowances_paid)
  prove cents_in(area, first.places, :covered) + cents_in(area, second.places, :covered)
    == cents_in(area, whole.places, :covered)
  prove cents_in(area, first.places, :withheld) + cents_in(area, second.places, :withheld)
    == cents_in(area, whole.places, :withheld)
}
