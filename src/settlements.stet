// Sets the allowances that were paid and the tax that was withheld beside earnings, by place.
import ./allowances { Allowance }
import ./coverage { Covered }
import ./earnings { Share }
import ./money { Money }
import ./payslips { SlipLine }
import ./places { Location, Place }
import ./spans { Span }

pub data Amounts {
  earnings: Money = 0,
  allowances_paid: Money = 0,
  covered: Money = 0,
  withheld: Money = 0,
}

pub fn Amounts.excess(self) -> Money { @allowances_paid - @covered }

pub data Balance { location: Location, amounts: Amounts }

// The sum of a jurisdiction's balances.
pub data Subtotal { jurisdiction: Text, amounts: Amounts }

// Both lists are in the order of `names.sort_key`.
pub data Settlement {
  places: List<Balance>,  // each location, unless all of its amounts are zero
  jurisdictions: List<Subtotal>,
  total: Amounts,
}

pub spec type Column = earnings | allowances_paid | covered | withheld

spec fn cents(amounts: Amounts, column: Column) -> Int {
  match column {
    :earnings => amounts.earnings.units
    :allowances_paid => amounts.allowances_paid.units
    :covered => amounts.covered.units
    :withheld => amounts.withheld.units
  }
}

pub spec fn cents_of(balances: [Balance], column: Column) -> Int {
  balances.sum(balance => cents(balance.amounts, column))
}

pub spec fn cents_of_subtotals(subtotals: [Subtotal], column: Column) -> Int {
  subtotals.sum(subtotal => cents(subtotal.amounts, column))
}

spec fn cents_in(location: Location, balances: [Balance], column: Column) -> Int {
  balances.sum(balance => if balance.location == location {
    cents(balance.amounts, column)
  } else {
    0
  })
}

spec fn paid_in(period: Span, lines: [SlipLine]) -> [SlipLine] {
  lines.filter(line => period.first <= line.paid <= period.last)
}

// What a line adds to a column.
spec fn cents_on(line: SlipLine, column: Column) -> Int {
  match (line.item, column) {
    (:allowance(_), :allowances_paid) | (:tax(_, _), :withheld) => line.amount.units
    else => 0
  }
}

spec fn cents_withheld(line: SlipLine, location: Location) -> Int {
  if line.item is :tax(_, named) and named == location { line.amount.units } else { 0 }
}

spec fn cents_covered(day: Allowance, location: Location, lines: [SlipLine], period: Span) -> Int {
  if location == :city(day.place) { coverage.cents_covered_in(period, day, lines) } else { 0 }
}

spec fn cents_shared(line: SlipLine, location: Location, earned: [Allowance], home: Place) -> Int {
  :allowance(dates) = line.item else return 0
  coverage.share(line.amount, dates, earned, home)
    .sum(portion => if location == :city(portion.place) { portion.amount.units } else { 0 })
}

// Whether the total is that of the period's lines and covered days, and both lists add up to it.
pub spec fn adds_up(
  settlement: Settlement,
  lines: [SlipLine],
  earned: [Allowance],
  period: Span,
) -> Bool {
  Settlement { places, jurisdictions, total } = settlement
  total.allowances_paid.units
      == paid_in(period, lines).sum(line => cents_on(line, :allowances_paid))
    and total.withheld.units == paid_in(period, lines).sum(line => cents_on(line, :withheld))
    and total.covered.units == earned.sum(day => coverage.cents_covered_in(period, day, lines))
    and (every column: Column {
      cents_of(places, column) == cents(total, column)
        and cents_of_subtotals(jurisdictions, column) == cents(total, column)
    })
}

// Whether each place has just its portions of the allowance lines, the taxes that name it, and the
// covered allowances that were earned there.
pub spec fn is_placed(
  settlement: Settlement,
  lines: [SlipLine],
  earned: [Allowance],
  home: Place,
  period: Span,
) -> Bool {
  every location: Location {
    cents_in(location, settlement.places, :allowances_paid)
        == paid_in(period, lines).sum(line => cents_shared(line, location, earned, home))
      and cents_in(location, settlement.places, :withheld)
        == paid_in(period, lines).sum(line => cents_withheld(line, location))
      and cents_in(location, settlement.places, :covered)
        == earned.sum(day => cents_covered(day, location, lines, period))
  }
}

// `shares` are the period's earnings. `lines` and `earned` are all that the performer has.
pub fn settle(
  shares: [Share],
  lines: [SlipLine],
  earned: [Allowance],
  home: Place,
  period: Span,
) -> Settlement {
  claim adds_up(result, lines, earned, period)
  claim is_placed(result, lines, earned, home, period)
  claim result.total.earnings.units == shares.sum(share => share.amount.units)

  pay = earnings_entries(shares)
  days = coverage.covered(earned, lines, period)
  covered = covered_entries(days)
  paid = paid_entries(lines.filter(line => period.has(line.paid)), earned, home)
  spec entries = pay + covered + paid
  prove every column: Column {
    cents_of(entries, column)
      == cents_of(pay, column) + cents_of(covered, column) + cents_of(paid, column)
  }

  prove every location: Location {
    every column: Column {
      cents_in(location, entries, column)
        == cents_in(location, pay, column)
          + cents_in(location, covered, column)
          + cents_in(location, paid, column)
    }
  }

  prove cents_of(paid, :covered) == 0 and cents_of(paid, :earnings) == 0
  prove cents_of(entries, :covered) == days.sum(day => day.amount.units)
  summarize(pay + covered + paid)
}

fn earnings_entries(shares: [Share]) -> List<Balance> {
  claim every column: Column {
    cents_of(result, column)
      == if column == :earnings { shares.sum(share => share.amount.units) } else { 0 }
  }

  claim every location: Location {
    every column: Column {
      column == :earnings or cents_in(location, result, column) == 0
    }
  }

  shares.map(share => Balance {
    location: :city(share.place),
    amounts: Amounts { earnings: share.amount },
  })
}

fn covered_entries(days: [Covered]) -> List<Balance> {
  claim every column: Column {
    cents_of(result, column)
      == if column == :covered { days.sum(day => day.amount.units) } else { 0 }
  }

  claim every location: Location {
    every column: Column {
      cents_in(location, result, column)
        == if column == :covered {
          days.sum(day => if location == :city(day.place) { day.amount.units } else { 0 })
        } else {
          0
        }
    }
  }

  days
    .filter(day => day.amount != 0)
    .map(day => Balance { location: :city(day.place), amounts: Amounts { covered: day.amount } })
}

fn paid_entries(lines: [SlipLine], earned: [Allowance], home: Place) -> List<Balance> {
  claim every column: Column {
    cents_of(result, column) == lines.sum(line => cents_on(line, column))
  }

  claim every location: Location {
    cents_in(location, result, :withheld) == lines.sum(line => cents_withheld(line, location))
      and cents_in(location, result, :covered) == 0
  }

  claim every location: Location {
    cents_in(location, result, :allowances_paid)
      == lines.sum(line => cents_shared(line, location, earned, home))
  }

  lines.flat_map(line => place_line(line, earned, home))
}

// A salary or a fee has no entries, as it's already among the shares.
fn place_line(line: SlipLine, earned: [Allowance], home: Place) -> List<Balance> {
  claim every column: Column { cents_of(result, column) == cents_on(line, column) }
  claim every location: Location {
    cents_in(location, result, :withheld) == cents_withheld(line, location)
      and cents_in(location, result, :covered) == 0
  }

  claim every location: Location {
    cents_in(location, result, :allowances_paid) == cents_shared(line, location, earned, home)
  }

  match line.item {
    :salary(_) | :fee(_, _) => []
    :allowance(dates) => coverage.share(line.amount, dates, earned, home).map(portion => Balance {
      location: :city(portion.place),
      amounts: Amounts { allowances_paid: portion.amount },
    })
    :tax(_, location) => [Balance { location, amounts: Amounts { withheld: line.amount } }]
  }
}

fn summarize(entries: [Balance]) -> Settlement {
  claim every column: Column {
    cents(result.total, column) == cents_of(entries, column)
      and cents_of(result.places, column) == cents_of(entries, column)
      and cents_of_subtotals(result.jurisdictions, column) == cents_of(entries, column)
  }

  claim every location: Location {
    every column: Column {
      cents_in(location, result.places, column) == cents_in(location, entries, column)
    }
  }

  places = merge(entries).filter(place => place.amounts != Amounts {})
  Settlement { places, jurisdictions: by_jurisdiction(places), total: total(places) }
}

// The jurisdictions keep the order that they have in `places`.
fn by_jurisdiction(places: [Balance]) -> List<Subtotal> {
  claim every column: Column {
    cents_of_subtotals(result, column) == cents_of(places, column)
  }

  groups = places.group_by(place => place.location.jurisdiction())
  subtotals = groups.entry_list()
    .map(group => Subtotal { jurisdiction: group.key, amounts: total(group.value) })
  prove every column: Column {
    cents_of_subtotals(subtotals, column) == cents_of(places, column)
  } by {
    sum_by_groups(
      places,
      place => place.location.jurisdiction(),
      groups,
      place => cents(place.amounts, column),
    )
  }

  subtotals
}

// Adds up the entries that have the same location.
fn merge(entries: [Balance]) -> List<Balance> {
  claim every column: Column { cents_of(result, column) == cents_of(entries, column) }
  claim every location: Location {
    every column: Column {
      cents_in(location, result, column) == cents_in(location, entries, column)
    }
  }

  by_location = entries.group_by(entry => entry.location)
  merged = by_location.entry_list()
    .map(group => Balance { location: group.key, amounts: total(group.value) })
  prove every column: Column { cents_of(merged, column) == cents_of(entries, column) } by {
    sum_by_groups(
      entries,
      entry => entry.location,
      by_location,
      entry => cents(entry.amounts, column),
    )
  }

  prove every location: Location {
    every column: Column {
      cents_in(location, merged, column) == cents_in(location, entries, column)
    }
  } by {
    merging_keeps_location(entries, merged, location, column)
  }

  merged.sorted_by(balance => balance.location.sort_key())
}

proof fn merging_keeps_location(
  entries: [Balance],
  merged: [Balance],
  location: Location,
  column: Column,
) {
  require merged.all_distinct(balance => balance.location)
  require every balance in merged {
    cents(balance.amounts, column) == cents_in(balance.location, entries, column)
  }

  require every entry in entries {
    any balance in merged { balance.location == entry.location }
  }

  claim cents_in(location, merged, column) == cents_in(location, entries, column)
}

fn total(entries: [Balance]) -> Amounts {
  claim every column: Column { cents(result, column) == cents_of(entries, column) }

  Amounts {
    earnings: entries.sum(entry => entry.amounts.earnings),
    allowances_paid: entries.sum(entry => entry.amounts.allowances_paid),
    covered: entries.sum(entry => entry.amounts.covered),
    withheld: entries.sum(entry => entry.amounts.withheld),
  }
}

// Cutting a period in two neither loses a cent in any place nor counts one twice. Every statement's
// settlement meets `is_placed`.
pub proof fn periods_add_up(
  earlier: Span,
  later: Span,
  first: Settlement,
  second: Settlement,
  whole: Settlement,
  lines: [SlipLine],
  earned: [Allowance],
  home: Place,
  location: Location,
) {
  require later.first.day_number() == earlier.last.day_number() + 1

  spec both = Span { first: earlier.first, last: later.last }

  require is_placed(first, lines, earned, home, earlier)
  require is_placed(second, lines, earned, home, later)
  require is_placed(whole, lines, earned, home, both)

  claim every column: Column {
    column == :earnings
      or cents_in(location, first.places, column) + cents_in(location, second.places, column)
        == cents_in(location, whole.places, column)
  }

  prove every day in earned {
    coverage.cents_covered_in(earlier, day, lines) + coverage.cents_covered_in(later, day, lines)
      == coverage.cents_covered_in(both, day, lines)
  } by {
    coverage.covering_adds_up(day, lines, earlier, later)
  }

  // Each line that's paid in the whole is paid in just one of its parts.
  prove every line in lines { (line.paid <= earlier.last) == (line.paid < later.first) }
  prove cents_in(location, first.places, :allowances_paid)
      + cents_in(location, second.places, :allowances_paid)
    == cents_in(location, whole.places, :allowances_paid)
  prove cents_in(location, first.places, :covered) + cents_in(location, second.places, :covered)
    == cents_in(location, whole.places, :covered)
  prove cents_in(location, first.places, :withheld) + cents_in(location, second.places, :withheld)
    == cents_in(location, whole.places, :withheld)
}
