// Adds up a performer's days, earnings and allowances by city or by jurisdiction.
import ./allowances { Allowance }
import ./days { Day }
import ./earnings { Share }
import ./money { Money }
import ./places { Area, Place }
import ./rules { Rules }

pub type Level = city | jurisdiction

fn Level.area(self, place: Place) -> Area {
  Area { jurisdiction: place.jurisdiction, city: if self == :city { place.city } else { none } }
}

// The items that fall in a statement's period.
pub data Ledger { days: List<Day>, allowances: List<Allowance>, shares: List<Share> }

// These add up across places.
pub data Figures {
  duty_days: Int,
  salary: Money,
  fees: Money,
  allowance_days: Int,
  allowances: Money,
}

pub fn Figures.earnings(self) -> Money { @salary + @fees }

// Days of presence don't add up across places, as a travel day may be in two or in none.
pub data TotalsRow { area: Area, days_present: Int, figures: Figures }

spec fn is_in(place: Place, area: Area) -> Bool {
  place.jurisdiction == area.jurisdiction and (area.city is none or area.city == place.city)
}

spec fn is_at_level(area: Area, level: Level) -> Bool {
  (area.city is none) == (level == :jurisdiction)
}

spec fn is_presence(day: Day, area: Area, rules: Rules) -> Bool {
  match rules.listed_counting(area.jurisdiction) {
    some(:any_part) => is_in(day.morning, area) or is_in(day.night, area)
    some(:midnight) => is_in(day.night, area)
    some(:whole_day) => is_in(day.morning, area) and is_in(day.night, area)
    none => false
  }
}

spec fn salary_cents(shares: [Share]) -> Int {
  shares.sum(share => if share.payment.item is :salary(_) { share.amount.units } else { 0 })
}

spec fn fee_cents(shares: [Share]) -> Int {
  shares.sum(share => if share.payment.item is :fee(_, _) { share.amount.units } else { 0 })
}

// Whether each of a row's figures counts all of the ledger's items in its area, and no others.
spec fn is_row_of(row: TotalsRow, ledger: Ledger, rules: Rules) -> Bool {
  TotalsRow { area, days_present, figures } = row
  nights = ledger.days.filter(day => is_in(day.night, area))
  shares = ledger.shares.filter(share => is_in(share.place, area))
  allowances = ledger.allowances.filter(paid => is_in(paid.place, area))
  days_present == ledger.days.count(day => is_presence(day, area, rules))
    and figures.duty_days == nights.count(day => day.kind is :show | :rehearsal | :travel)
    and figures.salary.units == salary_cents(shares)
    and figures.fees.units == fee_cents(shares)
    and figures.allowance_days == allowances.size
    and figures.allowances.units == allowances.sum(paid => paid.amount.units)
}

spec fn has_row(rows: [TotalsRow], place: Place) -> Bool {
  any row in rows { is_in(place, row.area) }
}

// Whether each area that a ledger mentions has exactly one row, with the right figures.
pub spec fn are_totals_of(rows: [TotalsRow], ledger: Ledger, level: Level, rules: Rules) -> Bool {
  rows.all_distinct(row => row.area)
    and (every row in rows {
      is_at_level(row.area, level) and is_row_of(row, ledger, rules)
    })
    and (every day in ledger.days { has_row(rows, day.morning) and has_row(rows, day.night) })
    and (every share in ledger.shares { has_row(rows, share.place) })
    and (every paid in ledger.allowances { has_row(rows, paid.place) })
}

pub fn Ledger.total(self) -> Figures {
  claim result.salary.units == salary_cents(@shares) and result.fees.units == fee_cents(@shares)
  claim result.duty_days == @days.count(day => day.kind is :show | :rehearsal | :travel)
  claim result.salary.units + result.fees.units == @shares.sum(share => share.amount.units)
  claim result.allowances.units == @allowances.sum(allowance => allowance.amount.units)
  claim result.allowance_days == @allowances.size

  var salary: Money = 0, fees: Money = 0
  for share in @shares {
    if share.payment.item is :salary(_) { salary += share.amount } else { fees += share.amount }
  }

  Figures {
    duty_days: @days.count(day => day.kind.is_duty),
    salary,
    fees,
    allowance_days: @allowances.size,
    allowances: @allowances.sum(allowance => allowance.amount),
  }
}

pub fn Ledger.rows(self, level: Level, rules: Rules) -> List<TotalsRow> {
  claim are_totals_of(result, self, level, rules)

  // Each share and each allowance is counted in exactly one row.
  claim result.sum(row => row.figures.salary.units + row.figures.fees.units)
    == @shares.sum(share => share.amount.units)
  claim result.sum(row => row.figures.allowances.units)
    == @allowances.sum(allowance => allowance.amount.units)

  areas = @areas(level)
  rows = areas.map(area => @row(level, area, rules))
  spec earned = rows.map(row => row.figures.salary.units + row.figures.fees.units)
  spec allowed = rows.map(row => row.figures.allowances.units)
  proof subtotals_add_up(
    earned,
    areas,
    @shares,
    share => level.area(share.place),
    share => share.amount.units,
  )
  proof subtotals_add_up(
    allowed,
    areas,
    @allowances,
    paid => level.area(paid.place),
    paid => paid.amount.units,
  )
  rows
}

// Lists each area that the ledger mentions, in the order of `names.sort_key`.
fn Ledger.areas(self, level: Level) -> List<Area> {
  claim result.all_distinct(area => area)
  claim every area in result { is_at_level(area, level) }
  claim every day in @days {
    result.has(level.area(day.morning)) and result.has(level.area(day.night))
  }

  claim every share in @shares { result.has(level.area(share.place)) }
  claim every allowance in @allowances { result.has(level.area(allowance.place)) }

  places = @days.map(day => day.morning)
    + @days.map(day => day.night)
    + @shares.map(share => share.place)
    + @allowances.map(allowance => allowance.place)
  distinct_areas(places, level)
}

fn distinct_areas(places: [Place], level: Level) -> List<Area> {
  claim result.all_distinct(area => area)
  claim every area in result { is_at_level(area, level) }
  claim every place in places { result.has(level.area(place)) }

  areas = Set.of(places.map(place => level.area(place))).keys()
  areas.sorted_by(area => area.sort_key())
}

fn Ledger.row(self, level: Level, area: Area, rules: Rules) -> TotalsRow {
  proved require is_at_level(area, level)
  claim result.area == area and is_row_of(result, self, rules)
  claim result.figures.salary.units + result.figures.fees.units
    == @shares.filter(share => level.area(share.place) == area).sum(share => share.amount.units)
  claim result.figures.allowances.units
    == @allowances.filter(paid => level.area(paid.place) == area).sum(paid => paid.amount.units)

  counting = rules.counting(area.jurisdiction)
  days_present = @days.count(day => day.is_present(counting, place => area.has(place)))
  local = Ledger {
    days: @days.filter(day => area.has(day.night)),
    allowances: @allowances.filter(allowance => area.has(allowance.place)),
    shares: @shares.filter(share => area.has(share.place)),
  }

  TotalsRow { area, days_present, figures: local.total() }
}

// If no area is listed twice, the areas' subtotals add up to the total of the items in them.
proof fn subtotals_add_up<T: Exact>(
  subtotals: [Int],
  areas: [Area],
  items: [T],
  area_of: fn(T) -> Area,
  amount: fn(T) -> Int,
) {
  require areas.all_distinct(area => area), subtotals.size == areas.size
  require every i, area in areas {
    subtotals[i] == items.filter(item => area_of(item) == area).sum(amount)
  }

  claim subtotals.sum()
    == items.sum(item => if areas.has(area_of(item)) { amount(item) } else { 0 })

  last = areas.size - 1
  if last >= 0 {
    subtotals_add_up(subtotals[..last], areas[..last], items, area_of, amount)
  }
}
