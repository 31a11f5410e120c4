import server/scenarios { run_command }
import ./exports
import ./fixtures { Files }
import ./main { printed, with_tour }
import ./model_tables { Expected, rows_of }
import ./spans { all_time }
import ./weeks { new_year_week, settlement_header }
import ./worlds { AllowanceSlip, Leg, Member, Offset, Period, Town, World, on }

test "allowances paid and tax withheld add up to my slips" (world: World, period: Period) {
  span = period.span()
  for position, member in world.cast {
    paid = member.allowances.filter(slip => span.has(on(slip.paid))).sum(slip => Int(slip.cents))
    withheld = member.taxes.filter(tax => span.has(on(tax.paid))).sum(tax => Int(tax.cents))
    settlement = world.files().statement(span, position).settlement
    places = settlement.places.map(place => place.amounts)
    regions = settlement.jurisdictions.map(region => region.amounts)
    for rows in [places, regions] {
      expect rows.sum(amounts => amounts.allowances_paid.units) == paid
      expect rows.sum(amounts => amounts.withheld.units) == withheld
    }
  }
}

test "consecutive periods add up to the whole, in every place" (world: World, cut: Offset) {
  files = world.files()
  for position in 0..world.cast.size {
    earlier = files.statement(Span { ..all_time, last: on(cut) }, position).settlement
    later = files.statement(Span { ..all_time, first: on(cut + 1) }, position).settlement
    whole = files.statement(all_time, position)
    expect merge(earlier.places + later.places).filter(place => place.amounts != Amounts {})
      == whole.settlement.places
    expect whole.settlement.total.covered <= whole.ledger.total().allowances
  }
}

type OneOrTwo = Int where 1 <= it <= 2
type Tens = Int where -2 <= it <= 2

// An allowance line with so few dates and amounts that lines often overlap, or cancel out.
data Installment { from: OneOrTwo, extra_days: OneOrTwo, paid: Offset, tens: Tens }

// One performer's tour of two towns, on which every day earns an allowance.
fn paid_by(installments: [Installment]) -> World {
  allowances = installments.map(line => AllowanceSlip {
    from: line.from,
    extra_days: line.extra_days,
    paid: line.paid,
    cents: i32(1000 * line.tens),
  })

  member = Member {
    home: :east_bay,
    joins: none,
    extra_days: none,
    absences: [],
    slips: [],
    allowances,
    taxes: [],
  }

  legs = [Town.north_port, Town.south_hill].map(town => Leg {
    activity: :show,
    days: 3,
    town,
    travels_home: false,
  })

  World { countings: [:any_part; 3], legs, cast: [member], caps: [], later_rates: [] }
}

fn settled(installments: [Installment], period: Span) -> Settlement {
  paid_by(installments).files().statement(period).settlement
}

test "allowances that are corrected and reversed match the model" (
  installments: List<Installment>,
  period: Period,
) {
  (world, span) = (paid_by(installments), period.span())
  expect rows_of(exports.write(:settlement, [world.files().statement(span)]))
    == Expected(world, 0, span).rows(:settlement).map(row => "P0,{row}")
}

test "an allowance that's wholly taken back covers nothing from then on" (
  others: List<Installment>,
  mistaken: Installment,
  taken_back: Offset,
  wait: Offset,
) {
  reversal = Installment { ..mistaken, paid: taken_back, tens: -mistaken.tens }
  so_far = Span { ..all_time, last: on(max(mistaken.paid, taken_back) + wait) }
  expect settled([reversal] + others + [mistaken], so_far).total.covered
    == settled(others, so_far).total.covered
}

test "a later line never changes an earlier period's figures" (
  installments: List<Installment>,
  period: Period,
) {
  span = period.span()
  expect settled(installments, span)
    == settled(installments.filter(line => on(line.paid) <= span.last), span)
}

test "a jurisdiction whose cities cancel out is listed, but a place that comes to zero isn't" {
  payslips = """
    Ann,2027-01-07,tax,2026-12-26,,10,Boston,MA
    Ann,2027-01-07,tax,2026-12-26,,-10,,MA
    Ann,2027-01-07,tax,2026-12-26,,10,London,UK
    Ann,2027-01-07,tax,2026-12-26,,-10,London,UK
    Ann,2027-01-07,tax,2026-12-26,,0,,NY
    """
  settlement = Files { payslips }.statement().settlement
  expect settlement.places.map(place => place.location.city_or_blank()) == ["", "Boston"]
  expect settlement.jurisdictions == [Subtotal { jurisdiction: "MA", amounts: Amounts {} }]
}

test "a statement sets allowances paid and tax withheld beside earnings" with scenarios {
  with_tour(new_year_week, () => {
    expect run_command("tour --year 2027") == printed("""
      == Ada ==
      Home: New York (US-NY)
      Period: 2027-01-01 to 2027-12-31
      Days: 2 show, 1 travel
      Pay received: 1,400.00

      Place       Present  Duty    Salary  Fees  Earnings  Allow. days  Allowances
      CA-ON             2     2    600.00  0.00    600.00            3      209.00
        Toronto         2     2    600.00  0.00    600.00            3      209.00
      US-MA             0     0    600.00  0.00    600.00            0        0.00
        Boston          0     0    600.00  0.00    600.00            0        0.00
      US-NY             1     1    200.00  0.00    200.00            0        0.00
        New York        1     1    200.00  0.00    200.00            0        0.00
      Total             3     3  1,400.00  0.00  1,400.00            3      209.00

      Place       Earnings  Allow. paid  Covered  Excess  Withheld
      CA-ON         600.00       328.40   266.00   62.40      0.00
        Toronto     600.00       328.40   266.00   62.40      0.00
      US              0.00         0.00     0.00    0.00    150.00
      US-MA         600.00       271.60   220.00   51.60     30.00
        Boston      600.00       271.60   220.00   51.60      0.00
      US-NY         200.00         0.00     0.00    0.00     42.50
        New York    200.00         0.00     0.00    0.00     12.50
      Total       1,400.00       600.00   486.00  114.00    222.50

      No day limit applies.
      """)
  })
}

test "the settlement has everyone's cities, each jurisdiction's after its tax with no city"
    with scenarios {
  files = Files {
    ..new_year_week,
    cast: "Ada,New York,US-NY,,\nBo,Boston,US-MA,,",
    payslips: "{new_year_week.payslips}\nBo,2027-01-07,salary,2026-12-28,2027-01-03,700.00,,",
  }

  with_tour(files, () => {
    expect run_command("tour --csv settlement") == printed("""
      {settlement_header}
      Ada,Toronto,CA-ON,600.00,328.40,266.00,62.40,0.00
      Ada,,US,0.00,0.00,0.00,0.00,150.00
      Ada,,US-MA,0.00,0.00,0.00,0.00,30.00
      Ada,Boston,US-MA,600.00,271.60,220.00,51.60,0.00
      Ada,,US-NY,0.00,0.00,0.00,0.00,30.00
      Ada,New York,US-NY,200.00,0.00,0.00,0.00,12.50
      Bo,Toronto,CA-ON,300.00,0.00,0.00,0.00,0.00
      Bo,Boston,US-MA,400.00,0.00,0.00,0.00,0.00
      """)
  })
}
