import ./fixtures { Files }
import ./spans { all_time }
import ./worlds { Offset, Period, World, on }

test "allowances paid and tax withheld add up to my slips" (world: World, period: Period) {
  span = period.span()
  for position, member in world.cast {
    paid = member.allowances.filter(slip => span.has(on(slip.paid))).sum(slip => Int(slip.cents))
    withheld = member.taxes.filter(tax => span.has(on(tax.paid))).sum(tax => Int(tax.cents))
    settlement = world.files().statement(span, position).settlement
    for balances in [settlement.places, settlement.jurisdictions] {
      expect balances.sum(balance => balance.amounts.allowances_paid.units) == paid
      expect balances.sum(balance => balance.amounts.withheld.units) == withheld
    }
  }
}

test "consecutive periods add up to the whole, in every place" (world: World, cut: Offset) {
  files = world.files()
  for position in 0..world.cast.size {
    earlier = files.statement(Span { ..all_time, last: on(cut) }, position).settlement
    later = files.statement(Span { ..all_time, first: on(cut + 1) }, position).settlement
    whole = files.statement(all_time, position)
    expect merge(earlier.places + later.places).filter(place => place.amounts != Amounts {})
      == whole.settlement.places
    expect whole.settlement.total.covered <= whole.ledger.total().allowances
  }
}

test "a jurisdiction whose cities cancel out is listed, but a place that comes to zero isn't" {
  payslips = """
    Ann,2027-01-07,tax,2026-12-26,,10,Boston,MA
    Ann,2027-01-07,tax,2026-12-26,,-10,,MA
    Ann,2027-01-07,tax,2026-12-26,,10,London,UK
    Ann,2027-01-07,tax,2026-12-26,,-10,London,UK
    Ann,2027-01-07,tax,2026-12-26,,0,,NY
    """
  settlement = Files { payslips }.statement().settlement
  expect settlement.places.map(place => place.area.city else "") == ["", "Boston"]
  expect settlement.jurisdictions
    == [Balance { area: Area { jurisdiction: "MA", city: none }, amounts: Amounts {} }]
}
