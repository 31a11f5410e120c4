// The figures for a performer's tax returns, in whole dollars.
import ./allowances { Allowance }
import ./dollars
import ./payslips { SlipLine }
import ./settlements { Amounts, Settlement, Subtotal }
import ./spans { Span }

pub data Return { jurisdiction: Text, earnings: Int, excess: Int, withheld: Int }

spec fn cents_over(amounts: Amounts) -> Int {
  amounts.allowances_paid.units - amounts.covered.units
}

spec fn is_blank(amounts: Amounts) -> Bool {
  amounts.earnings.units == 0 and cents_over(amounts) == 0 and amounts.withheld.units == 0
}

spec fn is_return_for(filed: Return, region: Subtotal) -> Bool {
  filed.jurisdiction == region.jurisdiction
    and dollars.is_close(filed.earnings, region.amounts.earnings.units)
    and dollars.is_close(filed.excess, cents_over(region.amounts))
    and dollars.is_close(filed.withheld, region.amounts.withheld.units)
}

pub fn fill_in(settlement: Settlement) -> List<Return> {
  // Each jurisdiction that has a figure has one return, less than a dollar out in every box.
  spec regions = settlement.jurisdictions
  spec listed = regions.filter(region => not is_blank(region.amounts))
  claim result.size == listed.size
  claim every i, region in listed { is_return_for(result[i], region) }

  // Between them, the returns neither lose a dollar nor invent one.
  claim result.sum(filed => filed.earnings)
    == dollars.nearest(regions.sum(region => region.amounts.earnings.units))
  claim result.sum(filed => filed.excess)
    == dollars.nearest(regions.sum(region => cents_over(region.amounts)))
  claim result.sum(filed => filed.withheld)
    == dollars.nearest(regions.sum(region => region.amounts.withheld.units))

  exact = settlement.jurisdictions.filter(region => has_figures(region.amounts))
  proof blanks_add_nothing(regions)
  prove exact == listed
  earnings = dollars.round_together(exact.map(region => region.amounts.earnings))
  excess = dollars.round_together(exact.map(region => region.amounts.excess()))
  withheld = dollars.round_together(exact.map(region => region.amounts.withheld))
  all_filed = List.filled_by(exact.size, i => Return {
    jurisdiction: exact[i].jurisdiction,
    earnings: earnings[i],
    excess: excess[i],
    withheld: withheld[i],
  })

  prove all_filed.sum(filed => filed.earnings) == earnings.sum()
  prove all_filed.sum(filed => filed.excess) == excess.sum()
  prove all_filed.sum(filed => filed.withheld) == withheld.sum()
  all_filed
}

fn has_figures(amounts: Amounts) -> Bool {
  amounts.earnings != 0 or amounts.excess() != 0 or amounts.withheld != 0
}

proof fn blanks_add_nothing(regions: [Subtotal]) {
  spec listed = regions.filter(region => not is_blank(region.amounts))
  claim listed.sum(region => region.amounts.earnings.units)
    == regions.sum(region => region.amounts.earnings.units)
  claim listed.sum(region => cents_over(region.amounts))
    == regions.sum(region => cents_over(region.amounts))
  claim listed.sum(region => region.amounts.withheld.units)
    == regions.sum(region => region.amounts.withheld.units)
}

// Every statement's settlement meets `adds_up`, and its total earnings are the pay received.
pub proof fn returns_add_up(
  settlement: Settlement,
  lines: [SlipLine],
  earned: [Allowance],
  period: Span,
) {
  require settlements.adds_up(settlement, lines, earned, period)

  spec total = settlement.total
  spec all_filed = fill_in(settlement)
  claim all_filed.sum(filed => filed.earnings) == dollars.nearest(total.earnings.units)
  claim all_filed.sum(filed => filed.excess) == dollars.nearest(cents_over(total))
  claim all_filed.sum(filed => filed.withheld) == dollars.nearest(total.withheld.units)

  spec regions = settlement.jurisdictions
  prove settlements.cents_of_subtotals(regions, :earnings) == total.earnings.units
  prove settlements.cents_of_subtotals(regions, :withheld) == total.withheld.units
  prove regions.sum(region => cents_over(region.amounts))
    == settlements.cents_of_subtotals(regions, :allowances_paid)
      - settlements.cents_of_subtotals(regions, :covered)
}
