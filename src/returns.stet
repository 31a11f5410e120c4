// The figures for a performer's tax returns, in whole dollars.
import ./dollars
import ./settlements { Amounts, Settlement }

pub data Return { jurisdiction: Text, earnings: Int, excess: Int, withheld: Int }

pub fn fill_in(settlement: Settlement) -> List<Return> {
  exact = settlement.jurisdictions.filter(region => has_figures(region.amounts))
  earnings = dollars.round_together(exact.map(region => region.amounts.earnings))
  excess = dollars.round_together(exact.map(region => region.amounts.excess()))
  withheld = dollars.round_together(exact.map(region => region.amounts.withheld))
  List.filled_by(exact.size, i => Return {
    jurisdiction: exact[i].area.jurisdiction,
    earnings: earnings[i],
    excess: excess[i],
    withheld: withheld[i],
  })
}

fn has_figures(amounts: Amounts) -> Bool {
  amounts.earnings != 0 or amounts.excess() != 0 or amounts.withheld != 0
}
