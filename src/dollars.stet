// Rounds amounts to whole units of the tour's currency, so that they still add up.
import ./money { Money }

// Half a dollar goes away from zero.
pub spec fn nearest(cents: Int) -> Int {
  if cents < 0 { -((50 - cents) / 100) } else { (cents + 50) / 100 }
}

spec fn cents_short(dollars: Int, cents: Int) -> Int { cents - 100 * dollars }

pub spec fn is_close(dollars: Int, cents: Int) -> Bool { -100 < cents_short(dollars, cents) < 100 }

// Each amount goes to its nearest dollar. If those miss the total's nearest dollar, the ones that
// came closest to going the other way do so, and in a tie the first.
pub fn round_together(amounts: [Money]) -> List<Int> {
  claim result.size == amounts.size
  claim every i, amount in amounts { is_close(result[i], amount.units) }
  claim result.sum() == nearest(amounts.sum(amount => amount.units))

  // No amount leaves its nearest dollar unless the total needs one to.
  spec plain = amounts.map(amount => nearest(amount.units))
  claim if plain.sum() == result.sum() { result == plain }

  total = amounts.sum(amount => amount).to_int(:half_up)
  var dollars = amounts.map(amount => amount.to_int(:half_up))
  missing = total - dollars.sum()
  step = missing.sign()
  for moved in 0..missing.abs() {
    invariant dollars.size == amounts.size and dollars.sum() == plain.sum() + step * moved
    invariant every i, amount in amounts { is_close(dollars[i], amount.units) }
    invariant moved > 0 or dollars == plain

    shortfalls = List.filled_by(amounts.size, i => amounts[i].units - 100 * dollars[i])
    prove shortfalls.sum() == amounts.sum(amount => amount.units) - 100 * dollars.sum()
    prove any cents in shortfalls { step * cents > 0 }
    furthest = shortfalls.find_max_by(cents => step * cents) else panic("something was rounded")
    dollars[furthest] += step
  }

  dollars
}
