import ./model_settlements { whole_dollars }

test "a lone amount goes to its nearest dollar, and a half away from zero" {
  (cents, expected) = each((79286, 793), (171429, 1714), (1970, 20), (49, 0), (50, 1), (250, 3))
  sign = each(1, -1)
  expect round_together([Money.units(sign * cents)]) == [sign * expected]
}

test "nearest dollars that add up are left alone" {
  expect round_together([]) == []
  expect round_together([792.86, 792.86, 264.28]) == [793, 793, 264]
  expect round_together([-0.50, 0.50]) == [-1, 1]
}

test "the amounts that are closest to a half make up the total" {
  expect round_together([333.33, 333.34, 333.33]) == [333, 334, 333]
  expect round_together([666.67, 666.67, 666.66]) == [667, 667, 666]
  expect round_together([10.30, -5.55, 0.25]) == [10, -5, 0]
}

test "in a tie the first amounts move, and a whole one never does" {
  expect round_together([0, 7, 0.40, 0.40, 0.40, 0.40]) == [0, 7, 1, 1, 0, 0]
  expect round_together([0, 7, 1.50, 1.50]) == [0, 7, 1, 2]
}

test "corrections mirror what they take back" (cents: List<i32>) {
  amounts = cents.map(each => Money.units(each))
  expect round_together(amounts.map(amount => -amount))
    == round_together(amounts).map(dollars => -dollars)
}

// A generated tour has only three jurisdictions, so it seldom has more than one dollar to move.
test "a column of any length matches the model" (cents: List<i32>) {
  column = cents.map(each => Int(each))
  expect round_together(column.map(each => Money.units(each)))
    == List.filled_by(column.size, at => whole_dollars(column, at))
}
