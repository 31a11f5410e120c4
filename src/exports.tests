import ./model_tables { Expected, rows_of }
import ./worlds { Member, Period, World, offsets }

test "every row of every table matches the model" (world: World, period: Period) {
  (tour, positions) = (world.files().tour(), offsets(0, world.cast.size - 1))
  prepared = positions.map(position => statements.prepare(tour, position, period.span()))
  for table in Table.all {
    expected = positions.flat_map(
      position => Expected(world, position, period.span())
        .rows(table)
        .map(row => "P{position},{row}")
    )
    expect rows_of(write(table, prepared)) == expected
  }
}

test "allowance and tax lines change no table of days or earnings" (world: World, period: Period) {
  // The first performer's salaries and fees come first in the file, so they keep their line
  // numbers.
  without = World {
    ..world,
    cast: world.cast.map(member => Member { ..member, allowances: [], taxes: [] }),
  }

  (before, after) =
    (without.files().statement(period.span()), world.files().statement(period.span()))
  expect after.payments == before.payments
  for table in Table.all {
    if table is :settlement | :returns { continue }
    expect write(table, [after]) == write(table, [before])
  }

  expect earnings_filed(after) == earnings_filed(before)
}

fn earnings_filed(statement: Statement) -> List<(Text, Int)> {
  returns.fill_in(statement.settlement)
    .filter(filed => filed.earnings != 0)
    .map(filed => (filed.jurisdiction, filed.earnings))
}
