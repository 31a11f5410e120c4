import ./model_tables { Expected, rows_of }
import ./worlds { Period, World, offsets }

test "every row of every table matches the model" (world: World, period: Period) {
  (tour, positions) = (world.files().tour(), offsets(0, world.cast.size - 1))
  prepared = positions.map(position => statements.prepare(tour, position, period.span()))
  for table in Table.all {
    expected = positions.flat_map(
      position => Expected(world, position, period.span())
        .rows(table)
        .map(row => "P{position},{row}")
    )
    expect rows_of(write(table, prepared)) == expected
  }
}
