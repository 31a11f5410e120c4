import server/scenarios { run_command }
import ./fixtures { Files }
import ./main { printed, with_tour }
import ./model_tables { Expected, rows_of }
import ./weeks { new_year_week }
import ./worlds { Member, Period, World, offsets }

test "every row of every table matches the model" (world: World, period: Period) {
  (tour, positions) = (world.files().tour(), offsets(0, world.cast.size - 1))
  prepared = positions.map(position => statements.prepare(tour, position, period.span()))
  for table in Table.all {
    expected = positions.flat_map(
      position => Expected(world, position, period.span())
        .rows(table)
        .map(row => "P{position},{row}")
    )
    expect rows_of(write(table, prepared)) == expected
  }
}

test "allowance and tax lines change no table of days or earnings" (world: World, period: Period) {
  // The first performer's salaries and fees come first in the file, so they keep their line
  // numbers.
  without = World {
    ..world,
    cast: world.cast.map(member => Member { ..member, allowances: [], taxes: [] }),
  }

  (before, after) =
    (without.files().statement(period.span()), world.files().statement(period.span()))
  expect after.payments == before.payments
  for table in Table.all {
    if table is :settlement | :returns { continue }
    expect write(table, [after]) == write(table, [before])
  }

  expect earnings_filed(after) == earnings_filed(before)
}

fn earnings_filed(statement: Statement) -> List<(Text, Int)> {
  returns.fill_in(statement.settlement)
    .filter(filed => filed.earnings != 0)
    .map(filed => (filed.jurisdiction, filed.earnings))
}

test "the table of pay leaves out allowances and tax" with scenarios {
  with_tour(new_year_week, () => {
    expect run_command("tour --csv pay") == printed("""
      \u{feff}performer,line,paid,kind,from,to,city,jurisdiction,duty_days,amount
      Ada,2,2027-01-07,salary,2026-12-28,2027-01-03,Boston,US-MA,3,600.00
      Ada,2,2027-01-07,salary,2026-12-28,2027-01-03,Toronto,CA-ON,3,600.00
      Ada,2,2027-01-07,salary,2026-12-28,2027-01-03,New York,US-NY,1,200.00
      """)
  })
}

test "in a spreadsheet, a name can't be a formula, and a correction is still a number"
    with scenarios {
  with_tour(
    Files { cast: "=Ann,New York,NY,,", payslips: "=Ann,2027-01-07,fee,2026-12-28,,-90,," },
    () => {
      expect run_command("tour --csv jurisdictions").stdout.lines()[1]
        == `"'=Ann","MA","4","2","0.00","-90.00","-90.00","3","190.00"`
    },
  )
}
