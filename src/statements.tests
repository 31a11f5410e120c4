// Compares statements with the slow model, on generated tours that go through the real CSV readers.
import time { Date }
import ./model { Model }
import ./model_tables { Expected }
import ./places { Area }
import ./totals { Figures }
import ./worlds { Cap, Period, Town, World, on }

test "totals by place match the model" (world: World, period: Period) {
  (input, span) = (world.files().tour(), period.span())
  for position in 0..world.cast.size {
    (statement, expected) = (prepare(input, position, span), Expected(world, position, span))
    (model, offsets, slips) = (expected.model, expected.days(), expected.slips())
    expect statement.ledger.days.size == offsets.size

    for rows in [statement.cities, statement.jurisdictions] {
      expect rows.sum(row => row.figures.earnings()).units == slips.sum(slip => Int(slip.cents))
      expect rows.sum(row => row.figures.duty_days) == offsets.count(at => model.works(at))
      expect rows.sum(row => row.figures.allowances).units
        == offsets.sum(at => model.allowance(at)?.cents else 0)
      for row in rows { expect expected.totals(towns_in(row.area)) == cells_of(row) }
    }
  }
}

fn towns_in(area: Area) -> List<Town> {
  Town.all.filter(
    town => town.region.name == area.jurisdiction and (area.city else town.city) == town.city
  )
}

fn cells_of(row: TotalsRow) -> Text {
  Figures { duty_days, salary, fees, allowance_days, allowances } = row.figures
  earnings = row.figures.earnings()
  "{row.days_present},{duty_days},{salary},{fees},{earnings},{allowance_days},{allowances}"
}

test "notices match a count of every window" (world: World, period: Period) {
  input = world.files().tour()
  for position, member in world.cast {
    (statement, expected) = (prepare(input, position, period.span()), Model(world, member))
    for number, cap in world.caps {
      notices = statement.notices.filter(notice => notice.limit.name == "L{number}")
      if expected.is_bound(cap) {
        expect_notices(notices, expected, cap)
      } else {
        expect notices.is_empty()
      }
    }
  }
}

// This also counts the windows that hang over either end of the record.
fn expect_notices(notices: [Notice], expected: Model, cap: Cap) {
  (record, counted, window) = (expected.record(), expected.counted(cap), cap.window())
  var peak = 0, breaches = List<Date>()
  for start in record[0] - window..record[0] + record.size + window {
    used = counted.count(at => start <= at < start + window)
    peak = max(peak, used)
    if used > cap.max_days() { breaches.push(on(start + window - 1)) }
  }

  expect notices.map(notice => notice.peak_days).max()
    == if peak >= cap.warn_at { some(peak) } else { none }
  expect notices.filter_map(notice => notice.first_over).min() == breaches.min()
}
