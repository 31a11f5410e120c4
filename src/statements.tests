// Compares statements with the slow model, on generated tours that go through the real CSV readers.
import time { Date }
import ./model { Model }
import ./worlds { Cap, Period, Slip, Town, World, on }

test "totals by place match the model" (world: World, period: Period) {
  (input, span) = (world.files().tour(), period.span())
  for position, member in world.cast {
    (statement, expected) = (prepare(input, position, span), Model(world, member))
    offsets = expected.record().filter(at => span.first <= on(at) <= span.last)
    expect statement.ledger.days.size == offsets.size

    slips = member.slips.filter(slip => span.first <= on(slip.paid) <= span.last)
    for lines in [statement.cities, statement.jurisdictions] {
      expect lines.sum(line => line.figures.earnings()).units == slips.sum(slip => Int(slip.cents))
      expect lines.sum(line => line.figures.duty_days) == offsets.count(at => expected.works(at))
      expect lines.sum(line => line.figures.allowances).units
        == offsets.sum(at => expected.allowance(at)?.cents else 0)
      for line in lines { expect_line(line, expected, offsets, slips) }
    }
  }
}

fn expect_line(line: Line, expected: Model, offsets: [Int], slips: [Slip]) {
  Line { area, days_present, figures } = line
  towns = Town.all.filter(
    town => town.region.name == area.jurisdiction and (area.city else town.city) == town.city
  )
  counting = expected.world.countings[Int(towns[0].region)]
  expect days_present == offsets.count(at => expected.counts(at, counting.name, towns))
  expect figures.duty_days == offsets.count(at => expected.counts(at, "duty", towns))

  paid = offsets.filter_map(at => expected.allowance(at)).filter(each => towns.has(each.town))
  expect figures.allowances.units == paid.sum(each => each.cents)
  expect figures.allowance_days == paid.size

  var salary = 0, fees = 0
  for slip in slips {
    cents = expected.parts(slip).filter(part => towns.has(part.town)).sum(part => part.cents)
    if slip.fee_at is none { salary += cents } else { fees += cents }
  }

  expect figures.fees.units == fees
  expect figures.earnings().units == salary + fees
}

test "notices match a count of every window" (world: World, period: Period) {
  input = world.files().tour()
  for position, member in world.cast {
    (statement, expected) = (prepare(input, position, period.span()), Model(world, member))
    for number, cap in world.caps {
      notices = statement.notices.filter(notice => notice.limit.name == "L{number}")
      if expected.is_bound(cap) {
        expect_notices(notices, expected, cap)
      } else {
        expect notices.is_empty()
      }
    }
  }
}

// This also counts the windows that hang over either end of the record.
fn expect_notices(notices: [Notice], expected: Model, cap: Cap) {
  (record, counted, window) = (expected.record(), expected.counted(cap), cap.window())
  var peak = 0, breaches = List<Date>()
  for start in record[0] - window..record[0] + record.size + window {
    used = counted.count(at => start <= at < start + window)
    peak = max(peak, used)
    if used > cap.max_days() { breaches.push(on(start + window - 1)) }
  }

  expect notices.map(notice => notice.peak_days).max()
    == if peak >= cap.warn_at { some(peak) } else { none }
  expect notices.filter_map(notice => notice.first_over).min() == breaches.min()
}
