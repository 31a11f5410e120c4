// Everything that the input files say, checked against each other.
import ./cast { Cast }
import ./itinerary { Itinerary }
import ./limits { Limit }
import ./payslips { SlipLine }
import ./rules { Rules }

pub data Tour {
  rules: Rules,
  limits: List<Limit>,
  itinerary: Itinerary,
  cast: Cast,
  slip_lines: List<List<SlipLine>>,  // each performer's, in the order of the cast
}

// Whether the jurisdiction is on the itinerary, or has anyone's home or absence.
pub spec fn Tour.has_anyone_in(self, jurisdiction: Text) -> Bool {
  @itinerary.goes_to(jurisdiction)
    or any performer in @cast.performers { performer.stays_in(jurisdiction) }
}

pub fn Tour.visited_jurisdictions(self) -> Set<Text> {
  claim every name: Text { result.has(name) == @has_anyone_in(name) }

  var visited = @itinerary.jurisdictions()
  for at, performer in @cast.performers {
    invariant every name: Text {
      visited.has(name)
        == (@itinerary.goes_to(name)
          or any other in @cast.performers[..at] { other.stays_in(name) })
    }

    visited.extend(performer.own_jurisdictions())
  }

  visited
}

// `contents` returns the text of the input file that has the given name.
pub fn read<E>(contents: fn(Str) -> Text fails E) -> Tour {
  var table = rules.read(contents(rules.file))
  day_limits = limits.read(contents(limits.file), table)
  schedule = itinerary.read(contents(itinerary.file), edit table)
  var company = cast.read(contents(cast.file), schedule.span, edit table)
  company.read_absences(contents(cast.absences_file), edit table)
  slip_lines = payslips.read(contents(payslips.file), company, schedule, edit table)
  Tour { rules: table, limits: day_limits, itinerary: schedule, cast: company, slip_lines }
}
