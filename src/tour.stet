// Everything that the input files say, checked against each other.
import ./cast { Cast }
import ./itinerary { Itinerary }
import ./rules { Rules }

pub data Tour { rules: Rules, itinerary: Itinerary, cast: Cast }

// `contents` returns the text of the input file that has the given name.
pub fn read<E>(contents: fn(Str) -> Text fails E) -> Tour {
  var table = rules.read(contents(rules.file))
  schedule = itinerary.read(contents(itinerary.file), edit table)
  var company = cast.read(contents(cast.file), schedule.span, edit table)
  company.read_absences(contents(cast.absences_file), edit table)
  Tour { rules: table, itinerary: schedule, cast: company }
}
