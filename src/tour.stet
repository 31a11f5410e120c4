// Everything that the input files say, checked against each other.
import ./rules { Rules }

pub data Tour { rules: Rules }

// `contents` returns the text of the input file that has the given name.
pub fn read<E>(contents: fn(Str) -> Text fails E) -> Tour {
  Tour { rules: rules.read(contents(rules.file)) }
}
