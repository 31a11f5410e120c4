// Reads the rows of a CSV file that a person keeps, and remembers where each came from.
import csv
import ./names

pub data Source { file: Text, line: Int }

pub Source is Shown {
  fn text(self) -> Text { "{@file}, line {@line}" }
}

pub data Row<T> { source: Source, cells: T }

// Something in an input file that its author has to correct.
pub data Mistake { source: Source, message: Text }

pub Mistake is Shown {
  fn text(self) -> Text { "{@source}: {@message}" }
}

pub fn Source.mistake(self, message: Str) -> Mistake { Mistake { source: self, message } }

// Every column of T has to be in the header, even one whose cells may be blank. Otherwise a
// misspelled heading would silently drop its column.
pub fn read<T: csv.Csv + Owned>(file: Str, text: Str) -> List<Row<T>> {
  read_rows<T>(file, text) catch e {
    fail match e {
      Mistake(mistake) => mistake
      csv.ParseError(error) => Source { file, line: error.line }.mistake("{error.kind.message()}")
      csv.RecordError(error) => Source { file, line: error.line }.mistake(describe(error))
    }
  }
}

fn read_rows<T: csv.Csv + Owned>(file: Str, text: Str) -> List<Row<T>> {
  var reader = csv.named_reader(text, ',')
  reader.rename_columns(name => names.key(name))
  for column in csv.column_names<T>() {
    if not reader.names.has(column) {
      fail Source { file, line: 1 }.mistake("the header has no column named {column}")
    }
  }

  var rows = List<Row<T>>()
  while reader.next() {
    if reader.row.all(cell => cell.is_blank()) { continue }
    cells = reader.decode<T>(csv.RecordOptions { trim_cells: true })
    rows.push(Row { source: Source { file, line: reader.line }, cells })
  }

  rows
}

fn describe(error: csv.RecordError) -> Text {
  hint = if error.hint.is_empty() { "" } else { " ({error.hint})" }
  "{error.column}: {error.message}{hint}"
}
