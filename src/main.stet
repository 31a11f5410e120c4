// The command line. No other module reads a file or prints.
import cli
import io
import system
import time { Date, Year }
import ./exports
import ./report
import ./sheets { Mistake }
import ./spans { Span, all_time }
import ./statements { Statement }
import ./tour

// Works out each performer's days, earnings and allowances by place.
data Options {
  folder: cli.File,     // the folder that holds the tour's CSV files
  performer: Text?,     // report on just this performer
  year: Year?,          // report on one calendar year
  from: Date?,          // the first date to report on
  to: Date?,            // the last date to report on
  csv: exports.Table?,  // print this table as CSV, in place of the statements
}
  where year is none or (from is none and to is none), "--year can't be used with --from or --to",
    (from else all_time.first) <= (to else all_time.last), "--from is after --to"

Options is cli.Cli {
  folder as "FOLDER",
  performer as "--performer NAME",
  year as "--year YEAR",
  from as "--from DATE",
  to as "--to DATE",
  csv as "--csv"
}

fn Options.period(self) -> Span {
  if @year is some(year) { return spans.calendar_year(year) }
  Span { first: @from else all_time.first, last: @to else all_time.last }
}

fn complain(exit_code: u8, message: Str) -> u8 {
  io.report(exit_code, "tourdays: {system.unquoted_line(message)}")
}

fn print(prepared: [Statement], csv: exports.Table?) {
  output = if csv is some(table) { exports.write(table, prepared) } else { report.write(prepared) }
  io.with_stdout(add => add(output))
  if csv is none { return }

  // A table has no room for remarks, and whoever only exports still has to see them.
  for statement in prepared {
    for remark in report.remarks(statement) { warn("{statement.performer.name}: {remark}") }
  }
}

// `Log.line` would ignore a failed write, and silence reads as an all-clear.
fn warn(message: Str) {
  if Stderr.write("{system.unquoted_line(message)}\n") is :failed(reason) {
    fail io.Error { path: "standard error", reason }
  }
}

fn main() -> u8 {
  options = cli.read<Options>("tourdays") catch e { return cli.report(e) }
  input = tour.read(name => io.read_text("{options.folder.path()}/{name}")) catch e {
    return match e {
      Mistake(mistake) => complain(1, "{mistake}")
      io.Error(error) => complain(2, "{error.unquoted()}")
    }
  }

  var positions = List.filled_by(input.cast.performers.size, position => position)
  if options.performer is some(name) {
    position = input.cast.find(name) else return complain(2, "\"{name}\" isn't in the cast")
    positions = [position]
  }

  prepared = positions.map(position => statements.prepare(input, position, options.period()))
  print(prepared, options.csv) catch e { return complain(3, "the output is incomplete: {e}") }
  0
}
