// The command line. No other module reads a file or prints.
import cli
import io
import system
import ./sheets { Mistake }
import ./tour

// Works out each performer's days, earnings and allowances by place.
data Options {
  folder: cli.File,  // the folder that holds the tour's CSV files
}

Options is cli.Cli { folder as "FOLDER" }

fn complain(exit_code: u8, message: Str) -> u8 {
  io.report(exit_code, "tourdays: {system.unquoted_line(message)}")
}

fn main() -> u8 {
  options = cli.read<Options>("tourdays") catch e { return cli.report(e) }
  _ = tour.read(name => io.read_text("{options.folder.path()}/{name}")) catch e {
    return match e {
      Mistake(mistake) => complain(1, "{mistake}")
      io.Error(error) => complain(2, "{error.unquoted()}")
    }
  }

  0
}
