// Tests of the command line, which run the real main on a simulated machine. A test of one rule
// goes with its subject, and can run main from there by `with_tour`.
import server/scenarios { CommandResult, run_command, write_file }
import ./fixtures { Files, rules_csv }
import ./model_pages { expected_page, expected_remarks, is_modeled }
import ./model_tables { Expected, rows_of }
import ./weeks { new_year_salary, new_year_week }
import ./worlds { Period, World, on }

pub fn with_tour(files: Files, scene: fn()) {
  scenarios.run(main, autostart: false, () => {
    for name, text in files.by_name() { write_file("tour/{name}", text) }
    scene()
  })
}

pub fn printed(stdout: Str) -> CommandResult {
  CommandResult { exit_code: 0, stdout: "{stdout}\n" }
}

test "a mistake in a file exits with 1, and a missing file with 2" with scenarios {
  with_tour(Files {}, () => {
    expect run_command("tour --csv days").exit_code == 0
    write_file("tour/rules.csv", rules_csv + "UK,,,midnight,1,1")
    expect run_command("tour --csv days")
      == CommandResult { exit_code: 1, stderr: "tourdays: rules.csv, line 5: UK is listed twice\n" }
    expect run_command("x --csv days")
      == CommandResult { exit_code: 2, stderr: "tourdays: x/rules.csv: no such file or folder\n" }
  })
}

test "the days can be narrowed to one performer and a period" with scenarios {
  with_tour(Files { cast: "Ann,New York,NY,,\n\"Roe, Bo\",Boston,MA,," }, () => {
    expect run_command("tour --csv days").stdout.lines().size == 1 + 22
    expect run_command("tour --csv days --year 2027").stdout.lines().size == 1 + 10
    expect run_command("tour --csv days --performer ann --from 2026-12-30 --to 2026-12-30").stdout
        .lines()[1..]
      == ["Ann,2026-12-30,travel,Boston,MA,London,UK"]
  })
}

test "options that make no sense exit with 2" with scenarios {
  (options, message) = each(
    ("--year 2026 --to 2026-05-01", "--year can't be used with --from or --to"),
    ("--from 2026-05-02 --to 2026-05-01", "--from is after --to"),
    ("--performer Cy", `"Cy" isn't in the cast`),
  )
  with_tour(Files {}, () => {
    result = run_command("tour --csv days {options}")
    expect result.exit_code == 2 and result.stdout == "" and result.stderr.contains(message)
  })
}

test "someone who isn't in the cast gets no statement" with scenarios {
  with_tour(Files { ..new_year_week, payslips: new_year_salary }, () => {
    expect run_command("tour --performer Cy")
      == CommandResult { exit_code: 2, stderr: "tourdays: \"Cy\" isn't in the cast\n" }
  })
}

test "each table is clean CSV, and notices go to standard error" with scenarios {
  files = Files {
    payslips: "Ann,2027-01-07,salary,2026-12-26,2027-01-05,9000,,",
    limits: "Visa,UK,midnight,4,6,3,visitors",
  }

  figures = "days_present,duty_days,salary,fees,earnings,allowance_days,allowances"
  (table, header, first_row) = each(
    ("jurisdictions", "jurisdiction,{figures}", "MA,4,2,2000.00,0.00,2000.00,3,190.00"),
    ("cities", "city,jurisdiction,{figures}", "Boston,MA,4,2,2000.00,0.00,2000.00,3,190.00"),
    (
      "days",
      "date,kind,start_city,start_jurisdiction,end_city,end_jurisdiction",
      "2026-12-26,rehearsal,New York,NY,New York,NY",
    ),
    ("allowances", "date,city,jurisdiction,rate,amount", "2026-12-27,Boston,MA,travel,50.00"),
    (
      "pay",
      "line,paid,kind,from,to,city,jurisdiction,duty_days,amount",
      "2,2027-01-07,salary,2026-12-26,2027-01-05,New York,NY,2,2000.00",
    ),
    (
      "notices",
      "limit,max_days,window_days,from,to,first_over,peak_days,peak_from,peak_to",
      "Visa,4,6,2027-01-01,2027-01-05,2027-01-03,5,2026-12-29,2027-01-03",
    ),
  )
  with_tour(files, () => {
    result = run_command("tour --csv {table}")
    expect result.exit_code == 0
    expect result.stdout.starts_with("\u{feff}performer,{header}\nAnn,{first_row}\n")
    expect result.stderr.starts_with("Ann: OVER THE LIMIT from 2027-01-03")
  })
}

test "an export of the whole cast warns of each performer's own limits and pay" with scenarios {
  files = Files {
    cast: "Ann,London,UK,,\nBo,Boston,MA,,",
    payslips: "Ann,2027-01-07,salary,2026-12-26,2027-01-05,9000,,",
    limits: "Visa,UK,midnight,4,6,3,visitors",
  }

  with_tour(files, () => {
    expect run_command("tour --csv cities").stderr.lines() == [
      "Bo: OVER THE LIMIT from 2027-01-03: Visa (4 days in any 6). Peak: 5 days in 2026-12-29 to 2027-01-03, 1 too many. Near or over it from 2027-01-01, and still on 2027-01-05.",
      "Bo: Check: no salary covers 9 duty days (2026-12-26 to 2027-01-04).",
    ]
  })
}

test "with no options, everyone gets a statement of their own pay" with scenarios {
  files = Files {
    cast: "Ann,New York,NY,,\nBo,Boston,MA,,",
    payslips: "Bo,2027-01-07,fee,2026-12-28,,90,,",
  }

  with_tour(files, () => {
    output = run_command("tour").stdout
    expect output.lines().filter(line => line.starts_with("==") or line.starts_with("Pay"))
      == ["== Ann ==", "Pay received: 0.00", "== Bo ==", "Pay received: 90.00"]
  })
}

fn period_options(period: Period) -> Text {
  match period {
    :whole_tour => ""
    :this_year => "--year 2026"
    :next_year => "--year 2027"
    :dates(from, extra_days) => "--from {on(from)} --to {on(from + extra_days)}"
  }
}

// Drops the padding of columns, and the commas in large amounts.
fn plain(line: Str) -> Text { line.replace(",", "").words().list().join(" ") }

test "the printed figures and warnings match the model" (world: World, period: Period)
    with scenarios {
  var expected = List<Text>()
  for position in 0..world.cast.size {
    expected += expected_page("P{position}", Expected(world, position, period.span()))
  }

  with_tour(world.files(), () => {
    result = run_command("tour {period_options(period)}")
    printed = result.stdout.lines().map(line => plain(line))
    expect result.exit_code == 0
    expect printed.filter(line => is_modeled(line)) == expected.map(line => plain(line))
  })
}

test "one performer's export has their own rows and all of their warnings" (
  world: World,
  period: Period,
  table: exports.Table,
) with scenarios {
  with_tour(world.files(), () => {
    for position in 0..world.cast.size {
      (name, expected) = ("P{position}", Expected(world, position, period.span()))
      result = run_command("tour --performer {name} --csv {table.name} {period_options(period)}")
      expect result.exit_code == 0
      expect rows_of(result.stdout) == expected.rows(table).map(row => "{name},{row}")
      expect result.stderr.lines().map(line => copy line)
        == expected_remarks(expected).map(line => "{name}: {line}")
    }
  })
}

test "a period may be open at either end, and the two parts hold all of the pay" with scenarios {
  (option, period, pay) = each(
    ("--to 2026-12-31", "up to 2026-12-31", "10.00"),
    ("--from 2027-01-01", "from 2027-01-01", "20.00"),
  )
  payslips = "Ann,2026-12-31,fee,2026-12-28,,10,,\nAnn,2027-01-01,fee,2026-12-28,,20,,"
  with_tour(Files { payslips }, () => {
    output = run_command("tour {option}").stdout
    expect output.contains("Period: {period}\n") and output.contains("Pay received: {pay}\n")
  })
}
