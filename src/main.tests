// These tests run the real main on a simulated machine.
import server/scenarios { CommandResult, run_command, write_file }
import ./fixtures { Files, rules_csv }

fn with_tour(files: Files, scene: fn()) {
  scenarios.run(main, autostart: false, () => {
    for name, text in files.by_name() { write_file("tour/{name}", text) }
    scene()
  })
}

test "a mistake in a file exits with 1, and a missing file with 2" with scenarios {
  with_tour(Files {}, () => {
    expect run_command("tour --csv days").exit_code == 0
    write_file("tour/rules.csv", rules_csv + "UK,,,midnight,1,1")
    expect run_command("tour --csv days")
      == CommandResult { exit_code: 1, stderr: "tourdays: rules.csv, line 5: UK is listed twice\n" }
    expect run_command("x --csv days")
      == CommandResult { exit_code: 2, stderr: "tourdays: x/rules.csv: no such file or folder\n" }
  })
}

test "the days can be narrowed to one performer and a period" with scenarios {
  with_tour(Files { cast: "Ann,New York,NY,,\n\"Roe, Bo\",Boston,MA,," }, () => {
    expect run_command("tour --csv days").stdout.lines().size == 1 + 22
    expect run_command("tour --csv days --year 2027").stdout.lines().size == 1 + 10
    expect run_command("tour --csv days --performer ann --from 2026-12-30 --to 2026-12-30").stdout
        .lines()[1..]
      == ["Ann,2026-12-30,travel,Boston,MA,London,UK"]
  })
}

test "options that make no sense exit with 2" with scenarios {
  (options, message) = each(
    ("--year 2026 --to 2026-05-01", "--year can't be used with --from or --to"),
    ("--from 2026-05-02 --to 2026-05-01", "--from is after --to"),
    ("--performer Cy", `"Cy" isn't in the cast`),
  )
  with_tour(Files {}, () => {
    result = run_command("tour --csv days {options}")
    expect result.exit_code == 2 and result.stdout == "" and result.stderr.contains(message)
  })
}
