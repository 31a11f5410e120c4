// These tests run the real main on a simulated machine.
import server/scenarios { CommandResult, run_command, write_file }
import ./fixtures { Files, rules_csv }

fn with_tour(files: Files, scene: fn()) {
  scenarios.run(main, autostart: false, () => {
    for name, text in files.by_name() { write_file("tour/{name}", text) }
    scene()
  })
}

test "a mistake in a file exits with 1, and a missing file with 2" with scenarios {
  with_tour(Files {}, () => {
    expect run_command("tour").exit_code == 0
    write_file("tour/rules.csv", rules_csv + "UK,,,midnight,1,1")
    expect run_command("tour")
      == CommandResult { exit_code: 1, stderr: "tourdays: rules.csv, line 5: UK is listed twice\n" }
    expect run_command("x")
      == CommandResult { exit_code: 2, stderr: "tourdays: x/rules.csv: no such file or folder\n" }
  })
}
