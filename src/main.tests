// These tests run the real main on a simulated machine.
import server/scenarios { CommandResult, run_command, write_file }

const loadings = """
  car,date,train,elevator,grain,grade,kg,moisture,dockage
  CN 1,2026-10-05,G1,Rosetown,wheat,1 CWRS,100000,14,1

  """

const tickets = """
  ticket,car,date,terminal,grain,grade,kg,moisture,dockage
  71,CN 1,2026-10-12,Vancouver,wheat,1 CWRS,99000,14,1

  """

fn with_files(scene: fn()) {
  scenarios.run(
    main,
    autostart: false,
    files: [("loadings.csv", loadings), ("tickets.csv", tickets)],
    scene,
  )
}

fn refusal(message: Str) -> CommandResult {
  CommandResult { exit_code: 2, stderr: "railcars: {message}\n" }
}

test "records that can't be paired are listed" with scenarios {
  with_files(() => {
    expect run_command("loadings.csv tickets.csv --max-days 6").stdout.ends_with("""
      Tickets with no loading
      Line  Ticket  Car   Unloaded        kg  Why
         2  71      CN 1  2026-10-12  99,000  last loaded on 2026-10-05, too long before

      Loadings with no ticket
      Line  Car   Loaded      Train       kg
         2  CN 1  2026-10-05  G1     100,000

      """)
  })
}

test "a bad file is named, and nothing else is printed" with scenarios {
  with_files(() => {
    expect run_command("absent.csv tickets.csv") == refusal("absent.csv: no such file or folder")

    write_file("tickets.csv", tickets.replace("99000", "99 t"))
    expect run_command("loadings.csv tickets.csv")
      == refusal("tickets.csv: kg: must be a whole number, on line 2")
  })
}
