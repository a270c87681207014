// Runs the real main on a simulated machine. Every test of the whole command starts it from here.
import server/scenarios { CommandResult, run_command }
import /src/main
import ./printout { Row }

pub const loadings_header = "car,date,train,elevator,grain,grade,kg,moisture,dockage\n"
pub const tickets_header = "ticket,car,date,terminal,grain,grade,kg,moisture,dockage\n"
pub const prices_header = "grain,grade,price_per_tonne\n"

// The machine starts with these four files.
pub const one_loading = loadings_header + "CN 1,2026-10-05,G1,Rosetown,wheat,1 CWRS,100000,14,1\n"
pub const one_ticket = tickets_header + "71,CN 1,2026-10-12,Vancouver,wheat,1 CWRS,99000,14,1\n"
pub const usual_formulas = "moisture = 100\ncleaning = ticket_kg * ticket_dockage / 200\n"
pub const usual_prices = prices_header + "wheat,1 CWRS,310\nwheat,2 CWRS,295.50\n"

// With these formulas, none of a car's shortage is moisture or cleaning.
pub const no_shrink = "moisture = 0\ncleaning = 0\n"

pub fn with_files(scene: fn()) {
  scenarios.run(
    main.main,
    autostart: false,
    files: [
      ("loadings.csv", one_loading),
      ("tickets.csv", one_ticket),
      ("formulas.txt", usual_formulas),
      ("prices.csv", usual_prices),
    ],
    scene,
  )
}

// Runs the command, inside `with_files`.
pub fn railcars(options: Str = "", loadings_file: Str = "loadings.csv") -> CommandResult {
  run_command("{loadings_file} tickets.csv --formulas formulas.txt --prices prices.csv {options}")
}

// Runs it with --csv, and returns the rows.
pub fn read_sheet() -> List<Row> { printout.sheet_rows(railcars("--csv").stdout) }
