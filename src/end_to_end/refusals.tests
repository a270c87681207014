// Checks that a mistake in a file or an option stops the run, or gets its warning.
import server/scenarios { CommandResult, write_file }
import ./command { one_ticket, railcars, usual_formulas, with_files }

fn refusal(message: Str) -> CommandResult {
  CommandResult { exit_code: 2, stderr: "railcars: {message}\n" }
}

test "a bad file is named, and nothing else is printed" with scenarios {
  with_files(() => {
    expect railcars(loadings_file: "absent.csv") == refusal("absent.csv: no such file or folder")

    write_file("tickets.csv", one_ticket.replace("99000", "99 t"))
    expect railcars() == refusal("tickets.csv: kg: must be a whole number, on line 2")
  })
}

test "a formula that fails stops the run" with scenarios {
  with_files(() => {
    write_file("formulas.txt", "moisture = 0\ncleaning = 1 / (ticket_dockage - 1)")
    expect railcars()
      == refusal("formulas.txt: line 2: the formula divides by zero for CN 1, ticket 71")

    write_file("formulas.txt", "moisture = 0")
    expect railcars() == refusal("formulas.txt: there's no cleaning formula for WHEAT")
  })
}

test "a period needs two real dates, in order" with scenarios {
  (options, problem) = each(
    ("--from 2026-01-01", "--to is missing, and --from needs it"),
    ("--to 2026-01-31", "--from is missing, and --to needs it"),
    ("--from 2026-02-01 --to 2026-01-31", "--from is after --to"),
    ("--from 2026-02-29 --to 2026-03-31", "--from must be a date, such as 2026-01-02"),
    ("--from 2026-06-01 --to 2026-06-31", "--to must be a date, such as 2026-01-02"),
  )
  with_files(() => {
    expect railcars(options) == refusal("{problem} (see --help)")
  })
}

test "a mistake outside the period still stops the run" with scenarios {
  with_files(() => {
    write_file("formulas.txt", "moisture = 0")
    expect railcars("--from 2026-01-01 --to 2026-01-31")
      == refusal("formulas.txt: there's no cleaning formula for WHEAT")
  })
}

test "formulas for a grain that wasn't loaded get a warning" with scenarios {
  with_files(() => {
    write_file(
      "formulas.txt",
      "{usual_formulas}[wheat]\nmoisture = 0\n[wheet]\nmoisture = 1\ncleaning = 1",
    )
    ran = railcars()
    expect ran.exit_code == 0
    expect ran.stderr
      == "railcars: formulas.txt has formulas for WHEET, but no car was loaded with it\n"
  })
}
