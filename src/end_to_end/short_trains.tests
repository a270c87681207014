// Checks which trains borrow a scale bias, and what that does to their figures.
import server/scenarios
import /src/samples
import ./command { railcars, read_sheet, with_files }
import ./cross_checks { expect_sheets_to_add_up, expect_weights_to_add_up }
import ./printout { Row, column, table_rows }
import ./timetable { Departure, Run, Runs, write_runs }

// A plain model of the lender: the last steady train of the same grain and scales, at most 60 days
// earlier. Of one day's trains, the table has the file's order.
fn lender_to(short: Run, runs: [Run]) -> Int? {
  if short.makeup.cars >= 3 { return none }

  List
    .filled_by(runs.size, at => at)
    .filter(at => runs[at].makeup == :steady and runs[at].lane == short.lane)
    .filter(at => 0 <= short.leaves.day - runs[at].leaves.day <= 60)
    .max_by(at => (runs[at].leaves.day, at))
}

fn expect_short_train(run: Run, lender: Run?, sheet: [Row]) {
  exact = (lender.map(steady => Int(steady.shared_kg)) else 0) * run.load_kg()
  bias = exact.sign() * ((exact.abs() + 50_000) / 100_000)
  expect sheet.size == run.makeup.cars
  for car, row in sheet {
    loss = run.short_kg(car) - bias
    expect row.cell("scale_bias_kg") == "{bias}" and row.cell("apparent_loss_kg") == "{loss}"
    expect row.cell("leaked_kg").is_empty()
    expect row.cell("unclear_kg") == if loss >= 2000 { "{loss}" } else { "" }
  }
}

fn is_steady(train: Row) -> Bool { train.cell("Finding") == "steady" }

fn borrows(train: Row) -> Bool { train.cell("Finding").starts_with("bias from") }

fn expect_scales_to_add_up(printed: Str) {
  trains = table_rows(printed, "Trains").filter(train => is_steady(train) or borrows(train))
  rows = table_rows(printed, "Steady scale bias")
  expect column(rows, "Scales") == Set.of(column(trains, "Scales")).keys()
  for row in rows {
    steady = trains.count(train => train.cell("Scales") == row.cell("Scales") and is_steady(train))
    expect row.number("Trains") == steady
    expect ["Median", "Lowest", "Highest"].all(rate => row.cell(rate) == "-") == (steady == 0)
  }

  expect_weights_to_add_up(printed)
}

test "short trains borrow from the last steady train, and long trains don't notice" (runs: Runs)
    with scenarios {
  with_files(() => {
    write_runs(runs)
    printed = railcars().stdout
    train_rows = table_rows(printed, "Trains")
    sheet = read_sheet()
    for at, run in runs {
      if run.makeup.cars >= 3 { continue }
      lender = lender_to(run, runs)
      own_rows = sheet.filter(row => row.cell("train") == "T{at}")
      expect_short_train(run, lender.map(from => runs[from]), own_rows)

      [row] =
        train_rows.filter(row => row.cell("Train") == "T{at}") else panic("a run is one train")
      if lender is some(from) {
        expect row.cell("Finding") == "bias from T{from} of {samples.day(runs[from].leaves.day)}"
        expect train_rows.any(
          steady => steady.cell("Train") == "T{from}"
            and steady.cell("Shared") == row.cell("Shared")
        )
      } else {
        expect row.cell("Shared") == "-" and row.cell("Finding") == "too few cars to compare"
      }
    }

    expect_scales_to_add_up(printed)

    write_runs(runs, min_cars: 3)
    long_rows = train_rows.filter(row => row.cell("Cars") == "3")
    expect table_rows(railcars().stdout, "Trains") == long_rows
    expect read_sheet()
      == sheet.filter(row => long_rows.any(train => train.cell("Train") == row.cell("train")))
  })
}

test "a period doesn't change what's borrowed, and its scales' values add up" (
  runs: Runs,
  cut: Departure,
) with scenarios {
  // This is when the first car of that departure arrives, so its trains are split.
  day = cut.day + 7
  halves = [
    "--from {samples.day(1)} --to {samples.day(day)}",
    "--from {samples.day(day + 1)} --to {samples.day(99)}",
  ]
  with_files(() => {
    write_runs(runs)
    for period in halves { expect_scales_to_add_up(railcars(period).stdout) }

    sheets = halves.map(period => railcars("{period} --csv").stdout)
    expect_sheets_to_add_up(sheets[0], sheets[1], railcars("--csv").stdout)
  })
}
