// The command: it reads the files that are named, and prints the report. Only this module does I/O.
import cli
import io
import system
import time
import ./accounts { Thresholds }
import ./findings { Findings, Season }
import ./periods { Period }
import ./prices
import ./records
import ./report
import ./sheet
import ./shrink
import ./values { Percent, Price }

type Positive = Int where it >= 1

// Compares the weights of railcars at loading and at the port.
data Options {
  loadings: cli.File,       // the cooperative's loading records, as CSV
  tickets: cli.File,        // the terminals' unload tickets, as CSV
  formulas: cli.File,       // the formulas for moisture and cleaning
  prices: cli.File,         // the price of each grade, as CSV
  appeal_fee: Price = 0,    // what it costs to appeal one grade, in dollars
  max_days: Positive = 21,  // the longest that a car takes to reach the port
  leak_kg: Positive = 300,  // the smallest loss that's listed as a leak
  max_bias: Percent = 2,    // the largest difference that scales are blamed for, in percent
  csv: Bool,                // print a row for each paired car, in place of the report
  from: time.Date?,         // the first day of the period to show, as in 2026-06-01
  to: time.Date?,           // the last day of that period
}
  where from is none or to is not none, "--to is missing, and --from needs it",
    to is none or from is not none, "--from is missing, and --to needs it",
    not (from is some(first) and to is some(last) and first > last), "--from is after --to"

Options is cli.Cli { loadings as "LOADINGS", tickets as "TICKETS" }

fn Options.period(self) -> Period? { Period { from: try @from, to: try @to } }

fn Options.thresholds(self) -> Thresholds {
  Thresholds { max_bias: @max_bias, min_leak_kg: @leak_kg }
}

type BadInput { message: Text }

fn read_file<T: Owned, E: Shown>(file: cli.File, parse: fn(Str) -> T fails E) -> T {
  text = io.read_text(file.path()) catch e { fail BadInput { message: "{e.unquoted()}" } }
  parse(text) catch e { fail BadInput { message: "{file.text()}: {e}" } }
}

fn read_season(options: Options) -> Season {
  Season {
    loadings: read_file(options.loadings, text => records.read_loadings(text)),
    tickets: read_file(options.tickets, text => records.read_tickets(text)),
    formulas: read_file(options.formulas, text => shrink.read_formulas(text)),
  }
}

// This fails only if a formula is missing, or can't be worked out.
fn find(take season: Season, options: Options) -> Findings {
  if options.period() is some(period) {
    findings.for_period(season, period, options.max_days, options.thresholds())
  } else {
    findings.for_season(season, options.max_days, options.thresholds())
  }
}

fn warn(message: Str) { Log.line("railcars: {system.unquoted_line(message)}") }

fn warn_of_unused_formulas(season: Season, file: cli.File) {
  for grain in season.formulas.grains_missing_from(season.loadings) {
    warn("{file.text()} has formulas for {grain}, but no car was loaded with it")
  }
}

fn warn_of_what_csv_omits(found: Findings) {
  for (what, count) in [
    ("unpaired records left out", found.unpaired_records()),
    ("gains to check", found.gains_to_check()),
  ] {
    if count > 0 { warn("{what}: {count}. Run without --csv to list them") }
  }
}

fn run(options: Options) -> Text {
  season = read_season(options)
  price_list = read_file(options.prices, text => prices.read_prices(text))
  warn_of_unused_formulas(season, options.formulas)

  found = find(season, options) catch e {
    fail BadInput { message: "{options.formulas.text()}: {e}" }
  }

  if not options.csv { return report.render(found, price_list, options.appeal_fee) }

  warn_of_what_csv_omits(found)
  sheet.render(found.trains)
}

fn main() -> u8 {
  options = cli.read<Options>("railcars") catch e { return cli.report(e) }
  output = run(options) catch e {
    return io.report(2, "railcars: {system.unquoted_line(e.message)}")
  }

  io.write_stdout(output) catch e {
    return io.report(3, "railcars: the output is incomplete: {e}")
  }

  0
}
