// The command: it reads the files that are named, and prints the report. Only this module does I/O.
import cli
import io
import system
import time
import ./accounts
import ./pairing
import ./periods { Period }
import ./prices
import ./records
import ./report
import ./settlement
import ./sheet
import ./shrink
import ./statement { Statement }
import ./values { Percent, Price }

type Positive = Int where it >= 1

// Compares the weights of railcars at loading and at the port.
data Options {
  loadings: cli.File,       // the cooperative's loading records, as CSV
  tickets: cli.File,        // the terminals' unload tickets, as CSV
  formulas: cli.File,       // the formulas for moisture and cleaning
  prices: cli.File,         // the price of each grade, as CSV
  appeal_fee: Price = 0,    // what it costs to appeal one grade, in dollars
  max_days: Positive = 21,  // the longest that a car takes to reach the port
  leak_kg: Positive = 300,  // the smallest loss that's listed as a leak
  max_bias: Percent = 2,    // the largest difference that scales are blamed for, in percent
  csv: Bool,                // print a row for each paired car, in place of the report
  from: time.Date?,         // the first day of the period to show, as in 2026-06-01
  to: time.Date?,           // the last day of that period
}
  where from is none or to is not none, "--to is missing, and --from needs it",
    to is none or from is not none, "--from is missing, and --to needs it",
    not (from is some(first) and to is some(last) and first > last), "--from is after --to"

Options is cli.Cli { loadings as "LOADINGS", tickets as "TICKETS" }

fn Options.period(self) -> Period? { Period { from: try @from, to: try @to } }

type BadInput { message: Text }

fn read_file<T: Owned, E: Shown>(file: cli.File, parse: fn(Str) -> T fails E) -> T {
  text = io.read_text(file.path()) catch e { fail BadInput { message: "{e.unquoted()}" } }
  parse(text) catch e { fail BadInput { message: "{file.text()}: {e}" } }
}

fn warn(message: Str) { Log.line("railcars: {system.unquoted_line(message)}") }

fn run(options: Options) -> Text {
  loadings = read_file(options.loadings, text => records.read_loadings(text))
  tickets = read_file(options.tickets, text => records.read_tickets(text))
  formulas = read_file(options.formulas, text => shrink.read_formulas(text))
  price_list = read_file(options.prices, text => prices.read_prices(text))

  for grain in formulas.grains_missing_from(loadings) {
    warn("{options.formulas.text()} has formulas for {grain}, but no car was loaded with it")
  }

  var paired = pairing.pair(loadings, tickets, options.max_days)
  shipments = paired.trips.map(trip => formulas.apply(trip)) catch e {
    fail BadInput { message: "{options.formulas.text()}: {e}" }
  }

  // This comes before the trains are settled, so that the records' memory is free by then.
  var books: Statement? = none
  if options.period() is some(period) {
    books = statement.close(edit paired, period, loadings, tickets, options.max_days)
  }

  // `shipments` has every paired car, so each train is judged whole.
  thresholds = accounts.Thresholds { max_bias: options.max_bias, min_leak_kg: options.leak_kg }
  var trains = periods.whole_trains(settlement.settle_all(shipments, thresholds))
  if options.period() is some(period) { trains = periods.parts_within(trains, period) }

  if not options.csv {
    return report.render(paired, trains, books, price_list, options.appeal_fee)
  }

  unpaired = paired.stray_loadings.size + paired.stray_tickets.size
  if unpaired > 0 {
    warn("unpaired records left out: {unpaired}. Run without --csv to list them")
  }

  gains =
    trains.sum(train => train.shown.accounts.count(account => account.gained_kg() is not none))
  if gains > 0 {
    warn("gains to check: {gains}. Run without --csv to list them")
  }

  sheet.render(trains)
}

fn main() -> u8 {
  options = cli.read<Options>("railcars") catch e { return cli.report(e) }
  output = run(options) catch e {
    return io.report(2, "railcars: {system.unquoted_line(e.message)}")
  }

  io.write_stdout(output) catch e {
    return io.report(3, "railcars: the output is incomplete: {e}")
  }

  0
}
