// Checks what --from and --to show, and that periods add up.
import server/scenarios { CommandResult, write_file }
import /src/samples
import ./carloads { dated, write_carloads }
import ./command { no_shrink, one_ticket, railcars, with_files }
import ./cross_checks { expect_sheets_to_add_up, expect_weights_to_add_up }
import ./fleet { Journey, Journeys, write_journeys }
import ./printout {
  Row, appeals_title, column, figures, leaks_title, numbers, sheet_header, table_rows,
  unclear_title, unpriced_count,
}

test "a period shows its part of a train, which is still judged as a whole" with scenarios {
  cars = dated(5, 12, [400; 4]) + dated(6, 15, [1400])
  with_files(() => {
    write_carloads(cars, no_shrink)
    printed = railcars("--from 2026-10-13 --to 2026-10-31").stdout
    [row] = table_rows(printed, "Trains") else panic("there's one train")
    expect ["Loaded", "Cars", "Shared", "Bias kg", "Loss kg", "Finding"].map(name => row.cell(name))
      == ["2026-10-05", "1 of 5", "0.40%", "400", "1,000", "steady"]
    expect column(table_rows(printed, unclear_title), "Car") == ["CN 5"]
    expect not railcars("--from 2026-10-01 --to 2026-10-12").stdout.contains(unclear_title)
  })
}

test "the CSV's warning counts each unpaired record in its own period" with scenarios {
  // The loading's transit ends on October 11, and its ticket is a day later.
  (from, to, count) =
    each(("01", "10", 0), ("11", "11", 1), ("12", "12", 1), ("11", "12", 2), ("13", "31", 0))
  warning = "railcars: unpaired records left out: {count}. Run without --csv to list them\n"
  with_files(() => {
    expect railcars("--csv --max-days 5 --from 2026-10-{from} --to 2026-10-{to}")
      == CommandResult { stdout: sheet_header, stderr: if count == 0 { "" } else { warning } }
  })
}

test "a period can reach both ends of the calendar, with any --max-days" with scenarios {
  with_files(() => {
    write_file("tickets.csv", one_ticket.replace("CN 1", "CN 2"))
    options = "--from 0000-01-01 --to 9999-12-31 --max-days {Int.max_value()}"
    printed = railcars(options).stdout
    expect numbers(table_rows(printed, "Statement"), "Cars") == [0, 1, 0, 0, 1]
  })
}

type CutDay = Int where 1 <= it <= 22

const short_limit = 6  // These tests give it as --max-days.

// A plain model of the day that a transit ends: the car's next later-dated record, or the day after
// --max-days runs out.
fn transit_end(trip: Journey, journeys: [Journey]) -> Int {
  var ends: List<Int> = [trip.day + short_limit + 1]
  for other in journeys.filter(other => other.car == trip.car) {
    if other.fate.has_loading { ends.push(other.day) }
    if other.fate.has_ticket { ends.push(other.day + other.days) }
  }

  ends.filter(day => day > trip.day).min() else panic("the limit is later")
}

fn printed_between(from: Int, to: Int, options: Str = "") -> Text {
  period = "--from {samples.day(from)} --to {samples.day(to)}"
  railcars("--max-days {short_limit} {period} {options}").stdout
}

fn lines_listed(printed: Str, title: Str) -> List<Int> {
  numbers(table_rows(printed, title), "Line")
}

fn expect_statement_to_balance(printed: Str) {
  [at_start, shipped, arrived, no_ticket, at_end] =
    table_rows(printed, "Statement") else panic("a statement has five rows")
  for heading in ["Cars", "kg", "Value as loaded"] {
    expect numbers([at_start, shipped], heading).sum()
      == numbers([arrived, no_ticket, at_end], heading).sum()
  }
}

test "a statement places each loading by when its transit began and ended, and balances" (
  journeys: Journeys,
  one_day: CutDay,
  another_day: CutDay,
) with scenarios {
  (from, to) = (min(one_day, another_day), max(one_day, another_day))
  loaded = journeys.filter(trip => trip.fate.has_loading)
  lines = List.filled_by(loaded.size, at => at + 2)
  starts = loaded.map(trip => Int(trip.day))
  ends = loaded.map(trip => transit_end(trip, journeys))
  with_files(() => {
    write_journeys(journeys)
    plain = railcars("--max-days {short_limit}").stdout
    unpaired = lines_listed(plain, "Loadings with no ticket")
    ended = lines.filter(line => from <= ends[line - 2] <= to)
    arrived = ended.filter(line => not unpaired.has(line))
    no_ticket = ended.filter(line => unpaired.has(line))
    at_end = lines.filter(line => starts[line - 2] <= to < ends[line - 2])
    rows = [
      ("In transit at start", lines.filter(line => starts[line - 2] < from <= ends[line - 2])),
      ("Shipped", lines.filter(line => from <= starts[line - 2] <= to)),
      ("Arrived", arrived),
      ("No ticket", no_ticket),
      ("In transit at end", at_end),
    ]

    printed = printed_between(from, to)
    for (label, row_lines) in rows {
      cars = row_lines.map(line => loaded[line - 2])
      expect figures(printed, "Statement", label)
        == [cars.size, cars.sum(car => car.kg()), cars.sum(car => car.cents())]
    }

    expect_statement_to_balance(printed)
    [_, kg, cents] = figures(printed, "Statement", "Arrived") else panic("a row has three figures")
    expect figures(printed, "Weights", "Loaded") == [kg, cents]
    expect lines_listed(printed, "Loadings with no ticket") == no_ticket
    expect lines_listed(printed, "Cars in transit") == at_end

    unpriced = lines.filter(line => not loaded[line - 2].has_price)
    expect unpriced_count(printed, "Statement")
      == unpriced.count(line => rows.any(((_, row_lines)) => row_lines.has(line)))
    expect unpriced_count(printed, "Weights") == unpriced.count(line => arrived.has(line))
  })
}

fn sorted_rows(reports: [Text], title: Str) -> List<Row> {
  reports
    .filter(printed => printed.contains(title))
    .flat_map(printed => table_rows(printed, title))
    .sorted()
}

test "back-to-back periods show everything once, and add up to the report with no period" (
  drawn: Journeys,
  cut: CutDay,
) with scenarios {
  // These make it likely that there's a steady train to split.
  journeys = drawn + List.filled_by(8, at => Journey {
    car: at + 1,
    day: 7,
    days: 1 + at % short_limit,
    odd_kg: at,
    fate: :sound,
    has_price: true,
    graded: :first,
  })

  with_files(() => {
    write_journeys(journeys)
    plain = railcars("--max-days {short_limit}").stdout
    parts = [printed_between(1, cut), printed_between(cut + 1, 31)]
    for title in [
      leaks_title,
      unclear_title,
      appeals_title,
      "Grade changes that can't be valued",
      "Tickets with no loading",
      "Loadings with no ticket",
    ] {
      expect sorted_rows(parts, title) == sorted_rows([plain], title)
    }

    for label in column(table_rows(plain, "Weights"), "") {
      in_parts = parts.map(printed => printout.labeled_row(printed, "Weights", label))
      expect figures(plain, "Weights", label)
        == [numbers(in_parts, "kg").sum(), numbers(in_parts, "Value as loaded").sum()]
    }

    for printed in parts { expect_weights_to_add_up(printed) }

    expect figures(parts[0], "Statement", "In transit at end")
      == figures(parts[1], "Statement", "In transit at start")
    expect_sheets_to_add_up(
      printed_between(1, cut, "--csv"),
      printed_between(cut + 1, 31, "--csv"),
      railcars("--max-days {short_limit} --csv").stdout,
    )
  })
}
