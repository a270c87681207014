// Checks one part of the command's output against another.
import ./printout { Row, leaks_title, numbers, table_rows, total_figures, unclear_title }

// The Weights table adds up in both columns, and Steady scale bias agrees with it.
pub fn expect_weights_to_add_up(printed: Str) {
  [loaded, paid_on, difference, moisture, cleaning, scale_bias, apparent_loss] =
    table_rows(printed, "Weights") else panic("the table has seven rows")
  for heading in ["kg", "Value as loaded"] {
    expect difference.number(heading) == loaded.number(heading) - paid_on.number(heading)
    expect difference.number(heading)
      == numbers([moisture, cleaning, scale_bias, apparent_loss], heading).sum()
  }

  expect numbers(table_rows(printed, "Steady scale bias"), "Value as loaded").sum()
    == scale_bias.number("Value as loaded")
}

// The list has just the CSV's cars that `figure` gives a weight for, largest first. Every car has
// to have been loaded at 31 cents a kilogram. Returns the cars.
pub fn expect_list_to_agree(
  printed: Str,
  title: Str,
  kg_heading: Str,
  sheet: [Row],
  figure: fn(Row) -> Int?,
) -> List<Text> {
  rows = table_rows(printed, title)
  expect rows.map(row => (row.cell("Car"), row.cell("Ticket"), row.number(kg_heading))).sorted()
    == sheet.filter_map(row => (row.cell("car"), row.cell("ticket"), try figure(row))).sorted()

  (weights, values) = (numbers(rows, kg_heading), numbers(rows, "Value"))
  expect weights.reversed().is_sorted()
  expect values == weights.map(kg => kg * 31)
  if not rows.is_empty() {
    expect total_figures(printed, title) == [weights.sum(), values.sum()]
  }

  printout.column(rows, "Car")
}

fn number_if_any(row: Row, heading: Str) -> Int? {
  if row.cell(heading).is_empty() { none } else { row.number(heading) }
}

// Checks both lists of losses against the CSV's last two columns, and returns their cars, sorted.
pub fn expect_lists_to_agree(printed: Str, sheet: [Row]) -> List<Text> {
  var listed = expect_list_to_agree(
    printed,
    leaks_title,
    "Leaked kg",
    sheet,
    row => number_if_any(row, "leaked_kg"),
  )
  if sheet.all(row => row.cell("unclear_kg").is_empty()) {
    expect not printed.contains(unclear_title)
  } else {
    listed += expect_list_to_agree(
      printed,
      unclear_title,
      "Lost kg",
      sheet,
      row => number_if_any(row, "unclear_kg"),
    )
  }

  expect Set.of(listed).size == listed.size
  listed.sorted()
}

// Between them, the CSVs of two periods have just the lines of the whole season's.
pub fn expect_sheets_to_add_up(earlier: Str, later: Str, whole: Str) {
  expect (earlier + later.trim_prefix(printout.sheet_header)).lines().sorted()
    == whole.lines().sorted()
}
