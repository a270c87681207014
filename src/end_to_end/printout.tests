// Reads back what the command printed, so that a test can ask for a cell by its heading.
import csv

pub const leaks_title = "Cars that probably leaked"
pub const unclear_title = "Losses that can't be told from a shared difference"
pub const gains_title = "Gains to check"
pub const appeals_title = "Grade changes worth appealing"

pub const sheet_header = "car,train,loaded,terminal,ticket,unloaded,loaded_kg,ticket_kg,"
  + "difference_kg,moisture_kg,cleaning_kg,scale_bias_kg,apparent_loss_kg,leaked_kg,unclear_kg\n"

// A row of the CSV or of a table in the report. Each cell is paired with its column's heading.
pub data Row { cells: List<(Text, Text)> }

pub Row is Ordered

fn Row.new(headings: [Text], cells: [Text]) -> Row {
  expect cells.size == headings.size
  Row { cells: List.filled_by(cells.size, at => (headings[at], cells[at])) }
}

pub fn Row.cell(self, heading: Str) -> Text {
  (_, cell) = @cells.first_where(((name, _)) => name == heading) else panic("no {heading} column")
  cell
}

pub fn Row.number(self, heading: Str) -> Int { parse_number(@cell(heading)) }

// Money comes back in cents.
fn parse_number(text: Str) -> Int {
  text.replace(",", "").replace("$", "").replace(".", "").to_int() else panic("that's a number")
}

pub fn column(rows: [Row], heading: Str) -> List<Text> { rows.map(row => row.cell(heading)) }

pub fn numbers(rows: [Row], heading: Str) -> List<Int> { rows.map(row => row.number(heading)) }

pub fn sheet_rows(printed: Str) -> List<Row> {
  expect printed.starts_with(sheet_header)
  var reader = csv.named_reader(printed, ',')
  rows = reader.read_all()
  rows.map(cells => Row(reader.names, cells))
}

fn section_lines(printed: Str, title: Str) -> List<Text> {
  sections = printed.split_text("\n\n").list()
  found = sections.first_where(text => text.starts_with(title)) else panic("no {title}")
  found.lines().map(line => Text(line))
}

fn cells_of(line: Str) -> List<Text> {
  line.split_text("  ").list().filter(cell => not cell.is_blank()).map(cell => Text(cell.trim()))
}

// The rows of a section's table, without the lines that follow it.
pub fn table_rows(printed: Str, title: Str) -> List<Row> {
  lines = section_lines(printed, title)
  if lines[0].ends_with(": none") { return [] }

  var headings = cells_of(lines[1])
  if lines[1].starts_with(" ") { headings.insert(0, "") }  // A column of labels has no heading.
  lines[2..].filter(line => not line.contains(":")).map(line => Row(headings, cells_of(line)))
}

// One row of the Weights table or the Statement.
pub fn labeled_row(printed: Str, title: Str, label: Str) -> Row {
  rows = table_rows(printed, title)
  rows.first_where(row => row.cell("") == label) else panic("no {label} row")
}

// The numbers of that row, from left to right.
pub fn figures(printed: Str, title: Str, label: Str) -> List<Int> {
  labeled_row(printed, title, label).cells[1..].map(((_, cell)) => parse_number(cell))
}

// The numbers in the line of totals under a list.
pub fn total_figures(printed: Str, title: Str) -> List<Int> {
  lines = section_lines(printed, title)
  total = lines.first_where(line => line.starts_with("Total:")) else panic("no total for {title}")
  total.words().filter(word => word.bytes.any(c => c.is_digit())).map(word => parse_number(word))
}

pub fn unpriced_count(printed: Str, title: Str) -> Int {
  note = section_lines(printed, title).first_where(line => line.contains("no price")) else return 0
  parse_number(note.trim_prefix("Cars with no price, valued at $0.00: "))
}
