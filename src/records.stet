// Reads the cooperative's loading records and the terminals' unload tickets from CSV.
import csv
import time
import unicode
import ./values { Car, LoadedKg, Name, Percent, UnloadedKg }

pub data Loading {
  line: Int = 0,  // This is its line in the file.
  car: Car,
  date: time.Date,
  train: Name,
  elevator: Name,
  grain: Name,
  grade: Name,
  kg: LoadedKg,
  moisture: Percent,
  dockage: Percent,
}

Loading is csv.Csv { skip line }

pub data Ticket {
  line: Int = 0,
  number: Name,
  car: Car,
  date: time.Date,
  terminal: Name,
  grain: Name,
  grade: Name,
  kg: UnloadedKg,
  moisture: Percent,
  dockage: Percent,
}

Ticket is csv.Csv {
  skip line
  number as "ticket"
}

// A mistake in a file that its own format allows.
pub data BadLine { line: Int, problem: Text }

pub BadLine is Shown {
  fn text(self) -> Text { "line {@line}: {@problem}" }
}

// The CSV reader refuses any repeated heading, so this makes the unwanted ones distinct. It keeps
// their text, since a line break in one counts toward the line numbers.
fn number_other_columns<T: csv.Csv>(text: Str) -> Text {
  var header = csv.reader(text, ','), changes = List<csv.Change>()
  _ = header.next()
  for column, name in header.row {
    if not csv.column_names<T>().has(unicode.name_key(name)) {
      changes.push(:set(header.row_number, column, "{column} {name}"))
    }
  }

  csv.with_changes(text, csv.Writer.for_programs(','), changes) catch csv.MissingRow(_) {
    panic("the header is a row")
  }
}

// Returns each row with its line number. Columns are found by name, and extra ones are ignored.
pub fn read_rows<T: csv.Csv + Owned>(text: Str) -> List<(Int, T)> {
  numbered = number_other_columns<T>(text)
  var reader = csv.named_reader(numbered, ','), rows = List<(Int, T)>()
  reader.rename_columns(name => unicode.name_key(name))

  // Without this, an empty or wrong file would pass for one that has no records.
  for column in csv.column_names<T>() {
    if not reader.names.has(column) {
      fail BadLine { line: 1, problem: "there's no column named {column}" }
    }
  }

  while reader.next() {
    if reader.row.all(cell => cell.is_blank()) { continue }  // Spreadsheets leave such rows.
    rows.push((reader.line, reader.decode<T>(csv.RecordOptions { trim_cells: true })))
  }

  rows
}

pub fn read_loadings(text: Str) -> List<Loading> {
  read_rows<Loading>(text).map(((line, loading)) => Loading { ..loading, line })
}

pub fn read_tickets(text: Str) -> List<Ticket> {
  tickets = read_rows<Ticket>(text).map(((line, ticket)) => Ticket { ..ticket, line })

  var first_lines = Map<(Name, Name), Int>()
  for ticket in tickets {
    if first_lines.get((ticket.terminal, ticket.number)) is some(first_line) {
      problem = "ticket {ticket.number} from {ticket.terminal} is also on line {first_line}"
      fail BadLine { line: ticket.line, problem }
    }

    first_lines[(ticket.terminal, ticket.number)] = ticket.line
  }

  tickets
}
