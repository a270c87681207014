const loading_header = "car,date,train,elevator,grain,grade,kg,moisture,dockage\n"
const ticket_header = "ticket,car,date,terminal,grain,grade,kg,moisture,dockage\n"

test "a spreadsheet's export is read, whatever its columns' order and case" {
  text = "\u{feff}KG, Car ,Date,Train,Elevator,Grain,Grade,Moisture,Dockage,Seal\r\n"
    + ",,,,,,,,,\r\n"
    + "91500, cpwx 012,2026-10-05,G1,Rosetown,wheat,1 CWRS,14.25,1.5,A77\r\n"
  [loading] = read_loadings(text) else panic("there's one loading")
  expect "{loading.line} {loading.car} {loading.date} {loading.kg} {loading.moisture}"
    == "3 CPWX 12 2026-10-05 91500 14.25"
}

test "a cell that's out of range is refused with its line" {
  cells =
    each("0,14,1", "-5,14,1", "91.5,14,1", "1000001,14,1", "91500,100,1", "91500,14,-1", "91500,,1")
  expect read_loadings(
    "{loading_header}CN 1,2026-10-05,G1,E,wheat,1,{cells}\n"
  ) fails csv.RecordError { line: 2, .. }
}

test "a file without the columns is refused, even if it has no rows" {
  expect read_loadings(each("", ticket_header)) fails BadLine { line: 1, .. }
  expect read_loadings(loading_header).is_empty()
}

test "columns that are ignored can share a name, but one that's read can't" {
  row = "CN 1,2026-10-05,G1,E,wheat,1,90000,14,1,5,6\n"
  expect read_loadings("{loading_header.trim()},Seal,{each("Seal", "seal")}\n{row}").size == 1
  expect read_loadings(
    "{loading_header.trim()},Seal,{each("kg", "KG")}\n{row}"
  ) fails csv.ParseError { kind: :duplicate_column, .. }
}

test "a terminal can't use a ticket number twice, but two terminals can" {
  first = "{ticket_header}77,CN 1,2026-10-12,North,wheat,1,90000,14,1\n"
  expect read_tickets("{first}77,CN 2,2026-10-12,South,wheat,1,0,14,1\n").size == 2
  expect read_tickets("{first}77,CN 2,2026-10-12,north,wheat,1,0,14,1\n") fails BadLine {
    line: 3,
    problem: "ticket 77 from NORTH is also on line 2",
  }
}

table Filler  | cells: Str                                 | lines: Int | is_record: Bool {
  record      | "CN 1,2026-10-05,G1,E,wheat,1,90000,14,1," | 1          | true
  long_note   | "CN 1,2026-10-05,G1,E,wheat,1,90000,14,1,\"a\nb\"" | 2  | true
  empty_line  | ""                                         | 1          | false
  empty_cells | ",,,,, ,,,,"                               | 1          | false
}

test "every row is read or refused, with the line that it starts on" (
  rows: List<Filler>,
  is_from_windows: Bool,
) {
  ending = if is_from_windows { "\r\n" } else { "\n" }
  var text = "{loading_header.trim()},note{ending}", next_line = 2, expected = List<Int>()
  for row in rows {
    if row.is_record { expected.push(next_line) }
    text += "{row.cells}{ending}"
    next_line += row.lines
  }

  expect read_loadings(text).map(loading => loading.line) == expected

  // A row with a single cell filled in isn't mistaken for a blank one.
  _ = read_loadings("{text},,,,,,90000,,,") catch csv.RecordError(refusal) {
    expect refusal.line == next_line
    return
  }

  panic("the row wasn't refused")
}

table Heading | cell: Str           | line_breaks: Int {
  blank       | ""                  | 0
  seal        | "Seal"              | 0
  shouted     | " SEAL"             | 0
  skipped     | "line"              | 0
  wrapped     | "\"Seal,\nnumber\"" | 1
}

test "other columns change nothing, whatever they're called" (
  before: List<Heading>,
  after: List<Heading>,
) {
  row = "CN 1,2026-10-05,G1,E,wheat,1,90000,14,1"
  [plain] = read_loadings(loading_header + row) else panic("there's one loading")

  header = before.map(heading => "{heading.cell},").join("")
    + loading_header.trim()
    + after.map(heading => ",{heading.cell}").join("")
  line = 2 + (before + after).sum(heading => heading.line_breaks)
  expect read_loadings("{header}\n{"7,".repeat(before.size)}{row}{",7".repeat(after.size)}")
    == [Loading { ..plain, line }]
}
