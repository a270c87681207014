// Checks the wording and layout of the report's sections and of the CSV, on a few cars.
import server/scenarios { CommandResult, write_file }
import ./carloads { Carload, dated, write_carloads }
import ./command { one_ticket, railcars, usual_formulas, with_files }
import ./printout { sheet_header, table_rows }

test "the difference is divided by the formulas" with scenarios {
  with_files(() => {
    expect railcars().stdout.starts_with("""
      Weights of 1 paired car
                            kg  Value as loaded
      Loaded           100,000       $31,000.00
      Paid on           99,000       $30,690.00
      Difference         1,000          $310.00
        Moisture           100           $31.00
        Cleaning           495          $153.45
        Scale bias           0            $0.00
        Apparent loss      405          $125.55

      Trains
      Train  Grain  Loaded      Scales                 Cars  Shared  Bias kg  Loss kg  Finding
      G1     WHEAT  2026-10-05  ROSETOWN to VANCOUVER     1       -        0      405  too few cars to compare

      """)
  })
}

test "leaks are listed largest first, even without a price" with scenarios {
  cars = dated(5, 12, [1000, 1000, 1000, 1500])
    + [Carload { short_kg: 3000, loaded_grade: "3 CWRS", ticket_grade: "3 CWRS" }]
  with_files(() => {
    write_carloads(cars, usual_formulas)
    expect railcars().stdout.contains("""
      Cars that probably leaked
      Car   Train  Loaded      Terminal   Ticket  Unloaded    Leaked kg     Value
      CN 5  G1     2026-10-05  VANCOUVER  75      2026-10-12      2,010  no price
      CN 4  G1     2026-10-05  VANCOUVER  74      2026-10-12        502   $155.62
      Total: 2,512 kg, of which the priced cars are worth $155.62
      """)
    expect railcars("--leak-kg 2011").stdout.contains("probably leaked: none")
  })
}

test "a downgrade is listed if it's worth more than the fee, or has no price" with scenarios {
  with_files(() => {
    write_file("tickets.csv", one_ticket.replace("1 CWRS", "2 CWRS"))
    expect railcars("--appeal-fee 60").stdout.contains("""
      Grade changes worth appealing
      Car   Terminal   Ticket  Unloaded    Grain  Grade                 kg      Value
      CN 1  VANCOUVER  71      2026-10-12  WHEAT  1 CWRS to 2 CWRS  99,000  $1,435.50
      Total: $1,435.50, before fees of $60.00
      """)
    expect railcars("--appeal-fee 1500").stdout.contains("""
      Grade changes worth appealing: none
      Upgrades, and changes worth no more than the fee: 1
      """)

    write_file("tickets.csv", one_ticket.replace("1 CWRS", "Feed"))
    expect railcars().stdout.contains("""
      Grade changes that can't be valued
      Car   Terminal   Ticket  Unloaded    Grain  Grade               kg  No price for
      CN 1  VANCOUVER  71      2026-10-12  WHEAT  1 CWRS to FEED  99,000  FEED
      """)
  })
}

test "--csv prints each car's account, and says if records were left out" with scenarios {
  with_files(() => {
    row = "CN 1,G1,2026-10-05,VANCOUVER,71,2026-10-12,100000,99000,1000,100,495,0,405,,\n"
    expect railcars("--csv") == CommandResult { stdout: sheet_header + row }
    expect railcars("--csv --max-days 6") == CommandResult {
      stdout: sheet_header,
      stderr: "railcars: unpaired records left out: 2. Run without --csv to list them\n",
    }
  })
}

test "a terminal's text can't run as a formula in the spreadsheet" with scenarios {
  with_files(() => {
    write_file("tickets.csv", one_ticket.replace("Vancouver", "=A1"))
    expect railcars("--csv").stdout.contains("'=A1")
  })
}

test "records that can't be paired are listed" with scenarios {
  with_files(() => {
    expect railcars("--max-days 6").stdout.ends_with("""
      Tickets with no loading
      Line  Ticket  Car   Unloaded        kg  Why
         2  71      CN 1  2026-10-12  99,000  last loaded on 2026-10-05, too long before

      Loadings with no ticket
      Line  Car   Loaded      Train       kg
         2  CN 1  2026-10-05  G1     100,000

      """)
  })
}

test "each unpaired ticket is listed with its reason" with scenarios {
  usual = Carload { short_kg: 1000 }
  loads = [
    Carload { ..usual, car: 1 },
    Carload { ..usual, car: 1, unloaded: 16, has_loading: false },
    Carload { ..usual, car: 2 },
    Carload { ..usual, car: 3, has_loading: false },
    Carload { ..usual, car: 4, has_loading: false },
    Carload { ..usual, car: 2, has_ticket: false },
    Carload { ..usual, car: 3, grain: "oats", has_ticket: false },
  ]
  with_files(() => {
    write_carloads(loads, usual_formulas)
    expect railcars().stdout.ends_with("""
      Tickets with no loading
      Line  Ticket  Car   Unloaded        kg  Why
         2  71      CN 1  2026-10-12  99,000  another ticket also follows the loading on 2026-10-05
         3  72      CN 1  2026-10-16  99,000  another ticket also follows the loading on 2026-10-05
         4  73      CN 2  2026-10-12  99,000  more than one loading on or just before 2026-10-05
         5  74      CN 3  2026-10-12  99,000  loaded with OATS on 2026-10-05
         6  75      CN 4  2026-10-12  99,000  no earlier loading of this car

      Loadings with no ticket
      Line  Car   Loaded      Train       kg
         2  CN 1  2026-10-05  G1     100,000
         3  CN 2  2026-10-05  G1     100,000
         4  CN 2  2026-10-05  G1     100,000
         5  CN 3  2026-10-05  G1     100,000

      """)
  })
}

test "a train that shows no steady bias says why" with scenarios {
  (shortages, finding) =
    each(([1000, 2000, 3000], "cars disagree"), ([5000, 5000, 5000], "too large for scale bias"))
  with_files(() => {
    write_carloads(dated(5, 12, shortages), usual_formulas)
    [row] = table_rows(railcars().stdout, "Trains") else panic("there's one train")
    expect row.cell("Bias kg") == "0" and row.cell("Finding") == finding

    // The larger limit makes the second train's 4.4% believable.
    lenient = railcars("--max-bias 4.5").stdout
    expect not lenient.contains("too large")
  })
}
