// These tests run the real main on a simulated machine.
import server/scenarios { CommandResult, write_file }
import ./end_to_end/carloads { Carload, car_at, dated, write_carloads }
import ./end_to_end/command {
  no_shrink, one_ticket, railcars, read_sheet, usual_formulas, with_files,
}
import ./end_to_end/cross_checks {
  expect_list_to_agree, expect_lists_to_agree, expect_weights_to_add_up,
}
import ./end_to_end/draws { Fate, Grade, LossKg, NoiseKg, UnloadingDay }
import ./end_to_end/printout {
  Row, appeals_title, column, gains_title, numbers, sheet_header, table_rows, total_figures,
}

test "the difference is divided by the formulas" with scenarios {
  with_files(() => {
    expect railcars().stdout.starts_with("""
      Weights of 1 paired car
                            kg  Value as loaded
      Loaded           100,000       $31,000.00
      Paid on           99,000       $30,690.00
      Difference         1,000          $310.00
        Moisture           100           $31.00
        Cleaning           495          $153.45
        Scale bias           0            $0.00
        Apparent loss      405          $125.55

      Trains
      Train  Grain  Loaded      Scales                 Cars  Shared  Bias kg  Loss kg  Finding
      G1     WHEAT  2026-10-05  ROSETOWN to VANCOUVER     1       -        0      405  too few cars to compare

      """)
  })
}

test "leaks are listed largest first, even without a price" with scenarios {
  cars = dated(5, 12, [1000, 1000, 1000, 1500])
    + [Carload { short_kg: 3000, loaded_grade: "3 CWRS", ticket_grade: "3 CWRS" }]
  with_files(() => {
    write_carloads(cars, usual_formulas)
    expect railcars().stdout.contains("""
      Cars that probably leaked
      Car   Train  Loaded      Terminal   Ticket  Unloaded    Leaked kg     Value
      CN 5  G1     2026-10-05  VANCOUVER  75      2026-10-12      2,010  no price
      CN 4  G1     2026-10-05  VANCOUVER  74      2026-10-12        502   $155.62
      Total: 2,512 kg, of which the priced cars are worth $155.62
      """)
    expect railcars("--leak-kg 2011").stdout.contains("probably leaked: none")
  })
}

test "a downgrade is listed if it's worth more than the fee, or has no price" with scenarios {
  with_files(() => {
    write_file("tickets.csv", one_ticket.replace("1 CWRS", "2 CWRS"))
    expect railcars("--appeal-fee 60").stdout.contains("""
      Grade changes worth appealing
      Car   Terminal   Ticket  Unloaded    Grain  Grade                 kg      Value
      CN 1  VANCOUVER  71      2026-10-12  WHEAT  1 CWRS to 2 CWRS  99,000  $1,435.50
      Total: $1,435.50, before fees of $60.00
      """)
    expect railcars("--appeal-fee 1500").stdout.contains("""
      Grade changes worth appealing: none
      Upgrades, and changes worth no more than the fee: 1
      """)

    write_file("tickets.csv", one_ticket.replace("1 CWRS", "Feed"))
    expect railcars().stdout.contains("""
      Grade changes that can't be valued
      Car   Terminal   Ticket  Unloaded    Grain  Grade               kg  No price for
      CN 1  VANCOUVER  71      2026-10-12  WHEAT  1 CWRS to FEED  99,000  FEED
      """)
  })
}

test "--csv prints each car's account, and says if records were left out" with scenarios {
  with_files(() => {
    row = "CN 1,G1,2026-10-05,VANCOUVER,71,2026-10-12,100000,99000,1000,100,495,0,405,,\n"
    expect railcars("--csv") == CommandResult { stdout: sheet_header + row }
    expect railcars("--csv --max-days 6") == CommandResult {
      stdout: sheet_header,
      stderr: "railcars: unpaired records left out: 2. Run without --csv to list them\n",
    }
  })
}

test "a terminal's text can't run as a formula in the spreadsheet" with scenarios {
  with_files(() => {
    write_file("tickets.csv", one_ticket.replace("Vancouver", "=A1"))
    expect railcars("--csv").stdout.contains("'=A1")
  })
}

test "records that can't be paired are listed" with scenarios {
  with_files(() => {
    expect railcars("--max-days 6").stdout.ends_with("""
      Tickets with no loading
      Line  Ticket  Car   Unloaded        kg  Why
         2  71      CN 1  2026-10-12  99,000  last loaded on 2026-10-05, too long before

      Loadings with no ticket
      Line  Car   Loaded      Train       kg
         2  CN 1  2026-10-05  G1     100,000

      """)
  })
}

test "each unpaired ticket is listed with its reason" with scenarios {
  usual = Carload { short_kg: 1000 }
  loads = [
    Carload { ..usual, car: 1 },
    Carload { ..usual, car: 1, unloaded: 16, has_loading: false },
    Carload { ..usual, car: 2 },
    Carload { ..usual, car: 3, has_loading: false },
    Carload { ..usual, car: 4, has_loading: false },
    Carload { ..usual, car: 2, has_ticket: false },
    Carload { ..usual, car: 3, grain: "oats", has_ticket: false },
  ]
  with_files(() => {
    write_carloads(loads, usual_formulas)
    expect railcars().stdout.ends_with("""
      Tickets with no loading
      Line  Ticket  Car   Unloaded        kg  Why
         2  71      CN 1  2026-10-12  99,000  another ticket also follows the loading on 2026-10-05
         3  72      CN 1  2026-10-16  99,000  another ticket also follows the loading on 2026-10-05
         4  73      CN 2  2026-10-12  99,000  more than one loading on or just before 2026-10-05
         5  74      CN 3  2026-10-12  99,000  loaded with OATS on 2026-10-05
         6  75      CN 4  2026-10-12  99,000  no earlier loading of this car

      Loadings with no ticket
      Line  Car   Loaded      Train       kg
         2  CN 1  2026-10-05  G1     100,000
         3  CN 2  2026-10-05  G1     100,000
         4  CN 2  2026-10-05  G1     100,000
         5  CN 3  2026-10-05  G1     100,000

      """)
  })
}

test "a train's name can come back on the Thursday without making leaks" with scenarios {
  with_files(() => {
    write_carloads(dated(5, 12, [400; 5]) + dated(8, 15, [1000; 4]), no_shrink)
    printed = railcars().stdout
    expect printed.starts_with("Weights of 9 paired cars")
    expect printed.contains("Cars that probably leaked: none")
  })
}

test "a train's name can be used twice in a day without making leaks" with scenarios {
  cars = dated(5, 12, [400; 5]) + dated(5, 15, [1000; 4])
  with_files(() => {
    write_carloads(cars, no_shrink)
    expect railcars().stdout.contains("Cars that probably leaked: none")
  })
}

test "a car that lost 30 tonnes is named, though it was loaded late and arrived alone"
    with scenarios {
  cars = dated(5, 12, [400; 8]) + dated(6, 12, [400]) + dated(6, 16, [30_400])
  with_files(() => {
    write_carloads(cars, no_shrink)
    expect railcars().stdout.contains(
      """
        Cars that probably leaked: none

        Losses that can't be told from a shared difference
        Car    Train  Loaded      Terminal   Ticket  Unloaded    Lost kg      Value
        CN 10  G1     2026-10-06  VANCOUVER  710     2026-10-16   30,000  $9,300.00
        Total: 30,000 kg, worth $9,300.00

        Grade changes
        """.trim()
    )
  })
}

test "so are two that lost tonnes, of the three that were loaded last" with scenarios {
  with_files(() => {
    write_carloads(dated(5, 12, [400; 7]) + dated(6, 12, [400, 5400, 20_400]), no_shrink)
    printed = railcars().stdout
    expect printed.contains("CN 9 ") and printed.contains("CN 10 ")
  })
}

type LoadingDay = Int where 5 <= it <= 8
type LargeLossKg = Int where 3000 <= it <= 99_000
type Losers = List<(LoadingDay, UnloadingDay, LargeLossKg)> where it.size <= 4
type Others = List<(LoadingDay, UnloadingDay, NoiseKg)> where it.size <= 8

test "whatever their days, the cars that lost tonnes are named once, and no others are" (
  losers: Losers,
  others: Others,
) with scenarios {
  // The last five make sure that most of the train is sound.
  cars = losers.map(((loaded, unloaded, kg)) => Carload { loaded, unloaded, short_kg: 400 + kg })
    + others.map(((loaded, unloaded, kg)) => Carload { loaded, unloaded, short_kg: 400 + kg })
    + dated(5, 12, [400; 5])
  with_files(() => {
    write_carloads(cars, no_shrink)
    printed = railcars().stdout
    for at in 0..cars.size {
      expect printed.count("{car_at(at)} ") == Int(at < losers.size)
    }

    expect expect_lists_to_agree(printed, read_sheet()).size == losers.size
  })
}

type AnyTonnes = Int where 20 <= it <= 110
type OddLosers = List<(LoadingDay, UnloadingDay, AnyTonnes, LossKg)> where it.size <= 4
type ShortKg = Int where -500 <= it <= 5000
type Diverted = List<ShortKg> where it.size <= 2

test "so are those that lost half a tonne of any load, or two tonnes on the way to another port" (
  losers: OddLosers,
  others: Others,
  diverted: Diverted,
) with scenarios {
  odd_cars = losers.map(((loaded, unloaded, tonnes, kg)) => {
    Carload { loaded, unloaded, short_kg: 400 + kg, loaded_kg: tonnes * 1000 }
  })

  cars = odd_cars
    + diverted.map(short_kg => Carload { short_kg, terminal: "Rupert" })
    + others.map(((loaded, unloaded, kg)) => Carload { loaded, unloaded, short_kg: 400 + kg })
    + dated(5, 12, [400; 5])
  expected = List
    .filled_by(losers.size + diverted.size, at => at)
    .filter(at => at < losers.size or cars[at].short_kg >= 2000)
    .map(at => car_at(at))
  with_files(() => {
    write_carloads(cars, no_shrink)
    printed = railcars().stdout
    expect expect_lists_to_agree(printed, read_sheet()) == expected.sorted()
  })
}

// A car is 400 kg short, less what its ticket is out by. That's near the limit, or far beyond it.
type SlipKg = Int where -3000 <= it <= 3000 or 890_000 <= it <= 900_000
type Slips = List<(UnloadingDay, SlipKg, Bool)> where it.size <= 8

fn large_gain(row: Row) -> Int? {
  gain = -row.number("apparent_loss_kg")
  if gain >= 2000 { gain } else { none }
}

test "every gain of two tonnes in the period's totals is pointed out, and no other" (
  slips: Slips,
  last_day: UnloadingDay,
) with scenarios {
  cars = dated(5, 12, [400; 3]) + slips.map(((unloaded, kg, is_diverted)) => {
    terminal = if is_diverted { "Rupert" } else { "Vancouver" }
    Carload { unloaded, short_kg: 400 - kg, terminal }
  })

  with_files(() => {
    write_carloads(cars, no_shrink)
    for period in ["", "--from 2026-10-01 --to 2026-10-{last_day}"] {
      printed = railcars(period).stdout
      ran = railcars("{period} --csv")
      sheet = printout.sheet_rows(ran.stdout)
      gains = sheet.filter_map(row => large_gain(row))
      if gains.is_empty() {
        expect not printed.contains(gains_title) and ran.stderr.is_empty()
      } else {
        _ = expect_list_to_agree(printed, gains_title, "Gained kg", sheet, large_gain)
        expect ran.stderr
          == "railcars: gains to check: {gains.size}. Run without --csv to list them\n"
      }
    }
  })
}

test "a train that shows no steady bias says why" with scenarios {
  (shortages, finding) =
    each(([1000, 2000, 3000], "cars disagree"), ([5000, 5000, 5000], "too large for scale bias"))
  with_files(() => {
    write_carloads(dated(5, 12, shortages), usual_formulas)
    [row] = table_rows(railcars().stdout, "Trains") else panic("there's one train")
    expect row.cell("Bias kg") == "0" and row.cell("Finding") == finding

    // The larger limit makes the second train's 4.4% believable.
    lenient = railcars("--max-bias 4.5").stdout
    expect not lenient.contains("too large")
  })
}

// What follows makes up a week's shipping, and reads back what the command prints about it.
type Few = Int where 0 <= it <= 2
type Tonnes = Int where 90 <= it <= 100

data WeekCar { train: Few, day: Few, tonnes: Tonnes, noise: NoiseKg, fate: Fate, graded: Grade }

type WeekCars = List<WeekCar> where it.size <= 24

fn WeekCar.is_paired(self) -> Bool { @fate.has_loading and @fate.has_ticket }

// Each train has a bias of its own. The formulas take 100 kg and 0.5% of the ticket's weight.
fn WeekCar.ticket_kg(self) -> Int { @tonnes * (992 - 2 * @train) - @noise - @fate.lost_kg }

fn WeekCar.carload(self) -> Carload {
  Carload {
    short_kg: @tonnes * 1000 - @ticket_kg(),
    loaded_kg: @tonnes * 1000,
    loaded: 5 + @day,
    train: "G{@train}",
    ticket_grade: @graded.text,
    has_loading: @fate.has_loading,
    has_ticket: @fate.has_ticket,
  }
}

// These are the CSV's columns for the rows of the Weights table.
const weight_columns: List<Text> = [
  "loaded_kg", "ticket_kg", "difference_kg", "moisture_kg", "cleaning_kg", "scale_bias_kg",
  "apparent_loss_kg",
]

fn expect_totals_to_agree(printed: Str, sheet: [Row], paired: [WeekCar]) {
  expect_weights_to_add_up(printed)
  weights = table_rows(printed, "Weights of {paired.size} paired")
  expect numbers(weights, "kg") == weight_columns.map(heading => numbers(sheet, heading).sum())
  expect numbers(sheet, "loaded_kg").sum() == paired.sum(car => car.tonnes * 1000)
  expect numbers(sheet, "ticket_kg").sum() == paired.sum(car => car.ticket_kg())

  // Every car was loaded at 31 cents a kilogram.
  expect numbers(weights, "Value as loaded") == numbers(weights, "kg").map(kg => kg * 31)

  trains = table_rows(printed, "Trains")
  expect numbers(trains, "Cars").sum() == paired.size
  for train in trains {
    own_rows = sheet.filter(row => row.cell("train") == train.cell("Train"))
    expect train.number("Cars") == own_rows.size
    expect train.number("Bias kg") == numbers(own_rows, "scale_bias_kg").sum()
    expect train.number("Loss kg") == numbers(own_rows, "apparent_loss_kg").sum()
  }
}

fn expect_appeals_to_pay(printed: Str, cars: [WeekCar], fee_cents: Int) {
  var expected = List<(Text, Int)>()
  for at, car in cars {
    cents = (car.ticket_kg() * (31_000 - car.graded.cents_per_tonne) + 500) / 1000
    if car.is_paired() and cents > fee_cents { expected.push((car_at(at), cents)) }
  }

  rows = table_rows(printed, appeals_title)
  values = numbers(rows, "Value")
  expect rows.map(row => (row.cell("Car"), row.number("Value"))).sorted() == expected.sorted()
  expect values.reversed().is_sorted()
  if rows.is_empty() { return }

  expect total_figures(printed, appeals_title) == [values.sum(), fee_cents * rows.size]
}

fn names_where(cars: [WeekCar], is_wanted: fn(WeekCar) -> Bool) -> List<Text> {
  List
    .filled_by(cars.size, at => at)
    .filter(at => is_wanted(cars[at]))
    .map(at => car_at(at))
    .sorted()
}

test "the report adds up, agrees with the CSV and leaves out no record" (drawn: WeekCars)
    with scenarios {
  // These give the first train a sound majority more often, so that most runs have leaks.
  plain = WeekCar { train: 0, day: 0, tonnes: 95, noise: 0, fate: :sound, graded: :first }
  cars = drawn + List.filled(6, plain)
  with_files(() => {
    write_carloads(cars.map(car => car.carload()), usual_formulas)

    // A downgrade is worth more than this fee from about 95 tonnes up.
    printed = railcars("--appeal-fee 1360").stdout
    sheet = read_sheet()

    expect_totals_to_agree(printed, sheet, cars.filter(car => car.is_paired()))
    gainers = names_where(cars, car => car.fate == :gained)
    expect expect_lists_to_agree(printed, sheet).all(car => not gainers.has(car))
    expect_appeals_to_pay(printed, cars, 136_000)

    expect sheet.all(row => row.cell("ticket") == row.cell("car").replace("CN ", "7"))
    expect column(sheet, "car").sorted() == names_where(cars, car => car.is_paired())
    expect column(table_rows(printed, "Tickets with no loading"), "Car").sorted()
      == names_where(cars, car => not car.fate.has_loading)
    expect column(table_rows(printed, "Loadings with no ticket"), "Car").sorted()
      == names_where(cars, car => not car.fate.has_ticket)
  })
}
