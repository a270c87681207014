// Makes up a week's shipping, and checks that the records, the report and the CSV agree on it.
import server/scenarios
import ./carloads { Carload, car_at, write_carloads }
import ./command { railcars, read_sheet, usual_formulas, with_files }
import ./cross_checks { expect_lists_to_agree, expect_weights_to_add_up }
import ./draws { Fate, Grade, NoiseKg }
import ./printout { Row, appeals_title, column, numbers, table_rows, total_figures }

type Few = Int where 0 <= it <= 2
type Tonnes = Int where 90 <= it <= 100

data WeekCar { train: Few, day: Few, tonnes: Tonnes, noise: NoiseKg, fate: Fate, graded: Grade }

type WeekCars = List<WeekCar> where it.size <= 24

fn WeekCar.is_paired(self) -> Bool { @fate.has_loading and @fate.has_ticket }

// Each train has a bias of its own. The formulas take 100 kg and 0.5% of the ticket's weight.
fn WeekCar.ticket_kg(self) -> Int { @tonnes * (992 - 2 * @train) - @noise - @fate.lost_kg }

fn WeekCar.carload(self) -> Carload {
  Carload {
    short_kg: @tonnes * 1000 - @ticket_kg(),
    loaded_kg: @tonnes * 1000,
    loaded: 5 + @day,
    train: "G{@train}",
    ticket_grade: @graded.text,
    has_loading: @fate.has_loading,
    has_ticket: @fate.has_ticket,
  }
}

// These are the CSV's columns for the rows of the Weights table.
const weight_columns: List<Text> = [
  "loaded_kg", "ticket_kg", "difference_kg", "moisture_kg", "cleaning_kg", "scale_bias_kg",
  "apparent_loss_kg",
]

fn expect_totals_to_agree(printed: Str, sheet: [Row], paired: [WeekCar]) {
  expect_weights_to_add_up(printed)
  weights = table_rows(printed, "Weights of {paired.size} paired")
  expect numbers(weights, "kg") == weight_columns.map(heading => numbers(sheet, heading).sum())
  expect numbers(sheet, "loaded_kg").sum() == paired.sum(car => car.tonnes * 1000)
  expect numbers(sheet, "ticket_kg").sum() == paired.sum(car => car.ticket_kg())

  // Every car was loaded at 31 cents a kilogram.
  expect numbers(weights, "Value as loaded") == numbers(weights, "kg").map(kg => kg * 31)

  trains = table_rows(printed, "Trains")
  expect numbers(trains, "Cars").sum() == paired.size
  for train in trains {
    own_rows = sheet.filter(row => row.cell("train") == train.cell("Train"))
    expect train.number("Cars") == own_rows.size
    expect train.number("Bias kg") == numbers(own_rows, "scale_bias_kg").sum()
    expect train.number("Loss kg") == numbers(own_rows, "apparent_loss_kg").sum()
  }
}

fn expect_appeals_to_pay(printed: Str, cars: [WeekCar], fee_cents: Int) {
  var expected = List<(Text, Int)>()
  for at, car in cars {
    cents = (car.ticket_kg() * (31_000 - car.graded.cents_per_tonne) + 500) / 1000
    if car.is_paired() and cents > fee_cents { expected.push((car_at(at), cents)) }
  }

  rows = table_rows(printed, appeals_title)
  values = numbers(rows, "Value")
  expect rows.map(row => (row.cell("Car"), row.number("Value"))).sorted() == expected.sorted()
  expect values.reversed().is_sorted()
  if rows.is_empty() { return }

  expect total_figures(printed, appeals_title) == [values.sum(), fee_cents * rows.size]
}

fn names_where(cars: [WeekCar], is_wanted: fn(WeekCar) -> Bool) -> List<Text> {
  List
    .filled_by(cars.size, at => at)
    .filter(at => is_wanted(cars[at]))
    .map(at => car_at(at))
    .sorted()
}

test "the report adds up, agrees with the CSV and leaves out no record" (drawn: WeekCars)
    with scenarios {
  // These give the first train a sound majority more often, so that most runs have leaks.
  plain = WeekCar { train: 0, day: 0, tonnes: 95, noise: 0, fate: :sound, graded: :first }
  cars = drawn + List.filled(6, plain)
  with_files(() => {
    write_carloads(cars.map(car => car.carload()), usual_formulas)

    // A downgrade is worth more than this fee from about 95 tonnes up.
    printed = railcars("--appeal-fee 1360").stdout
    sheet = read_sheet()

    expect_totals_to_agree(printed, sheet, cars.filter(car => car.is_paired()))
    gainers = names_where(cars, car => car.fate == :gained)
    expect expect_lists_to_agree(printed, sheet).all(car => not gainers.has(car))
    expect_appeals_to_pay(printed, cars, 136_000)

    expect sheet.all(row => row.cell("ticket") == row.cell("car").replace("CN ", "7"))
    expect column(sheet, "car").sorted() == names_where(cars, car => car.is_paired())
    expect column(table_rows(printed, "Tickets with no loading"), "Car").sorted()
      == names_where(cars, car => not car.fate.has_loading)
    expect column(table_rows(printed, "Loadings with no ticket"), "Car").sorted()
      == names_where(cars, car => not car.fate.has_ticket)
  })
}
