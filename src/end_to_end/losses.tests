// Checks which cars are named as leaks, in the second list and as gains to check.
import server/scenarios
import ./carloads { Carload, car_at, dated, write_carloads }
import ./command { no_shrink, railcars, read_sheet, with_files }
import ./cross_checks { expect_list_to_agree, expect_lists_to_agree }
import ./draws { LossKg, NoiseKg, UnloadingDay }
import ./printout { Row, gains_title }

test "a train's name can come back on the Thursday without making leaks" with scenarios {
  with_files(() => {
    write_carloads(dated(5, 12, [400; 5]) + dated(8, 15, [1000; 4]), no_shrink)
    printed = railcars().stdout
    expect printed.starts_with("Weights of 9 paired cars")
    expect printed.contains("Cars that probably leaked: none")
  })
}

test "a train's name can be used twice in a day without making leaks" with scenarios {
  cars = dated(5, 12, [400; 5]) + dated(5, 15, [1000; 4])
  with_files(() => {
    write_carloads(cars, no_shrink)
    expect railcars().stdout.contains("Cars that probably leaked: none")
  })
}

test "a car that lost 30 tonnes is named, though it was loaded late and arrived alone"
    with scenarios {
  cars = dated(5, 12, [400; 8]) + dated(6, 12, [400]) + dated(6, 16, [30_400])
  with_files(() => {
    write_carloads(cars, no_shrink)
    expect railcars().stdout.contains(
      """
        Cars that probably leaked: none

        Losses that can't be told from a shared difference
        Car    Train  Loaded      Terminal   Ticket  Unloaded    Lost kg      Value
        CN 10  G1     2026-10-06  VANCOUVER  710     2026-10-16   30,000  $9,300.00
        Total: 30,000 kg, worth $9,300.00

        Grade changes
        """.trim()
    )
  })
}

test "two cars that lost tonnes are named, though they're most of their loading day"
    with scenarios {
  with_files(() => {
    write_carloads(dated(5, 12, [400; 7]) + dated(6, 12, [400, 5400, 20_400]), no_shrink)
    printed = railcars().stdout
    expect printed.contains("CN 9 ") and printed.contains("CN 10 ")
  })
}

type LoadingDay = Int where 5 <= it <= 8
type LargeLossKg = Int where 3000 <= it <= 99_000
type Losers = List<(LoadingDay, UnloadingDay, LargeLossKg)> where it.size <= 4
type Others = List<(LoadingDay, UnloadingDay, NoiseKg)> where it.size <= 8

test "whatever their days, the cars that lost tonnes are named once, and no others are" (
  losers: Losers,
  others: Others,
) with scenarios {
  // The last five make sure that most of the train is sound.
  cars = losers.map(((loaded, unloaded, kg)) => Carload { loaded, unloaded, short_kg: 400 + kg })
    + others.map(((loaded, unloaded, kg)) => Carload { loaded, unloaded, short_kg: 400 + kg })
    + dated(5, 12, [400; 5])
  with_files(() => {
    write_carloads(cars, no_shrink)
    printed = railcars().stdout
    for at in 0..cars.size {
      expect printed.count("{car_at(at)} ") == Int(at < losers.size)
    }

    expect expect_lists_to_agree(printed, read_sheet()).size == losers.size
  })
}

type AnyTonnes = Int where 20 <= it <= 110
type OddLosers = List<(LoadingDay, UnloadingDay, AnyTonnes, LossKg)> where it.size <= 4
type ShortKg = Int where -500 <= it <= 5000
type Diverted = List<ShortKg> where it.size <= 2

test "a loss is named from half a tonne of any load, or two tonnes on the way to another port" (
  losers: OddLosers,
  others: Others,
  diverted: Diverted,
) with scenarios {
  odd_cars = losers.map(((loaded, unloaded, tonnes, kg)) => {
    Carload { loaded, unloaded, short_kg: 400 + kg, loaded_kg: tonnes * 1000 }
  })

  cars = odd_cars
    + diverted.map(short_kg => Carload { short_kg, terminal: "Rupert" })
    + others.map(((loaded, unloaded, kg)) => Carload { loaded, unloaded, short_kg: 400 + kg })
    + dated(5, 12, [400; 5])
  expected = List
    .filled_by(losers.size + diverted.size, at => at)
    .filter(at => at < losers.size or cars[at].short_kg >= 2000)
    .map(at => car_at(at))
  with_files(() => {
    write_carloads(cars, no_shrink)
    printed = railcars().stdout
    expect expect_lists_to_agree(printed, read_sheet()) == expected.sorted()
  })
}

// A car is 400 kg short, less what its ticket is out by. That's near the limit, or far beyond it.
type SlipKg = Int where -3000 <= it <= 3000 or 890_000 <= it <= 900_000
type Slips = List<(UnloadingDay, SlipKg, Bool)> where it.size <= 8

fn large_gain(row: Row) -> Int? {
  gain = -row.number("apparent_loss_kg")
  if gain >= 2000 { gain } else { none }
}

test "every gain of two tonnes in the period's totals is pointed out, and no other" (
  slips: Slips,
  last_day: UnloadingDay,
) with scenarios {
  cars = dated(5, 12, [400; 3]) + slips.map(((unloaded, kg, is_diverted)) => {
    terminal = if is_diverted { "Rupert" } else { "Vancouver" }
    Carload { unloaded, short_kg: 400 - kg, terminal }
  })

  with_files(() => {
    write_carloads(cars, no_shrink)
    for period in ["", "--from 2026-10-01 --to 2026-10-{last_day}"] {
      printed = railcars(period).stdout
      ran = railcars("{period} --csv")
      sheet = printout.sheet_rows(ran.stdout)
      gains = sheet.filter_map(row => large_gain(row))
      if gains.is_empty() {
        expect not printed.contains(gains_title) and ran.stderr.is_empty()
      } else {
        _ = expect_list_to_agree(printed, gains_title, "Gained kg", sheet, large_gain)
        expect ran.stderr
          == "railcars: gains to check: {gains.size}. Run without --csv to list them\n"
      }
    }
  })
}
