// Shuffles the rows of both files, and expects each car's row of the CSV to stay as it is.
import random
import server/scenarios { write_file }
import ./carloads { Carload, write_carloads }
import ./command { no_shrink, read_sheet, with_files }
import ./draws { LossKg, UnloadingDay }
import ./fleet { Journeys, write_journeys }
import ./timetable { Departure, Lane, Run, Runs, write_runs }

fn expect_any_order_to_agree(seed: u64) {
  expected = read_sheet().sorted()
  var rng = random.new(seed)
  for _ in 0..4 {
    for file in ["loadings.csv", "tickets.csv"] {
      text = scenarios.read_file(file) else panic("it was written")
      var lines = text.lines()
      rng.shuffle(edit lines[1..])
      write_file(file, lines.join("\n"))
    }

    expect read_sheet().sorted() == expected
  }
}

// With so few loads, many cars have the same one.
table Load | kg: Int {
  half     | 50_000
  most     | 90_000
  full     | 100_000
}

// The car is 0.4% short, besides what it lost.
fn Load.car(self, unloaded: Int, lost_kg: Int) -> Carload {
  Carload { unloaded, short_kg: @kg / 250 + lost_kg, loaded_kg: @kg }
}

type Losses = List<(Load, UnloadingDay, LossKg)> where 1 <= it.size <= 3
type SoundLoads = List<Load> where 4 <= it.size <= 8

test "the order of the rows never changes a car's figures or its list" (
  losses: Losses,
  sound: SoundLoads,
  seed: u64,
) with scenarios {
  cars = losses.map(((load, unloaded, kg)) => load.car(unloaded, kg))
    + sound.map(load => load.car(12, 0))

  with_files(() => {
    write_carloads(cars, no_shrink)
    expect_any_order_to_agree(seed)
  })
}

test "the order of the rows changes nothing when cars come back and records are lost" (
  journeys: Journeys,
  seed: u64,
) with scenarios {
  with_files(() => {
    write_journeys(journeys)
    expect_any_order_to_agree(seed)
  })
}

test "the order of the rows changes nothing when trains borrow, unless two lenders have one date" (
  drawn: Runs,
  seed: u64,
) with scenarios {
  var runs = List<Run>(), lending = Set<(Lane, Departure)>()
  for run in drawn {
    if run.makeup == :steady {
      if lending.has((run.lane, run.leaves)) { continue }
      lending.add((run.lane, run.leaves))
    }

    runs.push(run)
  }

  with_files(() => {
    write_runs(runs)
    expect_any_order_to_agree(seed)
  })
}
