// Makes up two months of long and short trains.
import server/scenarios { write_file }
import ./carloads { Carload, write_carloads }
import ./command { no_shrink }
import ./draws { OddKg }

pub table Lane | elevator: Str | terminal: Str | grain: Str {
  usual        | "KYLE"        | "VANCOUVER"   | "WHEAT"
  other_grain  | "KYLE"        | "VANCOUVER"   | "CANOLA"
  other_origin | "ESTON"       | "VANCOUVER"   | "WHEAT"
  other_port   | "KYLE"        | "RUPERT"      | "WHEAT"
}

// These make ties likely, and gaps of 59 to 62 days.
pub table Departure | day: Int {
  first             | 1
  second            | 2
  late              | 61
  later             | 62
  last              | 63
}

pub table Makeup | cars: Int | extra_kg: Int | spread_kg: Int {
  one_car        | 1         | 0             | 0
  two_cars       | 2         | 0             | 2000
  steady         | 3         | 0             | 0
  unsteady       | 3         | 0             | 400
  too_large      | 3         | 3000          | 0
}

pub type SharedKg = Int where -900 <= it <= 900

pub data Run { lane: Lane, leaves: Departure, makeup: Makeup, shared_kg: SharedKg, odd_kg: OddKg }

pub type Runs = List<Run> where it.size <= 12

// A long train's loads are round, so that its rate is `shared_kg` in 100,000.
pub fn Run.load_kg(self) -> Int {
  if @makeup.cars < 3 { 90_000 + 7 * @odd_kg } else { 100_000 }
}

pub fn Run.short_kg(self, car: Int) -> Int {
  @shared_kg + @makeup.extra_kg + car * @makeup.spread_kg
}

// A run is named for its place in the list, and its cars arrive a day apart.
fn Run.carloads(self, at: Int) -> List<Carload> {
  List.filled_by(@makeup.cars, car => Carload {
    short_kg: @short_kg(car),
    loaded_kg: @load_kg(),
    loaded: @leaves.day,
    unloaded: @leaves.day + 7 + car,
    car: at * 3 + car,
    train: "T{at}",
    elevator: @lane.elevator,
    terminal: @lane.terminal,
    grain: @lane.grain,
    loaded_grade: "2 CWRS",
    ticket_grade: "2 CWRS",
  })
}

// A run of fewer than `min_cars` has no records, and the other runs' rows stay as they would be.
pub fn write_runs(runs: [Run], min_cars: Int = 1) {
  var loads = List<Carload>()
  for at, run in runs {
    is_recorded = run.makeup.cars >= min_cars
    for load in run.carloads(at) {
      loads.push(Carload { ..load, has_loading: is_recorded, has_ticket: is_recorded })
    }
  }

  write_carloads(loads, no_shrink)
  write_file("prices.csv", "{command.usual_prices}canola,2 CWRS,651.37\n")
}
