// Writes made-up carloads to the loadings and tickets files, as the two offices would.
import server/scenarios { write_file }
import /src/samples { day }
import ./command

// One trip of one car. Day 1 is 2026-10-01.
pub data Carload {
  short_kg: Int,
  loaded_kg: Int = 100_000,
  loaded: Int = 5,
  unloaded: Int = 12,
  car: Int? = none,  // Without this, the cars are numbered from 1 in the order of their list.
  train: Text = "G1",
  elevator: Text = "Rosetown",
  terminal: Text = "Vancouver",
  grain: Text = "wheat",
  loaded_grade: Text = "1 CWRS",
  ticket_grade: Text = "1 CWRS",
  has_loading: Bool = true,
  has_ticket: Bool = true,
}

// Cars that were loaded and unloaded on these days, and are short by these amounts.
pub fn dated(loaded: Int, unloaded: Int, shortages: [Int]) -> List<Carload> {
  shortages.map(short_kg => Carload { short_kg, loaded, unloaded })
}

// The name of the car at this place in a list, if it has no number of its own.
pub fn car_at(at: Int) -> Text { "CN {at + 1}" }

// The tickets are numbered 71, 72 and so on: a 7, and then the carload's number in the list.
pub fn write_carloads(loads: [Carload], formulas: Str) {
  var loadings = Text(command.loadings_header), tickets = Text(command.tickets_header)
  for at, load in loads {
    car = load.car.map(number => "CN {number}") else car_at(at)
    if load.has_loading {
      loadings += "{car},{day(load.loaded)},{load.train},{load.elevator},{load.grain},"
        + "{load.loaded_grade},{load.loaded_kg},14,1\n"
    }

    if load.has_ticket {
      tickets += "7{at + 1},{car},{day(load.unloaded)},{load.terminal},{load.grain},"
        + "{load.ticket_grade},{load.loaded_kg - load.short_kg},14,1\n"
    }
  }

  write_file("loadings.csv", loadings)
  write_file("tickets.csv", tickets)
  write_file("formulas.txt", formulas)
}
