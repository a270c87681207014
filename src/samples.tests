// Plain records for tests to start from.
import time
import ./accounts { Thresholds }
import ./lenders { Lender }
import ./pairing { Trip }
import ./records { Loading, Ticket }
import ./shrink { Shipment }
import ./values { Car, Name }

// These are the defaults of --max-bias and --leak-kg.
pub const usual = Thresholds { max_bias: 2, min_leak_kg: 300 }

pub fn name(text: Str) -> Name { Name.read(text) else panic("a name isn't blank") }

pub fn car(number: Int) -> Car { Car.read("CN {number}") else panic("that's a car") }

// Day 1 is 2026-10-01.
pub fn day(number: Int) -> time.Date {
  time.Date.of(2026, 9, 30)?.plus_days(number) else panic("that's a date")
}

pub fn loading(car_number: Int, on_day: Int) -> Loading {
  Loading {
    car: car(car_number),
    date: day(on_day),
    train: name("G1"),
    elevator: name("Rosetown"),
    grain: name("wheat"),
    grade: name("1 CWRS"),
    kg: 100_000,
    moisture: 14,
    dockage: 1,
  }
}

pub fn ticket(car_number: Int, on_day: Int) -> Ticket {
  Ticket {
    number: name("{car_number}-{on_day}"),
    car: car(car_number),
    date: day(on_day),
    terminal: name("Vancouver"),
    grain: name("wheat"),
    grade: name("1 CWRS"),
    kg: 99_000,
    moisture: 14,
    dockage: 1,
  }
}

// A car that's short by this much, none of which is moisture or cleaning.
pub fn shipment(
  short_kg: Int,
  loaded_kg: Int = 100_000,
  loaded: Int = 1,
  unloaded: Int = 8,
  train: Str = "G1",
  elevator: Str = "Rosetown",
  terminal: Str = "Vancouver",
  grain: Str = "wheat",
) -> Shipment {
  trip = Trip {
    loading: Loading {
      ..loading(1, loaded),
      train: name(train),
      elevator: name(elevator),
      grain: name(grain),
      kg: loaded_kg,
    },
    ticket: Ticket {
      ..ticket(1, unloaded),
      terminal: name(terminal),
      grain: name(grain),
      kg: loaded_kg - short_kg,
    },
  }

  Shipment { trip, moisture: 0, cleaning: 0 }
}

// Cars of 100,000 kg that were loaded and unloaded on these days, and are short by these amounts.
pub fn cars_on(
  loaded: Int,
  unloaded: Int,
  shortages: [Int],
  train: Str = "G1",
  grain: Str = "wheat",
) -> List<Shipment> {
  shortages.map(kg => shipment(kg, loaded: loaded, unloaded: unloaded, train: train, grain: grain))
}

// A steady train with this rate, which was loaded ten days before the sample cars.
pub fn lender(ppm: Int) -> Lender { Lender { train: name("G0"), loaded: day(-9), ppm } }
