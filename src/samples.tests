// Plain records for tests to start from.
import time
import ./pairing { Trip }
import ./records { Loading, Ticket }
import ./shrink { Shipment }
import ./values { Car, Name }

pub fn name(text: Str) -> Name { Name.read(text) else panic("a name isn't blank") }

pub fn car(number: Int) -> Car { Car.read("CN {number}") else panic("that's a car") }

// Day 1 is 2026-10-01.
pub fn day(number: Int) -> time.Date {
  time.Date.of(2026, 9, 30)?.plus_days(number) else panic("that's a date")
}

pub fn loading(car_number: Int, on_day: Int) -> Loading {
  Loading {
    car: car(car_number),
    date: day(on_day),
    train: name("G1"),
    elevator: name("Rosetown"),
    grain: name("wheat"),
    grade: name("1 CWRS"),
    kg: 100_000,
    moisture: 14,
    dockage: 1,
  }
}

pub fn ticket(car_number: Int, on_day: Int) -> Ticket {
  Ticket {
    number: name("{car_number}-{on_day}"),
    car: car(car_number),
    date: day(on_day),
    terminal: name("Vancouver"),
    grain: name("wheat"),
    grade: name("1 CWRS"),
    kg: 99_000,
    moisture: 14,
    dockage: 1,
  }
}

// A car that's short by this much, none of which is moisture or cleaning.
pub fn shipment(short_kg: Int, loaded_kg: Int = 100_000) -> Shipment {
  trip = Trip {
    loading: Loading { ..loading(1, 1), kg: loaded_kg },
    ticket: Ticket { ..ticket(1, 8), kg: loaded_kg - short_kg },
  }

  Shipment { trip, moisture: 0, cleaning: 0 }
}
