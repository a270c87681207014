// Makes up a few weeks in which a small fleet of cars can come back at any time.
import ./carloads { Carload, write_carloads }
import ./command { usual_formulas }
import ./draws { Fate, Grade, OddKg }

pub type FleetNumber = Int where 1 <= it <= 8
pub type StartDay = Int where 1 <= it <= 14
pub type TripDays = Int where 0 <= it <= 7

pub data Journey {
  car: FleetNumber,
  day: StartDay,
  days: TripDays,
  odd_kg: OddKg,
  fate: Fate,
  has_price: Bool,
  graded: Grade,
}

pub type Journeys = List<Journey> where it.size <= 16

pub fn Journey.kg(self) -> Int { 95_000 + @odd_kg }

// At $295.50 a tonne, most weights have to be rounded.
pub fn Journey.cents(self) -> Int {
  if @has_price { (@kg() * 29_550 + 500) / 1000 } else { 0 }
}

fn Journey.carload(self) -> Carload {
  Carload {
    short_kg: 1001 + @fate.lost_kg,
    loaded_kg: @kg(),
    loaded: @day,
    unloaded: @day + @days,
    car: @car,
    loaded_grade: if @has_price { "2 CWRS" } else { "Feed" },
    ticket_grade: @graded.text,
    has_loading: @fate.has_loading,
    has_ticket: @fate.has_ticket,
  }
}

pub fn write_journeys(journeys: [Journey]) {
  write_carloads(journeys.map(journey => journey.carload()), usual_formulas)
}
