// Estimates what the cars of a train have in common, and how far one of them stands out from that.
import ./shrink { Shipment }
import ./stats { median }
import ./trends { Trend, after_rate }

// With fewer cars, one leak can't be told from a difference that the train shares.
const min_cars = 3

const million = 1_000_000

// The unexplained weight in parts per million of the load.
pub fn unexplained_ppm(shipment: Shipment) -> Int {
  claim after_rate(shipment, result) <= 0 < after_rate(shipment, result - 1)

  (shipment.unexplained() * million).ceil_div(shipment.trip.loading.kg)
}

// This share of the car's load, to the nearest kilogram. Halves go away from zero.
pub spec fn share_of(car: Shipment, ppm: Int) -> Int {
  mg = ppm * car.trip.loading.kg
  if mg >= 0 { (mg + 500_000) / 1_000_000 } else { -((500_000 - mg) / 1_000_000) }
}

pub spec fn distance(car: Shipment, ppm: Int) -> Int {
  (car.unexplained() - share_of(car, ppm)).abs()
}

pub fn kg_at_rate(shipment: Shipment, ppm: Int) -> Int {
  claim result == share_of(shipment, ppm)

  ppm.mul_div(shipment.trip.loading.kg, million, :half_up) else panic("a car's rate was given")
}

// What a train's middle car is short by, after moisture and cleaning. A few leaks don't move it.
pub data Baseline {
  kg: Int,
  ppm: Int,
  scatter_kg: Int,  // Half of the cars are at most this far from the rate.
  trend: Trend,
}

// Most cars are short by no more than this baseline, as an amount and as a rate.
pub spec fn Baseline.is_majority_of(self, train: [Shipment]) -> Bool {
  2 * train.count(car => car.unexplained() <= @kg) > train.size
    and 2 * train.count(car => unexplained_ppm(car) <= @ppm) > train.size
}

// `ppm` is the share of its load that the middle car is short by, rounded up to a millionth.
pub spec fn is_middle_rate(ppm: Int, train: [Shipment]) -> Bool {
  2 * train.count(car => after_rate(car, ppm) <= 0) > train.size
    and 2 * train.count(car => after_rate(car, ppm - 1) > 0) >= train.size
}

// The train's rate is above 5%: at least half of its cars are short by more than that.
pub spec fn is_badly_short(train: [Shipment]) -> Bool {
  2 * train.count(car => after_rate(car, 50_000) > 0) >= train.size
}

pub spec fn Baseline.is_middle_of(self, train: [Shipment]) -> Bool {
  is_middle_rate(@ppm, train)
    and 2 * train.count(car => car.unexplained() >= @kg) >= train.size
    and 2 * train.count(car => distance(car, @ppm) <= @scatter_kg) > train.size
    and 2 * train.count(car => distance(car, @ppm) >= @scatter_kg) >= train.size
}

pub spec fn is_baseline_of(shared: Baseline?, train: [Shipment]) -> Bool {
  found = shared else return train.size < 3
  train.size >= 3
    and found.is_majority_of(train)
    and found.is_middle_of(train)
    and found.trend.describes(train)
}

fn scatter(train: [Shipment], ppm: Int) -> Int {
  require train.size > 0
  claim 2 * train.count(car => distance(car, ppm) <= result) > train.size
  claim 2 * train.count(car => distance(car, ppm) >= result) >= train.size

  distances = train.map(shipment => (shipment.unexplained() - kg_at_rate(shipment, ppm)).abs())
  prove distances == train.map(car => distance(car, ppm))
  median(distances)
}

// Returns none if the train is too short to have one.
pub fn baseline(train: [Shipment]) -> Baseline? {
  claim is_baseline_of(result, train)

  if train.size < min_cars { return none }

  ppm = median(train.map(shipment => unexplained_ppm(shipment)))
  prove every car in train {
    (unexplained_ppm(car) <= ppm) == (after_rate(car, ppm) <= 0)
      and (unexplained_ppm(car) >= ppm) == (after_rate(car, ppm - 1) > 0)
  } by {
    scaling_keeps_order(unexplained_ppm(car), ppm, car.trip.loading.kg)
  }

  kg = median(train.map(shipment => shipment.unexplained()))
  Baseline { kg, ppm, scatter_kg: scatter(train, ppm), trend: trends.trend(train) }
}

// How much more a car is short by than its train. A train can share a fixed amount, as from a wrong
// tare, or a share of each load. Taking the lesser excess keeps a light or a heavy car from
// standing out in either case.
pub fn Baseline.excess(self, shipment: Shipment) -> Int {
  claim result == shipment.unexplained() - max(@kg, share_of(shipment, @ppm))
  claim shipment.unexplained() - result >= @kg
  claim (shipment.unexplained() - result + 1) * million > @ppm * shipment.trip.loading.kg

  shipment.unexplained() - max(@kg, kg_at_rate(shipment, @ppm))
}

// However much a minority leaks, the middle rate stays among the rates of the rest.
pub proof fn a_minority_cannot_move_the_rate(train: [Shipment], ppm: Int, low: Int, high: Int) {
  require is_middle_rate(ppm, train)
  require 2 * train.count(car => after_rate(car, high) <= 0 <= after_rate(car, low)) > train.size
  claim low <= ppm <= high

  counts_overlap(
    train,
    car => after_rate(car, high) <= 0 <= after_rate(car, low),
    car => after_rate(car, ppm - 1) > 0,
  )
}

// Even without `kg` of its shortage, the car would be as short as most of its train. That holds for
// the amount, and for the share of the load, to within a kilogram of rounding.
pub spec fn stands_out(car: Shipment, kg: Int, train: [Shipment]) -> Bool {
  2 * train.count(other => other.unexplained() <= car.unexplained() - kg) > train.size
    and 2 * train.count(other => has_lower_share(other, car, kg)) > train.size
}

pub spec fn has_lower_share(other: Shipment, car: Shipment, kg: Int) -> Bool {
  other.unexplained() * car.trip.loading.kg < (car.unexplained() - kg + 1) * other.trip.loading.kg
}

pub proof fn rate_between(low: Int, low_load: Int, ppm: Int, high: Int, high_load: Int) {
  require low_load > 0, high_load > 0
  require low * million <= ppm * low_load, ppm * high_load < high * million
  claim low * high_load < high * low_load
}

proof fn lower_rate_is_lower_share(other: Shipment, car: Shipment, kg: Int, ppm: Int) {
  require (car.unexplained() - kg + 1) * million > ppm * car.trip.loading.kg
  claim if unexplained_ppm(other) <= ppm { has_lower_share(other, car, kg) }

  if unexplained_ppm(other) <= ppm {
    rate_between(
      other.unexplained(),
      other.trip.loading.kg,
      ppm,
      car.unexplained() - kg + 1,
      car.trip.loading.kg,
    )
  }
}

pub proof fn excess_stands_out(shared: Baseline, car: Shipment, kg: Int, train: [Shipment]) {
  require shared.is_majority_of(train), car.unexplained() - kg >= shared.kg
  require (car.unexplained() - kg + 1) * million > shared.ppm * car.trip.loading.kg
  claim stands_out(car, kg, train)

  prove every other in train {
    if unexplained_ppm(other) <= shared.ppm { has_lower_share(other, car, kg) }
  } by {
    lower_rate_is_lower_share(other, car, kg, shared.ppm)
  }
}
