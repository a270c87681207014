// Estimates what the cars of a train have in common, and how far one of them stands out from that.
import ./shrink { Shipment }
import ./stats { median }
import ./trends { Trend }
import ./values { Percent }

// With fewer cars, one leak can't be told from a difference that the train shares.
const min_cars = 3

// A train's bias is steady if half of its cars are this close to it.
const max_steady_scatter_kg = 300

const million = 1_000_000

// The unexplained weight in parts per million of the load.
fn unexplained_ppm(shipment: Shipment) -> Int {
  (shipment.unexplained() * million).ceil_div(shipment.trip.loading.kg)
}

fn kg_at_rate(shipment: Shipment, ppm: Int) -> Int {
  ppm.mul_div(shipment.trip.loading.kg, million, :half_up) else panic("a car's rate was given")
}

// What a train's middle car is short by, after moisture and cleaning. A few leaks don't move it.
pub data Baseline {
  kg: Int,
  ppm: Int,
  scatter_kg: Int,  // Half of the cars are at most this far from the rate.
  trend: Trend,
}

// Most cars are short by no more than this baseline, as an amount and as a rate.
pub spec fn Baseline.is_majority_of(self, train: [Shipment]) -> Bool {
  2 * train.count(car => car.unexplained() <= @kg) > train.size
    and 2 * train.count(car => unexplained_ppm(car) <= @ppm) > train.size
}

pub spec fn is_baseline_of(shared: Baseline?, train: [Shipment]) -> Bool {
  found = shared else return train.size < 3
  train.size >= 3 and found.is_majority_of(train) and found.trend.describes(train)
}

// Returns none if the train is too short to have one.
pub fn baseline(train: [Shipment]) -> Baseline? {
  claim is_baseline_of(result, train)

  if train.size < min_cars { return none }

  ppm = median(train.map(shipment => unexplained_ppm(shipment)))
  distances = train.map(shipment => (shipment.unexplained() - kg_at_rate(shipment, ppm)).abs())
  kg = median(train.map(shipment => shipment.unexplained()))
  Baseline { kg, ppm, scatter_kg: median(distances), trend: trends.trend(train) }
}

// How much more a car is short by than its train. A train can share a fixed amount, as from a wrong
// tare, or a share of each load. Taking the lesser excess keeps a light or a heavy car from
// standing out in either case.
pub fn Baseline.excess(self, shipment: Shipment) -> Int {
  claim shipment.unexplained() - result >= @kg
  claim (shipment.unexplained() - result + 1) * million > @ppm * shipment.trip.loading.kg

  shipment.unexplained() - max(@kg, kg_at_rate(shipment, @ppm))
}

// Whether the scales are to blame for what a train shares. If not, it stays in the apparent loss.
pub type Verdict = steady | too_few_cars | unsteady | too_large

pub fn verdict(shared: Baseline?, max_bias: Percent) -> Verdict {
  found = shared else return :too_few_cars
  if found.scatter_kg > max_steady_scatter_kg { return :unsteady }
  if found.ppm.abs() > max_bias.units * 100 { :too_large } else { :steady }
}

pub fn scale_bias(shipment: Shipment, shared: Baseline?, max_bias: Percent) -> Int {
  if shared is some(found) and verdict(shared, max_bias) == :steady {
    kg_at_rate(shipment, found.ppm)
  } else {
    0
  }
}

// Even without `kg` of its shortage, the car would be as short as most of its train. That holds for
// the amount, and for the share of the load, to within a kilogram of rounding.
pub spec fn stands_out(car: Shipment, kg: Int, train: [Shipment]) -> Bool {
  2 * train.count(other => other.unexplained() <= car.unexplained() - kg) > train.size
    and 2 * train.count(other => has_lower_share(other, car, kg)) > train.size
}

pub spec fn has_lower_share(other: Shipment, car: Shipment, kg: Int) -> Bool {
  other.unexplained() * car.trip.loading.kg < (car.unexplained() - kg + 1) * other.trip.loading.kg
}

proof fn rate_between(low: Int, low_load: Int, ppm: Int, high: Int, high_load: Int) {
  require low_load > 0, high_load > 0
  require low * million <= ppm * low_load, ppm * high_load < high * million
  claim low * high_load < high * low_load
}

proof fn lower_rate_is_lower_share(other: Shipment, car: Shipment, kg: Int, ppm: Int) {
  require (car.unexplained() - kg + 1) * million > ppm * car.trip.loading.kg
  claim if unexplained_ppm(other) <= ppm { has_lower_share(other, car, kg) }

  if unexplained_ppm(other) <= ppm {
    rate_between(
      other.unexplained(),
      other.trip.loading.kg,
      ppm,
      car.unexplained() - kg + 1,
      car.trip.loading.kg,
    )
  }
}

pub proof fn excess_stands_out(shared: Baseline, car: Shipment, kg: Int, train: [Shipment]) {
  require shared.is_majority_of(train), car.unexplained() - kg >= shared.kg
  require (car.unexplained() - kg + 1) * million > shared.ppm * car.trip.loading.kg
  claim stands_out(car, kg, train)

  prove every other in train {
    if unexplained_ppm(other) <= shared.ppm { has_lower_share(other, car, kg) }
  } by {
    lower_rate_is_lower_share(other, car, kg, shared.ppm)
  }
}
