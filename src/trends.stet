// A train can share a fixed amount and a rate at once, as from a wrong tare on a scale that also
// reads high. Its shortages then lie on a line against its loads. This module finds the lines that
// a train could be on, so that a car isn't blamed for being heavier or lighter than the rest.
import ./shrink { Shipment }
import ./stats { median }

const million = 1_000_000

// Some line passes through any two loads, so without this limit an odd load could never be a leak.
const max_rate_ppm = 50_000

// Two sound cars of the same load can differ by this much.
const noise_kg = 300

// The cars are all short by one amount plus `ppm` of their loads, apart from rounding to whole
// kilograms. The amount drops out when two cars are compared.
pub spec fn share_a_difference(cars: [Shipment], ppm: Int) -> Bool {
  -50_000 <= ppm <= 50_000 and every a in cars {
    every b in cars { after_rate(a, ppm) - after_rate(b, ppm) <= 1_000_000 }
  }
}

// What's left of a car's shortage after a rate, in milligrams.
pub spec fn after_rate(car: Shipment, ppm: Int) -> Int {
  car.unexplained() * 1_000_000 - ppm * car.trip.loading.kg
}

fn fixed_mg(car: Shipment, ppm: Int) -> Int {
  claim result == after_rate(car, ppm)

  car.unexplained() * million - ppm * car.trip.loading.kg
}

data Line { ppm: Int, fixed_mg: Int }

spec fn Line.is_middle_of(self, train: [Shipment]) -> Bool {
  -50_000 <= @ppm <= 50_000
    and 2 * train.count(car => after_rate(car, @ppm) <= @fixed_mg) > train.size
    and 2 * train.count(car => after_rate(car, @ppm) >= @fixed_mg) >= train.size
}

fn middle_line(train: [Shipment], ppm: Int) -> Line {
  require train.size > 0, -max_rate_ppm <= ppm <= max_rate_ppm
  claim result.ppm == ppm and result.is_middle_of(train)

  Line { ppm, fixed_mg: median(train.map(car => fixed_mg(car, ppm))) }
}

// The extra kilogram allows for rounding.
fn Line.is_below(self, car: Shipment) -> Bool { fixed_mg(car, @ppm) > @fixed_mg + million }

// The lines through a train's middle at the lowest and the highest rate that its cars allow.
pub type Trend { lowest: Line, highest: Line }

pub spec fn Trend.describes(self, train: [Shipment]) -> Bool {
  @lowest.is_middle_of(train) and @highest.is_middle_of(train) and every ppm: Int {
    if share_a_difference(train, ppm) { @lowest.ppm <= ppm <= @highest.ppm }
  }
}

// Whether the car is too short for any rate that the train could share.
pub fn Trend.is_exceeded_by(self, car: Shipment) -> Bool {
  @lowest.is_below(car) and @highest.is_below(car)
}

// Whether a rate is one of growing loss or of growing gain, as the load grows.
type Direction = loss | gain

fn Direction.signed(self, amount: Int) -> Int {
  if self == :loss { amount } else { -amount }
}

// The steepest rate in this direction that two cars could share.
fn pair_limit(light: Shipment, heavy: Shipment, direction: Direction) -> Int {
  claim -max_rate_ppm <= result <= max_rate_ppm
  claim every ppm in -max_rate_ppm..=max_rate_ppm {
    if -million <= after_rate(heavy, ppm) - after_rate(light, ppm) <= million {
      direction.signed(ppm) <= result
    }
  }

  extra_load = heavy.trip.loading.kg - light.trip.loading.kg
  if extra_load <= 0 { return max_rate_ppm }

  extra_kg = direction.signed(heavy.unexplained() - light.unexplained()) + noise_kg
  (extra_kg * million).ceil_div(extra_load).clamp(-max_rate_ppm, max_rate_ppm)
}

// The steepest rate in this direction that the train could share. Each car is compared with one
// that's half a train heavier, and a few leaks don't move the median.
fn steepest_rate(train: [Shipment], by_load: [Int], direction: Direction) -> Int {
  require by_load.size >= 2
  proved require every at in by_load { 0 <= at < train.size }
  claim -max_rate_ppm <= result <= max_rate_ppm
  claim every ppm: Int {
    if share_a_difference(train, ppm) { direction.signed(ppm) <= result }
  }

  half = by_load.size / 2
  limits = List.filled_by(
    by_load.size - half,
    at => pair_limit(train[by_load[at]], train[by_load[at + half]], direction),
  )

  median(limits)
}

pub fn trend(train: [Shipment]) -> Trend {
  require train.size >= 2
  claim result.describes(train)

  // Cars that tie on both of these are alike here, so the order of the rows can't matter.
  by_load = List
    .filled_by(train.size, at => at)
    .sorted_by(at => (train[at].trip.loading.kg, train[at].unexplained()))
  Trend {
    lowest: middle_line(train, -steepest_rate(train, by_load, :gain)),
    highest: middle_line(train, steepest_rate(train, by_load, :loss)),
  }
}

// Some other car is under both lines. If this car is the heavier, the highest line allows it more
// than the shared rate does, and if it's the lighter, the lowest line does.
pub proof fn no_sharer_exceeds(found: Trend, train: [Shipment], car: Shipment, ppm: Int) {
  require found.describes(train), train.has(car), share_a_difference(train, ppm)
  claim not found.is_exceeded_by(car)

  counts_overlap(
    train,
    other => after_rate(other, found.lowest.ppm) <= found.lowest.fixed_mg,
    other => after_rate(other, found.highest.ppm) <= found.highest.fixed_mg,
  )
  prove every other in train {
    after_rate(car, found.lowest.ppm) <= after_rate(other, found.lowest.ppm) + million
      or after_rate(car, found.highest.ppm) <= after_rate(other, found.highest.ppm) + million
  } by {
    one_end_allows_more(car, other, found.lowest.ppm, ppm, found.highest.ppm)
  }
}

proof fn one_end_allows_more(car: Shipment, other: Shipment, low: Int, ppm: Int, high: Int) {
  require low <= ppm <= high
  claim after_rate(car, low) - after_rate(other, low)
      <= after_rate(car, ppm) - after_rate(other, ppm)
    or after_rate(car, high) - after_rate(other, high)
      <= after_rate(car, ppm) - after_rate(other, ppm)
}

// Two rates of up to 5% either way differ by at most a tenth of the difference in load.
pub spec fn is_far_above(car: Shipment, other: Shipment, ppm: Int) -> Bool {
  after_rate(car, ppm) - after_rate(other, ppm)
    > 1_000_000 + 100_000 * (car.trip.loading.kg - other.trip.loading.kg).abs()
}

pub proof fn a_far_car_exceeds(found: Trend, train: [Shipment], car: Shipment, ppm: Int) {
  require found.describes(train), -50_000 <= ppm <= 50_000
  require 2 * train.count(other => is_far_above(car, other, ppm)) > train.size
  claim found.is_exceeded_by(car)

  a_far_car_is_above(found.lowest, train, car, ppm)
  a_far_car_is_above(found.highest, train, car, ppm)
}

proof fn a_far_car_is_above(line: Line, train: [Shipment], car: Shipment, ppm: Int) {
  require line.is_middle_of(train), -50_000 <= ppm <= 50_000
  require 2 * train.count(other => is_far_above(car, other, ppm)) > train.size
  claim after_rate(car, line.ppm) > line.fixed_mg + 1_000_000

  counts_overlap(
    train,
    other => is_far_above(car, other, ppm),
    other => after_rate(other, line.ppm) >= line.fixed_mg,
  )
  if train.first_where(
    other => is_far_above(car, other, ppm) and after_rate(other, line.ppm) >= line.fixed_mg
  ) is some(high) {
    a_rate_has_limits(ppm, car.trip.loading.kg, high.trip.loading.kg)
    a_rate_has_limits(line.ppm, car.trip.loading.kg, high.trip.loading.kg)
  }
}

proof fn a_rate_has_limits(ppm: Int, load: Int, other_load: Int) {
  require -50_000 <= ppm <= 50_000
  claim (ppm * load - ppm * other_load).abs() <= 50_000 * (load - other_load).abs()
}
