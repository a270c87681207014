// Decides whether the scales are to blame for what a train's cars share, and gives each car its
// bias. If they aren't to blame, the difference stays in the apparent loss.
import time
import ./baselines { Baseline, distance, is_middle_rate }
import ./shrink { Shipment }
import ./values { Name, Percent }

// A train's bias is steady if half of its cars are this close to it.
const max_steady_scatter_kg = 300

// `ppm` is the train's rate, in parts per million of each load.
pub type Verdict =
  | steady(ppm: Int)
  | borrowed(ppm: Int, lender: Name, lender_loaded: time.Date)
  | unsteady(ppm: Int)
  | too_large(ppm: Int)
  | too_few_cars

pub fn Verdict.ppm(self) -> Int? {
  match self {
    :steady(ppm) | :borrowed(ppm, _, _) | :unsteady(ppm) | :too_large(ppm) => ppm
    :too_few_cars => none
  }
}

// A Percent's units are hundredths of a percent, and each of those is 100 parts per million.
spec fn is_believable(ppm: Int, max_bias: Percent) -> Bool { ppm.abs() <= max_bias.units * 100 }

// The rate is believable for a scale, and most cars are within 300 kg of it.
spec fn is_steady(ppm: Int, train: [Shipment], max_bias: Percent) -> Bool {
  is_believable(ppm, max_bias) and 2 * train.count(car => distance(car, ppm) <= 300) > train.size
}

// By its own cars, a train of three or more has its middle car's rate, and a shorter one has none.
pub spec fn Verdict.follows_from(self, train: [Shipment], max_bias: Percent) -> Bool {
  match self {
    :steady(ppm) | :unsteady(ppm) | :too_large(ppm) => train.size >= 3
      and is_middle_rate(ppm, train)
      and (self is :steady(_)) == is_steady(ppm, train, max_bias)
    :too_few_cars => train.size < 3
    :borrowed(_, _, _) => false
  }
}

pub fn judge(shared: Baseline?, max_bias: Percent) -> Verdict {
  found = shared else return :too_few_cars
  if found.scatter_kg > max_steady_scatter_kg { return :unsteady(found.ppm) }
  if found.ppm.abs() > max_bias.units * 100 { :too_large(found.ppm) } else { :steady(found.ppm) }
}

pub proof fn steady_means_most_agree(shared: Baseline?, train: [Shipment], max_bias: Percent) {
  require baselines.is_baseline_of(shared, train)
  claim judge(shared, max_bias).follows_from(train, max_bias)
}

// If a train is steady or borrows, a car's bias is its rate's share of the load. Otherwise it's 0.
pub spec fn bias_by_the_rule(car: Shipment, verdict: Verdict) -> Int {
  if verdict is :steady(ppm) | :borrowed(ppm, _, _) { baselines.share_of(car, ppm) } else { 0 }
}

pub fn Verdict.scale_bias(self, car: Shipment) -> Int {
  claim result == bias_by_the_rule(car, self)

  match self {
    :steady(ppm) | :borrowed(ppm, _, _) => baselines.kg_at_rate(car, ppm)
    :unsteady(_) | :too_large(_) | :too_few_cars => 0
  }
}

// Any rate that's put down to the scales is within --max-bias.
pub spec fn Verdict.is_within(self, max_bias: Percent) -> Bool {
  if self is :steady(ppm) | :borrowed(ppm, _, _) { is_believable(ppm, max_bias) } else { true }
}

// The bias is at most --max-bias of the load, to the nearest kilogram. Hundredths of a percent of a
// load are ten-thousandths of a kilogram, and rounding can add 5,000 of those.
pub spec fn is_allowed_bias(bias_kg: Int, car: Shipment, max_bias: Percent) -> Bool {
  bias_kg.abs() * 10_000 <= max_bias.units * car.trip.loading.kg + 5000
}
