// If half of a train lost grain, its middle car is one of those, and hides their losses. So the
// cars of a train that's badly short are also measured from the least that any of them is short by.
import ./baselines { Baseline, has_lower_share, kg_at_rate, share_of, unexplained_ppm }
import ./shrink { Shipment }
import ./trends { after_rate }

// A train whose rate is above this has a floor.
const max_usual_ppm = 50_000

// A train's smallest shortage and its smallest rate, which can be two different cars'.
pub data Floor { kg: Int, ppm: Int }

pub spec fn is_floor_of(found: Floor?, train: [Shipment]) -> Bool {
  least = found else return train.size < 3 or not baselines.is_badly_short(train)
  baselines.is_badly_short(train)
    and (every car in train {
      car.unexplained() >= least.kg and after_rate(car, least.ppm - 1) > 0
    })
    and (any car in train { car.unexplained() == least.kg })
    and any car in train { after_rate(car, least.ppm) <= 0 }
}

// Returns none unless the train's rate is above 5%.
pub fn floor(train: [Shipment], shared: Baseline?) -> Floor? {
  proved require baselines.is_baseline_of(shared, train)
  claim is_floor_of(result, train)

  middle = try shared
  proof the_middle_rate_decides(middle.ppm, train)
  if middle.ppm <= max_usual_ppm { return none }

  Floor {
    kg: train.map(car => car.unexplained()).min() else panic("a train has a car"),
    ppm: train.map(car => unexplained_ppm(car)).min() else panic("a train has a car"),
  }
}

proof fn the_middle_rate_decides(ppm: Int, train: [Shipment]) {
  require baselines.is_middle_rate(ppm, train)
  claim baselines.is_badly_short(train) == (ppm > 50_000)

  prove every car in train {
    ppm <= 50_000 or after_rate(car, ppm - 1) <= after_rate(car, 50_000)
  }
}

// This is the lesser of the two excesses, as it is over a baseline.
pub fn Floor.excess(self, car: Shipment) -> Int {
  claim result == car.unexplained() - max(@kg, share_of(car, @ppm))

  car.unexplained() - max(@kg, kg_at_rate(car, @ppm))
}

// Even without `kg` of its shortage, the car would be as short as some car of its train. That holds
// for the amount, and for the share of the load, to within a kilogram of rounding.
pub spec fn is_above_the_least(car: Shipment, kg: Int, train: [Shipment]) -> Bool {
  (any other in train { other.unexplained() <= car.unexplained() - kg })
    and any other in train { has_lower_share(other, car, kg) }
}

pub proof fn excess_is_above_the_least(least: Floor, car: Shipment, kg: Int, train: [Shipment]) {
  require is_floor_of(least, train), kg <= least.excess(car)
  claim is_above_the_least(car, kg, train)

  if train.first_where(other => after_rate(other, least.ppm) <= 0) is some(low) {
    baselines.rate_between(
      low.unexplained(),
      low.trip.loading.kg,
      least.ppm,
      car.unexplained() - kg + 1,
      car.trip.loading.kg,
    )
  }
}

// So measuring from the floor never makes a loss smaller.
pub proof fn is_under_the_middle(least: Floor, middle: Baseline, train: [Shipment], car: Shipment) {
  require is_floor_of(least, train), baselines.is_baseline_of(middle, train)
  claim least.kg <= middle.kg and share_of(car, least.ppm) <= share_of(car, middle.ppm)

  if train.first_where(other => after_rate(other, middle.ppm) <= 0) is some(low) {
    scaling_keeps_order(middle.ppm, least.ppm - 1, low.trip.loading.kg)
  }

  prove least.ppm <= middle.ppm
  scaling_keeps_order(least.ppm, middle.ppm, car.trip.loading.kg)
}
