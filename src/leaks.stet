// Decides whether a car leaked, by comparing it with the cars that it traveled with.
import time
import ./baselines { Baseline }
import ./floors { Floor }
import ./shrink { Shipment }
import ./trends

// A leak has to stand this far out of its train's scatter. For normally distributed weighing
// errors, that's about 3.4 standard deviations.
const scatters_per_leak = 5

// A loss this large is named however noisy its train is, and even on a train of one or two cars.
const large_loss_kg = 2000

pub type End = loading | unloading

pub fn End.date(self, car: Shipment) -> time.Date {
  if self == :loading { car.trip.loading.date } else { car.trip.ticket.date }
}

// A name that comes back within days makes two trains look like one that was slow to load or to
// unload. So a car also has to stand out from its companions at each end, which were there on its
// day. If one end has too few, the other stands in for it.
pub spec fn companions(car: Shipment, train: [Shipment], end: End) -> [Shipment] {
  loaded_with = train.filter(other => other.trip.loading.date == car.trip.loading.date)
  unloaded_with = train.filter(other => other.trip.ticket.date == car.trip.ticket.date)
  match end {
    :loading => if loaded_with.size >= 3 { loaded_with } else { unloaded_with }
    :unloading => if unloaded_with.size >= 3 { unloaded_with } else { loaded_with }
  }
}

// `kg` of the car's shortage is its own, and isn't a difference that these cars share.
pub spec fn is_own_loss(car: Shipment, kg: Int, cars: [Shipment]) -> Bool {
  cars.size >= 3
    and baselines.stands_out(car, kg, cars)
    and every ppm: Int { not trends.share_a_difference(cars, ppm) }
}

// The loss is the car's own within its train, and among its companions at both ends.
pub spec fn is_own_leak(car: Shipment, kg: Int, train: [Shipment]) -> Bool {
  is_own_loss(car, kg, train)
    and every end: End { is_own_loss(car, kg, companions(car, train, end)) }
}

// The baselines of a train, and of each of its days that has enough cars for one.
pub data Yardsticks {
  whole: Baseline?,
  floor: Floor?,
  by_loading_day: Map<time.Date, Baseline>,
  by_unloading_day: Map<time.Date, Baseline>,
}

pub spec fn Yardsticks.describes(self, train: [Shipment]) -> Bool {
  baselines.is_baseline_of(@whole, train)
    and floors.is_floor_of(@floor, train)
    and every car in train {
      every end: End {
        baselines.is_baseline_of(@for_companions(car, end), companions(car, train, end))
      }
    }
}

pub fn Yardsticks.for_companions(self, car: Shipment, end: End) -> Baseline? {
  loaded_with = @by_loading_day.get(car.trip.loading.date)
  unloaded_with = @by_unloading_day.get(car.trip.ticket.date)
  if end == :loading { loaded_with else unloaded_with } else { unloaded_with else loaded_with }
}

fn by_day(train: [Shipment], end: End) -> Map<time.Date, Baseline> {
  claim every car in train {
    baselines.is_baseline_of(
      result.get(end.date(car)),
      train.filter(other => end.date(other) == end.date(car)),
    )
  }

  var found = Map<time.Date, Baseline>()
  days = train.group_by(car => end.date(car))
  for day, cars in days {
    invariant every known, _ in found { days.has(known) and not _rest.has(known) }
    invariant every known, group in days {
      _rest.has(known) or baselines.is_baseline_of(found.get(known), group)
    }

    if baselines.baseline(cars) is some(baseline) { found[day] = baseline }
  }

  found
}

pub fn measure(train: [Shipment]) -> Yardsticks {
  claim result.describes(train)

  whole = baselines.baseline(train)
  Yardsticks {
    whole,
    floor: floors.floor(train, whole),
    by_loading_day: by_day(train, :loading),
    by_unloading_day: by_day(train, :unloading),
  }
}

// This only chooses the car's list. Its figure is `lost_kg`, in either one.
pub fn Yardsticks.is_leak(self, car: Shipment, apparent_loss: Int, min_leak_kg: Int) -> Bool {
  whole = @whole else return false
  loaded = @for_companions(car, :loading) else return false
  unloaded = @for_companions(car, :unloading) else return false
  exceeds_trends = whole.trend.is_exceeded_by(car)
    and loaded.trend.is_exceeded_by(car)
    and unloaded.trend.is_exceeded_by(car)
  if not exceeds_trends { return false }

  excess = min(whole.excess(car), min(loaded.excess(car), unloaded.excess(car)))
  scatter_kg = max(whole.scatter_kg, max(loaded.scatter_kg, unloaded.scatter_kg))
  min(apparent_loss, excess) >= max(min_leak_kg, scatters_per_leak * scatter_kg)
}

// Returns what the car lost beyond its train, if that's worth naming, as a leak's loss always is.
// It can't be hidden by companions, or by a mix of an amount and a rate.
pub fn Yardsticks.lost_kg(self, car: Shipment, apparent_loss: Int, min_leak_kg: Int) -> Int? {
  if @floor is some(floor) {
    above_floor = min(apparent_loss, floor.excess(car))
    if above_floor >= max(min_leak_kg, large_loss_kg) { return above_floor }
  }

  var kg = apparent_loss, clear_kg = large_loss_kg
  if @whole is some(whole) {
    kg = min(kg, whole.excess(car))
    clear_kg = min(clear_kg, scatters_per_leak * whole.scatter_kg)
  }

  if kg < max(min_leak_kg, clear_kg) { none } else { kg }
}

proof fn excess_is_own_loss(baseline: Baseline, car: Shipment, kg: Int, cars: [Shipment]) {
  require baselines.is_baseline_of(baseline, cars), cars.has(car)
  require baseline.trend.is_exceeded_by(car), kg <= baseline.excess(car)
  claim is_own_loss(car, kg, cars)

  baselines.excess_stands_out(baseline, car, kg, cars)
  prove every ppm: Int { not trends.share_a_difference(cars, ppm) } by {
    if trends.share_a_difference(cars, ppm) {
      trends.no_sharer_exceeds(baseline.trend, cars, car, ppm)
    }
  }
}

pub proof fn a_leak_is_own_loss(
  yardsticks: Yardsticks,
  train: [Shipment],
  car: Shipment,
  apparent_loss: Int,
  min_leak_kg: Int,
) {
  require yardsticks.describes(train), train.has(car)
  claim if yardsticks.is_leak(car, apparent_loss, min_leak_kg) {
    is_own_leak(car, min_leak_kg, train)
  }

  if yardsticks.is_leak(car, apparent_loss, min_leak_kg) and yardsticks.whole is some(whole) {
    excess_is_own_loss(whole, car, min_leak_kg, train)
    prove every end: End { is_own_loss(car, min_leak_kg, companions(car, train, end)) } by {
      if yardsticks.for_companions(car, end) is some(near) {
        excess_is_own_loss(near, car, min_leak_kg, companions(car, train, end))
      }
    }
  }
}

// The loss stands out from most of the train, or is a large one on a train that's badly short.
pub spec fn is_beyond_train(car: Shipment, kg: Int, train: [Shipment]) -> Bool {
  baselines.stands_out(car, kg, train)
    or (baselines.is_badly_short(train)
      and kg >= 2000
      and floors.is_above_the_least(car, kg, train))
}

pub proof fn a_loss_is_beyond_train(
  yardsticks: Yardsticks,
  train: [Shipment],
  car: Shipment,
  apparent_loss: Int,
  min_leak_kg: Int,
) {
  require yardsticks.describes(train), train.has(car)
  claim if train.size >= 3 and yardsticks.lost_kg(car, apparent_loss, min_leak_kg) is some(kg) {
    is_beyond_train(car, kg, train)
  }

  if yardsticks.lost_kg(car, apparent_loss, min_leak_kg) is some(kg)
      and yardsticks.whole is some(whole) {
    if yardsticks.floor is some(floor) and 2000 <= kg <= floor.excess(car) {
      floors.excess_is_above_the_least(floor, car, kg, train)
    } else {
      baselines.excess_stands_out(whole, car, kg, train)
    }
  }
}
