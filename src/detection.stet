// Proves that real leaks and losses are found, and that sound cars aren't named. Nothing here runs:
// it describes a train as it really was, and says what its accounts then show.
import ./accounts { Account, Thresholds }
import ./baselines { Baseline, share_of }
import ./floors
import ./leaks { End }
import ./shrink { Shipment }
import ./trends { after_rate }

// A sound car has a load in this range, and is short by `ppm` of it, give or take `noise_kg`.
pub spec data Sound { ppm: Int, noise_kg: Int, lightest: Int, heaviest: Int }

pub spec fn Sound.has_load_of(self, car: Shipment) -> Bool {
  @lightest <= car.trip.loading.kg <= @heaviest
}

pub spec fn Sound.includes(self, car: Shipment) -> Bool {
  @has_load_of(car) and -@noise_kg * 1_000_000 <= after_rate(car, @ppm) <= @noise_kg * 1_000_000
}

pub spec fn Sound.is_most_of(self, cars: [Shipment]) -> Bool {
  -50_000 <= @ppm <= 50_000
    and @noise_kg >= 0
    and @heaviest <= 2 * @lightest
    and cars.size >= 3
    and 2 * cars.count(car => @includes(car)) > cars.size
}

// What the car really lost.
pub spec fn Sound.lost_by(self, car: Shipment) -> Int { car.unexplained() - share_of(car, @ppm) }

pub spec fn Sound.margin_kg(self) -> Int { 2 * @noise_kg + (@heaviest - @lightest) / 10 + 3 }

// On a train that's badly short, the figure can also take in what the sound cars share.
pub spec fn Sound.is_right(self, kg: Int, car: Shipment, train: [Shipment]) -> Bool {
  kg >= @lost_by(car) - @margin_kg()
    and (kg <= @lost_by(car) + @margin_kg() or baselines.is_badly_short(train))
}

pub proof fn a_clear_leak_is_found(
  train: [Shipment],
  thresholds: Thresholds,
  sound: Sound,
  at: Int,
) {
  require 0 <= at < train.size, sound.has_load_of(train[at])
  require sound.is_most_of(train)
  require every end: End { sound.is_most_of(leaks.companions(train[at], train, end)) }
  require sound.lost_by(train[at])
    >= max(thresholds.min_leak_kg, 15 * sound.noise_kg + 10) + sound.margin_kg()

  // A gain that isn't put down to the scales stays in the apparent loss, where it can cancel a
  // leak.
  claim if accounts.settle(train, thresholds) returns settled {
    if sound.ppm >= 0 or settled.verdict is :steady(_) {
      settled.accounts[at].leaked_kg is some(kg) and sound.is_right(kg, train[at], train)
    }
  }

  car = train[at]
  if accounts.settle(train, thresholds) returns settled {
    account = settled.accounts[at]
    if settled.verdict is :steady(ppm) { rate_is_close(ppm, train, sound, car) }
    if sound.ppm >= 0 or settled.verdict is :steady(_) {
      yardsticks_find_it(
        leaks.measure(train),
        train,
        sound,
        car,
        account.apparent_loss,
        thresholds.min_leak_kg,
      )
    }
  }
}

// The car is in just one of the two lists.
pub spec fn is_named(account: Account) -> Bool {
  (account.leaked_kg is none) != (account.unclear_kg is none)
}

// It's named for at least this much, whichever list it's in.
pub spec fn is_named_for(account: Account, kg: Int) -> Bool {
  is_named(account) and account.named_kg() is some(named) and named >= kg
}

// This asks nothing of the car's companions, and past 2,000 kg noise only widens the margin.
pub proof fn a_clear_loss_is_named(
  train: [Shipment],
  thresholds: Thresholds,
  sound: Sound,
  at: Int,
) {
  require 0 <= at < train.size, sound.has_load_of(train[at]), sound.is_most_of(train)
  require sound.lost_by(train[at])
    >= max(thresholds.min_leak_kg, min(15 * sound.noise_kg + 10, 2000)) + sound.margin_kg()
  claim if accounts.settle(train, thresholds) returns settled {
    if sound.ppm >= 0 or settled.verdict is :steady(_) { is_named(settled.accounts[at]) }
  }

  if accounts.settle(train, thresholds) returns settled {
    if settled.verdict is :steady(ppm) { rate_is_close(ppm, train, sound, train[at]) }
    if leaks.measure(train).whole is some(whole) {
      baseline_is_close(whole, train, sound, train[at])
    }
  }
}

// Even with `kg` back, the car is as short as the other one, and by a larger share of its load.
pub spec fn lost_more_than(other: Shipment, car: Shipment, kg: Int) -> Bool {
  other.unexplained() <= car.unexplained() - kg
    and other.unexplained() * car.trip.loading.kg
      <= (car.unexplained() - kg - 1) * other.trip.loading.kg
}

// This asks nothing of anyone's days or loads. `ppm` is the middle car's share.
pub proof fn any_load_that_lost_more_is_named(
  train: [Shipment],
  thresholds: Thresholds,
  at: Int,
  kg: Int,
  ppm: Int,
) {
  require train.size >= 3, 0 <= at < train.size, kg >= thresholds.min_leak_kg
  require 2 * train.count(other => lost_more_than(other, train[at], kg)) > train.size
  require baselines.is_middle_rate(ppm, train)
  require kg >= 2000 or 2 * train.count(car => 5 * baselines.distance(car, ppm) <= kg) > train.size
  claim if accounts.settle(train, thresholds) returns settled {
    if settled.accounts[at].apparent_loss >= kg { is_named_for(settled.accounts[at], kg) }
  }

  if accounts.settle(train, thresholds) returns _ and leaks.measure(train).whole is some(whole) {
    one_middle_rate(train, ppm, whole.ppm)
    one_middle_rate(train, whole.ppm, ppm)
    excess_is_at_least(whole, train, train[at], kg)
    if leaks.measure(train).floor is some(floor) {
      floors.is_under_the_middle(floor, whole, train, train[at])
    }

    if kg < 2000 {
      counts_overlap(
        train,
        car => 5 * baselines.distance(car, ppm) <= kg,
        car => baselines.distance(car, whole.ppm) >= whole.scatter_kg,
      )
    }
  }
}

// However many cars lost grain, one that didn't is enough to measure them from.
pub proof fn a_badly_short_train_hides_no_loss(
  train: [Shipment],
  thresholds: Thresholds,
  at: Int,
  other: Shipment,
  kg: Int,
) {
  require train.size >= 3, 0 <= at < train.size, baselines.is_badly_short(train)
  require train.has(other), lost_more_than(other, train[at], kg)
  require kg >= max(thresholds.min_leak_kg, 2000)
  claim if accounts.settle(train, thresholds) returns settled {
    if settled.accounts[at].apparent_loss >= kg { is_named_for(settled.accounts[at], kg) }
  }

  if accounts.settle(train, thresholds) returns _ and leaks.measure(train).floor is some(floor) {
    car = train[at]
    rate_is_below(
      floor.ppm - 1,
      other.unexplained(),
      other.trip.loading.kg,
      car.unexplained() - kg - 1,
      car.trip.loading.kg,
    )
  }
}

// Noise is no loss. Rounding a shared rate to whole kilograms is at most 1 kg of noise.
pub proof fn a_sound_car_is_not_named(
  train: [Shipment],
  thresholds: Thresholds,
  sound: Sound,
  at: Int,
) {
  require 0 <= at < train.size, sound.includes(train[at]), sound.is_most_of(train)
  require thresholds.min_leak_kg > 3 * sound.noise_kg + 2
  claim if accounts.settle(train, thresholds) returns settled {
    settled.accounts[at].leaked_kg is none
      and (settled.accounts[at].unclear_kg is none or baselines.is_badly_short(train))
  }

  if accounts.settle(train, thresholds) returns _ and leaks.measure(train).whole is some(whole) {
    rate_is_close(whole.ppm, train, sound, train[at])
  }
}

proof fn one_middle_rate(train: [Shipment], ppm: Int, other_ppm: Int) {
  require baselines.is_middle_rate(ppm, train), baselines.is_middle_rate(other_ppm, train)
  claim other_ppm <= ppm

  counts_overlap(train, car => after_rate(car, ppm) <= 0, car => after_rate(car, other_ppm - 1) > 0)
}

proof fn excess_is_at_least(found: Baseline, train: [Shipment], car: Shipment, kg: Int) {
  require found.is_middle_of(train)
  require 2 * train.count(other => lost_more_than(other, car, kg)) > train.size
  claim max(found.kg, share_of(car, found.ppm)) <= car.unexplained() - kg

  counts_overlap(
    train,
    other => lost_more_than(other, car, kg),
    other => other.unexplained() >= found.kg,
  )
  if train.first_where(
    other => lost_more_than(other, car, kg) and after_rate(other, found.ppm - 1) > 0
  ) is some(high) {
    rate_is_below(
      found.ppm - 1,
      high.unexplained(),
      high.trip.loading.kg,
      car.unexplained() - kg - 1,
      car.trip.loading.kg,
    )
  }
}

proof fn rate_is_below(ppm: Int, low: Int, low_load: Int, high: Int, high_load: Int) {
  require low_load > 0, high_load > 0
  require ppm * low_load < low * 1_000_000, low * high_load <= high * low_load
  claim ppm * high_load < high * 1_000_000
}

proof fn yardsticks_find_it(
  yardsticks: leaks.Yardsticks,
  train: [Shipment],
  sound: Sound,
  car: Shipment,
  apparent_loss: Int,
  min_leak_kg: Int,
) {
  require yardsticks.describes(train), train.has(car), sound.has_load_of(car)
  require sound.is_most_of(train)
  require every end: End { sound.is_most_of(leaks.companions(car, train, end)) }
  require sound.lost_by(car) >= max(min_leak_kg, 15 * sound.noise_kg + 10) + sound.margin_kg()
  require apparent_loss >= sound.lost_by(car) - sound.margin_kg()
  claim yardsticks.is_leak(car, apparent_loss, min_leak_kg)
  claim yardsticks.lost_kg(car, apparent_loss, min_leak_kg) is some(kg)
    and sound.is_right(kg, car, train)

  if yardsticks.whole is some(whole)
      and yardsticks.for_companions(car, :loading) is some(loaded)
      and yardsticks.for_companions(car, :unloading) is some(unloaded) {
    baseline_is_close(whole, train, sound, car)
    if yardsticks.floor is some(floor) { floors.is_under_the_middle(floor, whole, train, car) }
    baseline_is_close(loaded, leaks.companions(car, train, :loading), sound, car)
    baseline_is_close(unloaded, leaks.companions(car, train, :unloading), sound, car)
  }
}

proof fn baseline_is_close(found: Baseline, cars: [Shipment], sound: Sound, car: Shipment) {
  require baselines.is_baseline_of(found, cars), sound.is_most_of(cars), sound.has_load_of(car)
  require sound.lost_by(car) >= sound.margin_kg() + 1
  claim (share_of(car, found.ppm) - share_of(car, sound.ppm)).abs() <= 2 * sound.noise_kg + 2
  claim found.kg <= share_of(car, sound.ppm) + sound.margin_kg()
  claim found.scatter_kg <= 3 * sound.noise_kg + 2
  claim found.trend.is_exceeded_by(car)

  rate_is_close(found.ppm, cars, sound, car)
  amount_is_close(found.kg, cars, sound, car)
  scatter_is_small(found.scatter_kg, found.ppm, cars, sound)
  prove every other in cars {
    if sound.includes(other) { trends.is_far_above(car, other, sound.ppm) }
  }

  trends.a_far_car_exceeds(found.trend, cars, car, sound.ppm)
}

proof fn rate_is_close(ppm: Int, cars: [Shipment], sound: Sound, car: Shipment) {
  require baselines.is_middle_rate(ppm, cars), sound.is_most_of(cars), sound.has_load_of(car)
  claim (ppm * car.trip.loading.kg - sound.ppm * car.trip.loading.kg).abs()
    <= (2 * sound.noise_kg + 1) * 1_000_000

  // Some sound car is at or below the middle rate.
  counts_overlap(cars, other => sound.includes(other), other => after_rate(other, ppm) <= 0)

  // Some sound car is at or above it.
  counts_overlap(cars, other => sound.includes(other), other => after_rate(other, ppm - 1) > 0)
  noise_mg = sound.noise_kg * 1_000_000
  if cars.first_where(other => sound.includes(other) and after_rate(other, ppm) <= 0) is some(low) {
    at_most_doubles(sound.ppm, ppm, low.trip.loading.kg, car.trip.loading.kg, noise_mg)
  }

  if cars.first_where(other => sound.includes(other) and after_rate(other, ppm - 1) > 0)
      is some(high) {
    at_most_doubles(ppm - 1, sound.ppm, high.trip.loading.kg, car.trip.loading.kg, noise_mg)
  }
}

proof fn at_most_doubles(a: Int, b: Int, load: Int, other_load: Int, limit: Int) {
  require 0 <= other_load <= 2 * load, limit >= 0, a * load - b * load <= limit
  claim a * other_load - b * other_load <= 2 * limit
}

proof fn amount_is_close(kg: Int, cars: [Shipment], sound: Sound, car: Shipment) {
  require sound.is_most_of(cars), sound.has_load_of(car)
  require 2 * cars.count(other => other.unexplained() >= kg) >= cars.size
  claim kg <= share_of(car, sound.ppm) + sound.margin_kg()

  counts_overlap(cars, other => sound.includes(other), other => other.unexplained() >= kg)
}

proof fn scatter_is_small(scatter_kg: Int, ppm: Int, cars: [Shipment], sound: Sound) {
  require baselines.is_middle_rate(ppm, cars), sound.is_most_of(cars)
  require 2 * cars.count(car => baselines.distance(car, ppm) >= scatter_kg) >= cars.size
  claim scatter_kg <= 3 * sound.noise_kg + 2

  if cars.first_where(car => sound.includes(car) and baselines.distance(car, ppm) >= scatter_kg)
      is some(far) {
    rate_is_close(ppm, cars, sound, far)
  }
}
