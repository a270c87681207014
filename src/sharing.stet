// Proves that a difference shared by a whole train is never reported as leaking cars. Nothing here
// runs. detection.stet proves the other side, that real leaks are found.
import ./accounts { Thresholds, settle }
import ./leaks { End }
import ./shrink { Shipment }
import ./trends

// The cars are all short by one amount, or by one share of their loads.
spec fn share_an_amount_or_a_rate(cars: [Shipment]) -> Bool {
  (every a in cars {
    every b in cars { a.unexplained() == b.unexplained() }
  })
    or every a in cars {
      every b in cars {
        a.unexplained() * b.trip.loading.kg == b.unexplained() * a.trip.loading.kg
      }
    }
}

// That, or they're all short by an amount and `ppm`.
spec fn are_short_alike(cars: [Shipment], ppm: Int) -> Bool {
  trends.share_a_difference(cars, ppm) or share_an_amount_or_a_rate(cars)
}

// Cars that are short alike are never leaks. Three or more that share just an amount or just a rate
// are in neither list.
pub proof fn a_shared_difference_is_no_loss(train: [Shipment], thresholds: Thresholds, ppm: Int) {
  require are_short_alike(train, ppm)
  claim every account in settle(train, thresholds).accounts {
    account.leaked_kg is none
      and if train.size >= 3 and share_an_amount_or_a_rate(train) { account.unclear_kg is none }
  } by {
    no_own_loss_among_alike(account.shipment, thresholds.min_leak_kg, train, train, ppm)
    if share_an_amount_or_a_rate(train) and account.unclear_kg is some(kg) {
      no_sharer_is_beyond_train(account.shipment, kg, train)
    }
  }
}

proof fn no_sharer_is_beyond_train(car: Shipment, kg: Int, train: [Shipment]) {
  require share_an_amount_or_a_rate(train), train.has(car), kg >= 1
  claim not leaks.is_beyond_train(car, kg, train)
}

// No other train of the name was at this end on the car's day.
spec fn has_day_to_itself(car: Shipment, end: End, real: [Shipment], gathered: [Shipment]) -> Bool {
  every other in gathered { real.has(other) or end.date(other) != end.date(car) }
}

// The car's train had its day to itself at one end, with three or more cars, or else at both ends.
spec fn can_be_told_apart(car: Shipment, real: [Shipment], gathered: [Shipment]) -> Bool {
  (every end: End { has_day_to_itself(car, end, real, gathered) }) or any end: End {
    has_day_to_itself(car, end, real, gathered)
      and gathered.count(other => end.date(other) == end.date(car)) >= 3
  }
}

// `real` is a train as it ran, and `gathered` has the cars of other trains of its name too.
pub proof fn a_reused_name_makes_no_leaks(
  gathered: [Shipment],
  real: [Shipment],
  thresholds: Thresholds,
  ppm: Int,
) {
  require are_short_alike(real, ppm)
  require every car in real { can_be_told_apart(car, real, gathered) }
  claim every account in settle(gathered, thresholds).accounts {
    if real.has(account.shipment) { account.leaked_kg is none }
  }

  prove every account in settle(gathered, thresholds).accounts {
    if real.has(account.shipment) { account.leaked_kg is none }
  } by {
    if account.leaked_kg is not none {
      car = account.shipment
      companions_are_real(car, real, gathered)
      end: End = if has_real_companions(car, :loading, real, gathered) {
        :loading
      } else {
        :unloading
      }

      no_own_loss_among_alike(
        car,
        thresholds.min_leak_kg,
        leaks.companions(car, gathered, end),
        real,
        ppm,
      )
    }
  }
}

spec fn has_real_companions(
  car: Shipment,
  end: End,
  real: [Shipment],
  gathered: [Shipment],
) -> Bool {
  every other in leaks.companions(car, gathered, end) { real.has(other) }
}

proof fn companions_are_real(car: Shipment, real: [Shipment], gathered: [Shipment]) {
  require can_be_told_apart(car, real, gathered)
  claim has_real_companions(car, :loading, real, gathered)
    or has_real_companions(car, :unloading, real, gathered)
}

proof fn no_own_loss_among_alike(
  car: Shipment,
  kg: Int,
  some_cars: [Shipment],
  all_cars: [Shipment],
  ppm: Int,
) {
  require are_short_alike(all_cars, ppm), all_cars.has(car), kg >= 1
  require every other in some_cars { all_cars.has(other) }
  claim not leaks.is_own_loss(car, kg, some_cars)
}
