// Divides each car's weight difference into its four parts, and finds the cars that probably
// leaked.
import ./baselines { Baseline, Verdict }
import ./leaks { Yardsticks }
import ./shrink { Shipment }
import ./trains
import ./trends
import ./values { Percent }

pub data Thresholds { max_bias: Percent, min_leak_kg: Int } where min_leak_kg >= 1

pub type Account {
  pub readonly shipment: Shipment,
  pub readonly scale_bias: Int,
  pub readonly apparent_loss: Int,

  // The part of the apparent loss that the rest of the train doesn't share, if it's a leak.
  pub readonly leaked_kg: Int?,
}
  claim @shipment.moisture + @shipment.cleaning + @scale_bias + @apparent_loss
    == @shipment.trip.loading.kg - @shipment.trip.ticket.kg
  claim if @leaked_kg is some(kg) { 1 <= kg <= @apparent_loss }

pub data Train { baseline: Baseline?, verdict: Verdict, accounts: List<Account> }

fn account_for(shipment: Shipment, yardsticks: Yardsticks, thresholds: Thresholds) -> Account {
  scale_bias = baselines.scale_bias(shipment, yardsticks.whole, thresholds.max_bias)
  apparent_loss = shipment.unexplained() - scale_bias
  leaked_kg = yardsticks.leaked_kg(shipment, apparent_loss, thresholds.min_leak_kg)
  Account { shipment, scale_bias, apparent_loss, leaked_kg }
}

pub fn settle(train: [Shipment], thresholds: Thresholds) -> Train {
  claim result.accounts.size == train.size
  claim every at, account in result.accounts { account.shipment == train[at] }
  claim every account in result.accounts {
    if account.leaked_kg is some(kg) {
      kg >= thresholds.min_leak_kg
        and leaks.is_own_loss(account.shipment, kg, train)
        and leaks.is_own_loss(account.shipment, kg, leaks.companions(account.shipment, train))
    }
  }

  // detection.stet shows from this that real leaks are found.
  claim leaks.measure(train) returns _
  claim every account in result.accounts {
    leaks.measure(train)
      .leaked_kg(account.shipment, account.apparent_loss, thresholds.min_leak_kg) returns _
  }

  claim every account in result.accounts {
    account.leaked_kg == leaks.measure(train)
      .leaked_kg(account.shipment, account.apparent_loss, thresholds.min_leak_kg)
  }

  // An amount and a rate that the train shares are no leak, whichever way each of them goes.
  claim every ppm: Int {
    if trends.share_a_difference(train, ppm) {
      every account in result.accounts { account.leaked_kg is none }
    }
  }

  // On a steady train, a car's bias is the middle car's share of its load. On any other, it's 0.
  claim if result.baseline is some(shared) {
    train.size >= 3
      and baselines.is_middle_rate(shared.ppm, train)
      and (result.verdict == :steady) == baselines.is_steady(shared.ppm, train, thresholds.max_bias)
  } else {
    train.size < 3 and result.verdict == :too_few_cars
  }

  claim every account in result.accounts {
    account.scale_bias
      == if result.verdict == :steady and result.baseline is some(shared) {
        baselines.share_of(account.shipment, shared.ppm)
      } else {
        0
      }
  }

  // No more of a load than --max-bias is ever written off to the scales, to the nearest kilogram.
  claim every account in result.accounts {
    account.scale_bias.abs() * 10_000
      <= thresholds.max_bias.units * account.shipment.trip.loading.kg + 5000
  }

  yardsticks = leaks.measure(train)
  var accounts = List<Account>()
  for shipment in train {
    account = account_for(shipment, yardsticks, thresholds)
    proof leaks.a_leak_is_own_loss(
      yardsticks, train, shipment, account.apparent_loss, thresholds.min_leak_kg,
    )
    accounts.push(account)
  }

  baseline = yardsticks.whole
  prove if baseline is some(shared) {
    (baselines.verdict(baseline, thresholds.max_bias) == :steady)
      == baselines.is_steady(shared.ppm, train, thresholds.max_bias)
  } by {
    if baseline is some(found) {
      baselines.steady_means_most_agree(found, train, thresholds.max_bias)
    }
  }

  Train { baseline, verdict: baselines.verdict(baseline, thresholds.max_bias), accounts }
}

pub fn settle_all(shipments: [Shipment], thresholds: Thresholds) -> List<Train> {
  // Each paired car has just one account.
  claim every car: Shipment {
    result.sum(train => train.accounts.count(account => account.shipment == car))
      == shipments.count(other => other == car)
  }

  gathered = trains.gather(shipments)
  var settled = List<Train>()
  spec all_trains = gathered
  for done, train in take gathered {
    invariant every car: Shipment {
      settled.sum(each_train => each_train.accounts.count(account => account.shipment == car))
        == all_trains[..done].sum(cars => cars.count(other => other == car))
    }

    next = settle(train, thresholds)
    prove next.accounts.map(account => account.shipment) == train
    settled.push(next)
  }

  settled
}

pub proof fn a_shared_amount_is_no_leak(train: [Shipment], thresholds: Thresholds, kg: Int) {
  require every car in train { car.unexplained() == kg }
  claim every account in settle(train, thresholds).accounts { account.leaked_kg is none }
}

pub proof fn a_shared_rate_is_no_leak(train: [Shipment], thresholds: Thresholds) {
  require every a in train {
    every b in train {
      a.unexplained() * b.trip.loading.kg == b.unexplained() * a.trip.loading.kg
    }
  }

  claim every account in settle(train, thresholds).accounts { account.leaked_kg is none }
}

// The cars are all short by one amount, by one share of their loads, or by an amount and `ppm`.
spec fn are_short_alike(cars: [Shipment], ppm: Int) -> Bool {
  trends.share_a_difference(cars, ppm)
    or (every a in cars {
      every b in cars { a.unexplained() == b.unexplained() }
    })
    or every a in cars {
      every b in cars {
        a.unexplained() * b.trip.loading.kg == b.unexplained() * a.trip.loading.kg
      }
    }
}

// The other car was loaded on another day. It can't have been unloaded on this car's day either, if
// only one or two cars were loaded with this one.
spec fn can_be_told_apart(car: Shipment, other: Shipment, gathered: [Shipment]) -> Bool {
  other.trip.loading.date != car.trip.loading.date
    and (other.trip.ticket.date != car.trip.ticket.date
      or gathered.count(third => third.trip.loading.date == car.trip.loading.date) >= 3)
}

// `real` is a train as it ran, and `gathered` has the cars of other trains of its name too.
pub proof fn a_reused_name_makes_no_leaks(
  gathered: [Shipment],
  real: [Shipment],
  thresholds: Thresholds,
  ppm: Int,
) {
  require are_short_alike(real, ppm)
  require every car in real {
    every other in gathered { real.has(other) or can_be_told_apart(car, other, gathered) }
  }

  claim every account in settle(gathered, thresholds).accounts {
    if real.has(account.shipment) { account.leaked_kg is none }
  }

  prove every account in settle(gathered, thresholds).accounts {
    if real.has(account.shipment) { account.leaked_kg is none }
  } by {
    if account.leaked_kg is some(kg) {
      car = account.shipment
      companions_are_real(car, real, gathered)
      no_own_loss_among_alike(car, kg, leaks.companions(car, gathered), real, ppm)
    }
  }
}

proof fn companions_are_real(car: Shipment, real: [Shipment], gathered: [Shipment]) {
  require every other in gathered { real.has(other) or can_be_told_apart(car, other, gathered) }
  claim every other in leaks.companions(car, gathered) { real.has(other) }
}

proof fn no_own_loss_among_alike(
  car: Shipment,
  kg: Int,
  some_cars: [Shipment],
  all_cars: [Shipment],
  ppm: Int,
) {
  require are_short_alike(all_cars, ppm), all_cars.has(car), kg >= 1
  require every other in some_cars { all_cars.has(other) }
  claim not leaks.is_own_loss(car, kg, some_cars)
}
