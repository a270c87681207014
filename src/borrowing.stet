// Gives each train of one or two cars a steady train's rate, and leaves the other trains alone.
import ./accounts { Thresholds, Train, is_within_max_bias }
import ./baselines
import ./leaks
import ./lenders { Lender, Lenders }
import ./shrink { Shipment }
import ./verdicts { Verdict }

pub spec fn shipments_of(train: Train) -> [Shipment] {
  train.accounts.map(account => account.shipment)
}

// A train of one or two cars borrows from the last in `all` that may lend, if any may. No other
// does.
pub spec fn borrows_by_the_rule(verdict: Verdict, cars: [Shipment], all: [Train]) -> Bool {
  cars.size > 0
    and if verdict is :borrowed(ppm, train, loaded) {
      cars.size <= 2 and lenders.is_last_lender(Lender { train, loaded, ppm }, cars[0], all)
    } else {
      cars.size >= 3 or every other in all { not lenders.may_lend(other, cars[0]) }
    }
}

// It was settled from its own cars, and hasn't borrowed yet.
pub spec fn is_on_its_own(train: Train) -> Bool {
  train.accounts.size > 0
    and train.verdict is not :borrowed(_, _, _)
    and (train.verdict == :too_few_cars) == (train.accounts.size <= 2)
}

// Each car's bias is the lender's share of its load. There are no leaks, and the second list has
// the whole of a large apparent loss.
pub spec fn is_settled_at(train: Train, ppm: Int, thresholds: Thresholds) -> Bool {
  every account in train.accounts {
    account.scale_bias == baselines.share_of(account.shipment, ppm)
      and account.leaked_kg is none
      and if account.apparent_loss >= max(thresholds.min_leak_kg, 2000) {
        account.unclear_kg == account.apparent_loss
      } else {
        account.unclear_kg is none
      }
  }
}

// Settles a train of one or two cars at a steady train's rate.
pub fn settle_borrowing(train: [Shipment], lender: Lender, thresholds: Thresholds) -> Train {
  require train.size <= 2
  claim result.verdict == :borrowed(lender.ppm, lender.train, lender.loaded)
    and result.accounts.size == train.size
  claim every at, account in result.accounts { account.shipment == train[at] }
  claim is_settled_at(result, lender.ppm, thresholds)

  verdict = Verdict.borrowed(lender.ppm, lender.train, lender.loaded)
  accounts.divide(train, verdict, leaks.measure(train), thresholds)
}

fn borrow_if_short(edit train: Train, steady: Lenders, thresholds: Thresholds) {
  proved require is_on_its_own(train)
  claim shipments_of(train) == shipments_of(old train)
  claim every car: Shipment {
    train.accounts.count(account => account.shipment == car)
      == (old train).accounts.count(account => account.shipment == car)
  }

  claim every all: List<Train> {
    if steady.describes(all) { borrows_by_the_rule(train.verdict, shipments_of(train), all) }
  }

  claim if train.verdict is :borrowed(ppm, _, _) {
    is_settled_at(train, ppm, thresholds)
  } else {
    train == old train
  }

  if train.verdict != :too_few_cars { return }

  cars = train.accounts.map(account => account.shipment)
  found = steady.last_for(cars[0])
  if found is some(lender) { train = settle_borrowing(cars, lender, thresholds) }
  prove every all: List<Train> {
    if steady.describes(all) { borrows_by_the_rule(train.verdict, shipments_of(train), all) }
  } by {
    if steady.describes(all) { lenders.the_last_is_found(steady, all, found, cars[0]) }
  }
}

pub fn borrow_rates(edit settled: List<Train>, thresholds: Thresholds) {
  proved require every train in settled { is_on_its_own(train) }
  claim settled.size == (old settled).size
  claim every car: Shipment {
    settled.sum(train => train.accounts.count(account => account.shipment == car))
      == (old settled).sum(train => train.accounts.count(account => account.shipment == car))
  }

  claim every at, train in settled {
    is_made_from(train, (old settled)[at], old settled, thresholds)
  }

  steady = lenders.among(settled)
  for at in 0..settled.size { borrow_if_short(edit settled[at], steady, thresholds) }
}

// `train` is what became of `own`, which is one of `all`.
pub spec fn is_made_from(train: Train, own: Train, all: [Train], thresholds: Thresholds) -> Bool {
  shipments_of(train) == shipments_of(own)
    and borrows_by_the_rule(train.verdict, shipments_of(train), all)
    and if train.verdict is :borrowed(ppm, _, _) {
      is_settled_at(train, ppm, thresholds)
    } else {
      train == own
    }
}

pub proof fn a_borrowed_bias_has_the_limit(
  train: Train,
  own: [Train],
  at: Int,
  thresholds: Thresholds,
) {
  require 0 <= at < own.size, is_made_from(train, own[at], own, thresholds)
  require every other in own { is_within_max_bias(other, thresholds) }
  claim is_within_max_bias(train, thresholds)

  if train.verdict is :borrowed(ppm, _, _) {
    prove every account in train.accounts {
      account.scale_bias.abs() * 10_000
        <= thresholds.max_bias.units * account.shipment.trip.loading.kg + 5000
    } by {
      a_share_has_the_limit(account.shipment, ppm, thresholds.max_bias.units)
    }
  }
}

proof fn a_share_has_the_limit(car: Shipment, ppm: Int, limit: Int) {
  require ppm.abs() <= limit * 100
  claim baselines.share_of(car, ppm).abs() * 10_000 <= limit * car.trip.loading.kg + 5000
}
