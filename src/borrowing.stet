// Gives each train of one or two cars a steady train's rate, and leaves the other trains alone.
import ./accounts { Thresholds, Train }
import ./leaks
import ./lenders { Lender, Lenders }
import ./shrink { Shipment }
import ./verdicts { Verdict }

// A train of one or two cars borrows from the last in `all` that may lend, if any may. No other
// does.
pub spec fn borrows_by_the_rule(verdict: Verdict, cars: [Shipment], all: [Train]) -> Bool {
  cars.size > 0
    and if verdict is :borrowed(ppm, train, loaded) {
      cars.size <= 2 and lenders.is_last_lender(Lender { train, loaded, ppm }, cars[0], all)
    } else {
      cars.size >= 3 or every other in all { not lenders.may_lend(other, cars[0]) }
    }
}

// It was settled from its own cars, and hasn't borrowed yet.
pub spec fn is_on_its_own(train: Train) -> Bool {
  train.accounts.size > 0
    and train.verdict is not :borrowed(_, _, _)
    and (train.verdict == :too_few_cars) == (train.accounts.size <= 2)
}

// Settles a train of one or two cars at a steady train's rate.
pub fn settle_borrowing(train: [Shipment], lender: Lender, thresholds: Thresholds) -> Train {
  require train.size <= 2
  claim result.cars() == train
  claim result.verdict == :borrowed(lender.ppm, lender.train, lender.loaded)
  claim result.follows_short_train_rule(thresholds.min_leak_kg)

  verdict = Verdict.borrowed(lender.ppm, lender.train, lender.loaded)
  accounts.divide(train, verdict, leaks.measure(train), thresholds)
}

fn borrow_if_short(edit train: Train, steady: Lenders, thresholds: Thresholds) {
  proved require is_on_its_own(train)
  claim train.cars() == (old train).cars()
  claim every car: Shipment {
    train.accounts.count(account => account.shipment == car)
      == (old train).accounts.count(account => account.shipment == car)
  }

  claim every all: List<Train> {
    if steady.describes(all) { borrows_by_the_rule(train.verdict, train.cars(), all) }
  }

  claim if train.verdict is :borrowed(_, _, _) {
    train.follows_short_train_rule(thresholds.min_leak_kg)
  } else {
    train == old train
  }

  if train.verdict != :too_few_cars { return }

  cars = train.accounts.map(account => account.shipment)
  found = steady.last_for(cars[0])
  if found is some(lender) { train = settle_borrowing(cars, lender, thresholds) }
  prove every all: List<Train> {
    if steady.describes(all) { borrows_by_the_rule(train.verdict, train.cars(), all) }
  } by {
    if steady.describes(all) { lenders.the_last_is_found(steady, all, found, cars[0]) }
  }
}

pub fn borrow_rates(edit settled: List<Train>, thresholds: Thresholds) {
  proved require every train in settled { is_on_its_own(train) }
  claim settled.size == (old settled).size
  claim every car: Shipment {
    settled.sum(train => train.accounts.count(account => account.shipment == car))
      == (old settled).sum(train => train.accounts.count(account => account.shipment == car))
  }

  claim every at, train in settled {
    is_made_from(train, (old settled)[at], old settled, thresholds)
  }

  steady = lenders.among(settled)
  for at in 0..settled.size { borrow_if_short(edit settled[at], steady, thresholds) }
}

// `train` is what became of `own`, which is one of `all`.
pub spec fn is_made_from(train: Train, own: Train, all: [Train], thresholds: Thresholds) -> Bool {
  train.cars() == own.cars()
    and borrows_by_the_rule(train.verdict, train.cars(), all)
    and if train.verdict is :borrowed(_, _, _) {
      train.follows_short_train_rule(thresholds.min_leak_kg)
    } else {
      train == own
    }
}

pub proof fn a_borrowed_bias_has_the_limit(
  train: Train,
  own: [Train],
  at: Int,
  thresholds: Thresholds,
) {
  require 0 <= at < own.size, is_made_from(train, own[at], own, thresholds)
  require every other in own { other.is_within(thresholds.max_bias) }
  claim train.is_within(thresholds.max_bias)

  accounts.the_rate_limits_each_bias(train, thresholds.max_bias)
}
