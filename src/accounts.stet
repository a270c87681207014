// Divides each car's weight difference into its four parts, and finds the cars that probably
// leaked.
import ./baselines { Baseline, Verdict }
import ./shrink { Shipment }
import ./trends
import ./values { Percent }

// A leak has to stand this far out of its train's scatter. For normally distributed weighing
// errors, that's about 3.4 standard deviations.
const scatters_per_leak = 5

pub data Thresholds { max_bias: Percent, min_leak_kg: Int } where min_leak_kg >= 1

pub type Account {
  pub readonly shipment: Shipment,
  pub readonly scale_bias: Int,
  pub readonly apparent_loss: Int,

  // The part of the apparent loss that the rest of the train doesn't share, if it's a leak.
  pub readonly leaked_kg: Int?,
}
  claim @shipment.moisture + @shipment.cleaning + @scale_bias + @apparent_loss
    == @shipment.trip.loading.kg - @shipment.trip.ticket.kg
  claim if @leaked_kg is some(kg) { 1 <= kg <= @apparent_loss }

pub data Train { baseline: Baseline?, verdict: Verdict, accounts: List<Account> }

fn leak_from(shipment: Shipment, apparent_loss: Int, shared: Baseline?, min_leak_kg: Int) -> Int? {
  found = try shared
  if not found.trend.is_exceeded_by(shipment) { return none }

  kg = min(apparent_loss, found.excess(shipment))
  if kg < max(min_leak_kg, scatters_per_leak * found.scatter_kg) { none } else { kg }
}

fn account_for(shipment: Shipment, baseline: Baseline?, thresholds: Thresholds) -> Account {
  scale_bias = baselines.scale_bias(shipment, baseline, thresholds.max_bias)
  apparent_loss = shipment.unexplained() - scale_bias
  leaked_kg = leak_from(shipment, apparent_loss, baseline, thresholds.min_leak_kg)
  Account { shipment, scale_bias, apparent_loss, leaked_kg }
}

pub fn settle(train: [Shipment], thresholds: Thresholds) -> Train {
  claim result.accounts.size == train.size
  claim every at, account in result.accounts { account.shipment == train[at] }
  claim every account in result.accounts {
    if account.leaked_kg is some(kg) {
      kg >= thresholds.min_leak_kg and baselines.stands_out(account.shipment, kg, train)
    }
  }

  // An amount and a rate that the train shares are no leak, whichever way each of them goes.
  claim every ppm: Int {
    if trends.share_a_difference(train, ppm) {
      every account in result.accounts { account.leaked_kg is none }
    }
  }

  baseline = baselines.baseline(train)
  var accounts = List<Account>()
  for shipment in train {
    account = account_for(shipment, baseline, thresholds)
    prove if account.leaked_kg is some(kg) { baselines.stands_out(shipment, kg, train) } by {
      if baseline is some(shared) and account.leaked_kg is some(kg) {
        baselines.excess_stands_out(shared, shipment, kg, train)
      }
    }

    prove every ppm: Int {
      if trends.share_a_difference(train, ppm) { account.leaked_kg is none }
    } by {
      if baseline is some(shared) { trends.no_sharer_exceeds(shared.trend, train, shipment, ppm) }
    }

    accounts.push(account)
  }

  Train { baseline, verdict: baselines.verdict(baseline, thresholds.max_bias), accounts }
}

pub proof fn a_shared_amount_is_no_leak(train: [Shipment], thresholds: Thresholds, kg: Int) {
  require every car in train { car.unexplained() == kg }
  claim every account in settle(train, thresholds).accounts { account.leaked_kg is none }
}

pub proof fn a_shared_rate_is_no_leak(train: [Shipment], thresholds: Thresholds) {
  require every a in train {
    every b in train {
      a.unexplained() * b.trip.loading.kg == b.unexplained() * a.trip.loading.kg
    }
  }

  claim every account in settle(train, thresholds).accounts { account.leaked_kg is none }
}
