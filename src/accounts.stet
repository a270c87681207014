// Divides each car's weight difference into its four parts, and finds the cars that probably
// leaked.
import ./shrink { Shipment }
import ./trains { Baseline, Verdict }
import ./values { Percent }

// A leak has to stand this far out of its train's scatter. For normally distributed weighing
// errors, that's about 3.4 standard deviations.
const scatters_per_leak = 5

pub data Thresholds { max_bias: Percent, min_leak_kg: Int } where min_leak_kg >= 1

pub type Account {
  pub readonly shipment: Shipment,
  pub readonly scale_bias: Int,
  pub readonly apparent_loss: Int,
}
  claim @shipment.moisture + @shipment.cleaning + @scale_bias + @apparent_loss
    == @shipment.trip.loading.kg - @shipment.trip.ticket.kg

// `kg` is the part of the apparent loss that the rest of the train doesn't share.
pub data Leak { account: Account, kg: Int }

pub data Train { baseline: Baseline?, verdict: Verdict, accounts: List<Account>, leaks: List<Leak> }

fn account_for(shipment: Shipment, baseline: Baseline?, max_bias: Percent) -> Account {
  scale_bias = trains.scale_bias(shipment, baseline, max_bias)
  Account { shipment, scale_bias, apparent_loss: shipment.unexplained() - scale_bias }
}

fn leak_from(account: Account, baseline: Baseline?, min_leak_kg: Int) -> Leak? {
  shared = try baseline
  kg = min(account.apparent_loss, shared.excess(account.shipment))
  if kg < max(min_leak_kg, scatters_per_leak * shared.scatter_kg) { return none }
  Leak { account, kg }
}

pub fn settle(train: [Shipment], thresholds: Thresholds) -> Train {
  claim result.accounts.size == train.size
  claim every at, account in result.accounts { account.shipment == train[at] }

  baseline = trains.baseline(train)
  accounts = train.map(shipment => account_for(shipment, baseline, thresholds.max_bias))
  Train {
    baseline,
    verdict: trains.verdict(baseline, thresholds.max_bias),
    leaks: accounts.filter_map(account => leak_from(account, baseline, thresholds.min_leak_kg)),
    accounts,
  }
}
