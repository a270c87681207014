// Divides each car's weight difference into its four parts, and finds the cars that probably
// leaked.
import ./shrink { Shipment }
import ./trains { Baseline, Verdict }
import ./values { Percent }

// A leak has to stand this far out of its train's scatter. For normally distributed weighing
// errors, that's about 3.4 standard deviations.
const scatters_per_leak = 5

pub data Thresholds { max_bias: Percent, min_leak_kg: Int } where min_leak_kg >= 1

pub type Account {
  pub readonly shipment: Shipment,
  pub readonly scale_bias: Int,
  pub readonly apparent_loss: Int,
}
  claim @shipment.moisture + @shipment.cleaning + @scale_bias + @apparent_loss
    == @shipment.trip.loading.kg - @shipment.trip.ticket.kg

// `kg` is the part of the apparent loss that the rest of the train doesn't share.
pub data Leak { account: Account, kg: Int }

pub data Train { baseline: Baseline?, verdict: Verdict, accounts: List<Account>, leaks: List<Leak> }

fn account_for(shipment: Shipment, baseline: Baseline?, max_bias: Percent) -> Account {
  scale_bias = trains.scale_bias(shipment, baseline, max_bias)
  Account { shipment, scale_bias, apparent_loss: shipment.unexplained() - scale_bias }
}

fn leak_from(account: Account, shared: Baseline, min_leak_kg: Int) -> Leak? {
  kg = min(account.apparent_loss, shared.excess(account.shipment))
  if kg < max(min_leak_kg, scatters_per_leak * shared.scatter_kg) { return none }
  Leak { account, kg }
}

pub fn settle(train: [Shipment], thresholds: Thresholds) -> Train {
  claim result.accounts.size == train.size
  claim every at, account in result.accounts { account.shipment == train[at] }
  claim every leak in result.leaks {
    train.has(leak.account.shipment)
      and thresholds.min_leak_kg <= leak.kg <= leak.account.apparent_loss
  }

  claim every leak in result.leaks { trains.stands_out(leak.account.shipment, leak.kg, train) }

  baseline = trains.baseline(train)
  accounts = train.map(shipment => account_for(shipment, baseline, thresholds.max_bias))
  var leaks = List<Leak>()
  for account in accounts {
    shared = baseline else break
    leak = leak_from(account, shared, thresholds.min_leak_kg) else continue
    proof trains.excess_stands_out(shared, account.shipment, leak.kg, train)
    leaks.push(leak)
  }

  Train { baseline, verdict: trains.verdict(baseline, thresholds.max_bias), accounts, leaks }
}

pub proof fn a_shared_amount_is_no_leak(train: [Shipment], thresholds: Thresholds, kg: Int) {
  require every car in train { car.unexplained() == kg }
  claim settle(train, thresholds).leaks.is_empty()
}

pub proof fn a_shared_rate_is_no_leak(train: [Shipment], thresholds: Thresholds) {
  require every a in train {
    every b in train {
      a.unexplained() * b.trip.loading.kg == b.unexplained() * a.trip.loading.kg
    }
  }

  claim settle(train, thresholds).leaks.is_empty()
}
