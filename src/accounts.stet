// Divides each car's weight difference into its four parts, and finds the cars that probably
// leaked.
import ./baselines { Baseline, Lender, Verdict }
import ./leaks { End, Yardsticks }
import ./lenders
import ./shrink { Shipment }
import ./trains
import ./trends
import ./values { Percent }

pub data Thresholds { max_bias: Percent, min_leak_kg: Int } where min_leak_kg >= 1

pub type Account {
  pub readonly shipment: Shipment,
  pub readonly scale_bias: Int,
  pub readonly apparent_loss: Int,

  // The part of the apparent loss that the rest of the train doesn't share, if it's a leak.
  pub readonly leaked_kg: Int?,

  // A loss that's worth naming, but can't be told from a difference that the car shares.
  pub readonly unclear_kg: Int?,
}
  claim @shipment.moisture + @shipment.cleaning + @scale_bias + @apparent_loss
    == @shipment.trip.loading.kg - @shipment.trip.ticket.kg
  claim if @leaked_kg is some(kg) { 1 <= kg <= @apparent_loss }
  claim if @unclear_kg is some(kg) { @leaked_kg is none and 1 <= kg <= @apparent_loss }

pub data Train { baseline: Baseline?, verdict: Verdict, accounts: List<Account> }

fn account_for(
  shipment: Shipment,
  scale_bias: Int,
  yardsticks: Yardsticks,
  thresholds: Thresholds,
) -> Account {
  apparent_loss = shipment.unexplained() - scale_bias
  leaked_kg = yardsticks.leaked_kg(shipment, apparent_loss, thresholds.min_leak_kg)
  lost_kg = yardsticks.lost_kg(shipment, apparent_loss, thresholds.min_leak_kg)
  unclear_kg = if leaked_kg is none { lost_kg } else { none }
  Account { shipment, scale_bias, apparent_loss, leaked_kg, unclear_kg }
}

// Settles a train from its own cars alone.
pub fn settle(train: [Shipment], thresholds: Thresholds) -> Train {
  claim result.accounts.size == train.size
  claim every at, account in result.accounts { account.shipment == train[at] }
  claim every account in result.accounts {
    if account.leaked_kg is some(kg) {
      kg >= thresholds.min_leak_kg
        and leaks.is_own_loss(account.shipment, kg, train)
        and every end: End {
          leaks.is_own_loss(account.shipment, kg, leaks.companions(account.shipment, train, end))
        }
    }
  }

  claim every account in result.accounts {
    if account.unclear_kg is some(kg) {
      kg >= thresholds.min_leak_kg
        and (train.size < 3 or baselines.stands_out(account.shipment, kg, train))
    }
  }

  // detection.stet shows from this that real leaks are found, and that no clear loss is left out.
  claim leaks.measure(train) returns _
  claim every account in result.accounts {
    leaks.measure(train)
      .leaked_kg(account.shipment, account.apparent_loss, thresholds.min_leak_kg) returns _
  }

  claim every account in result.accounts {
    account.leaked_kg == leaks.measure(train)
      .leaked_kg(account.shipment, account.apparent_loss, thresholds.min_leak_kg)
  }

  claim every account in result.accounts {
    leaks.measure(train)
      .lost_kg(account.shipment, account.apparent_loss, thresholds.min_leak_kg) returns _
  }

  claim every account in result.accounts {
    account.leaked_kg is not none
      or account.unclear_kg == leaks.measure(train)
        .lost_kg(account.shipment, account.apparent_loss, thresholds.min_leak_kg)
  }

  // An amount and a rate that the train shares are no leak, whichever way each of them goes.
  claim every ppm: Int {
    if trends.share_a_difference(train, ppm) {
      every account in result.accounts { account.leaked_kg is none }
    }
  }

  // On a steady train, a car's bias is the middle car's share of its load. On any other, it's 0.
  claim if result.baseline is some(shared) {
    train.size >= 3
      and baselines.is_middle_rate(shared.ppm, train)
      and (result.verdict == :steady) == baselines.is_steady(shared.ppm, train, thresholds.max_bias)
  } else {
    train.size < 3 and result.verdict == :too_few_cars
  }

  claim every account in result.accounts {
    account.scale_bias
      == if result.verdict == :steady and result.baseline is some(shared) {
        baselines.share_of(account.shipment, shared.ppm)
      } else {
        0
      }
  }

  // No more of a load than --max-bias is ever written off to the scales, to the nearest kilogram.
  claim every account in result.accounts {
    account.scale_bias.abs() * 10_000
      <= thresholds.max_bias.units * account.shipment.trip.loading.kg + 5000
  }

  yardsticks = leaks.measure(train)
  var accounts = List<Account>()
  for shipment in train {
    scale_bias = baselines.scale_bias(shipment, yardsticks.whole, thresholds.max_bias)
    account = account_for(shipment, scale_bias, yardsticks, thresholds)
    proof leaks.a_leak_is_own_loss(
      yardsticks, train, shipment, account.apparent_loss, thresholds.min_leak_kg,
    )
    proof leaks.a_loss_stands_out(
      yardsticks, train, shipment, account.apparent_loss, thresholds.min_leak_kg,
    )
    accounts.push(account)
  }

  baseline = yardsticks.whole
  prove if baseline is some(shared) {
    (baselines.verdict(baseline, thresholds.max_bias) == :steady)
      == baselines.is_steady(shared.ppm, train, thresholds.max_bias)
  } by {
    if baseline is some(found) {
      baselines.steady_means_most_agree(found, train, thresholds.max_bias)
    }
  }

  Train { baseline, verdict: baselines.verdict(baseline, thresholds.max_bias), accounts }
}

// Settles a train of one or two cars at a steady train's rate.
pub fn settle_borrowing(train: [Shipment], lender: Lender, thresholds: Thresholds) -> Train {
  require train.size <= 2

  yardsticks = leaks.measure(train)
  accounts = train.map(shipment => {
    account_for(shipment, baselines.kg_at_rate(shipment, lender.ppm), yardsticks, thresholds)
  })

  Train { baseline: none, verdict: :borrowed(lender), accounts }
}

fn settle_each(shipments: [Shipment], thresholds: Thresholds) -> List<Train> {
  // Each paired car has just one account.
  claim every car: Shipment {
    result.sum(train => train.accounts.count(account => account.shipment == car))
      == shipments.count(other => other == car)
  }

  // The trains are the ones that were gathered, and each is settled with these thresholds.
  claim trains.gather(shipments) returns _
  claim result.size == trains.gather(shipments).size
  claim every at, cars in trains.gather(shipments) {
    settle(cars, thresholds) returns _ and result[at] == settle(cars, thresholds)
  }

  gathered = trains.gather(shipments)
  var settled = List<Train>()
  spec all_trains = gathered
  for done, train in take gathered {
    invariant every car: Shipment {
      settled.sum(each_train => each_train.accounts.count(account => account.shipment == car))
        == all_trains[..done].sum(cars => cars.count(other => other == car))
    }

    settled.push(settle(train, thresholds))
  }

  settled
}

// Every train is settled from its own cars first, since one can lend to an earlier one of its day.
pub fn settle_all(shipments: [Shipment], thresholds: Thresholds) -> List<Train> {
  var settled = settle_each(shipments, thresholds)
  steady = lenders.among(settled)
  for edit train in settled {
    if train.verdict == :too_few_cars and steady.last_for(train) is some(lender) {
      train = settle_borrowing(train.accounts.map(account => account.shipment), lender, thresholds)
    }
  }

  settled
}
