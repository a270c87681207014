// Divides each car's weight difference into its four parts, and finds the cars that probably
// leaked.
import ./leaks { End, Yardsticks }
import ./shrink { Shipment }
import ./trends
import ./values { Percent }
import ./verdicts { Verdict }

// A gain this large is more likely a mistake in a record.
const large_gain_kg = 2000

pub data Thresholds { max_bias: Percent, min_leak_kg: Int } where min_leak_kg >= 1

pub type Account {
  pub readonly shipment: Shipment,
  pub readonly scale_bias: Int,
  pub readonly apparent_loss: Int,

  // The part of the apparent loss that the rest of the train doesn't share, if it's a leak.
  pub readonly leaked_kg: Int?,

  // A loss that's worth naming, but can't be told from a difference that the car shares.
  pub readonly unclear_kg: Int?,
}
  claim @shipment.moisture + @shipment.cleaning + @scale_bias + @apparent_loss
    == @shipment.trip.loading.kg - @shipment.trip.ticket.kg
  claim if @leaked_kg is some(kg) { 1 <= kg <= @apparent_loss }
  claim if @unclear_kg is some(kg) { @leaked_kg is none and 1 <= kg <= @apparent_loss }

// The car's figure, in whichever list it is.
pub spec fn Account.named_kg(self) -> Int? { @leaked_kg else @unclear_kg }

// Returns the car's whole gain, if that's large enough to check.
pub fn Account.gained_kg(self) -> Int? {
  if @apparent_loss <= -large_gain_kg { -@apparent_loss } else { none }
}

pub type Train { pub readonly verdict: Verdict, pub readonly accounts: List<Account> }
  claim every account in @accounts {
    account.scale_bias == verdicts.bias_by_the_rule(account.shipment, @verdict)
  }

// Returns the train with just some of its accounts, and the same verdict.
pub fn Train.with_only(self, is_wanted: fn(Account) -> Bool) -> Train {
  Train { verdict: @verdict, accounts: @accounts.filter(is_wanted) }
}

fn account_for(
  shipment: Shipment,
  scale_bias: Int,
  yardsticks: Yardsticks,
  thresholds: Thresholds,
) -> Account {
  apparent_loss = shipment.unexplained() - scale_bias
  is_leak = yardsticks.is_leak(shipment, apparent_loss, thresholds.min_leak_kg)
  lost_kg = yardsticks.lost_kg(shipment, apparent_loss, thresholds.min_leak_kg)
  leaked_kg = if is_leak { lost_kg } else { none }
  unclear_kg = if is_leak { none } else { lost_kg }
  Account { shipment, scale_bias, apparent_loss, leaked_kg, unclear_kg }
}

// Gives each car its account, with the bias that this verdict calls for.
pub fn divide(
  train: [Shipment],
  take verdict: Verdict,
  yardsticks: Yardsticks,
  thresholds: Thresholds,
) -> Train {
  accounts = train.map(car => account_for(car, verdict.scale_bias(car), yardsticks, thresholds))
  Train { verdict, accounts }
}

// Settles a train from its own cars alone.
pub fn settle(train: [Shipment], thresholds: Thresholds) -> Train {
  claim result.accounts.size == train.size
  claim every at, account in result.accounts { account.shipment == train[at] }
  claim result.verdict.follows_from(train, thresholds.max_bias)
  claim every account in result.accounts {
    if account.leaked_kg is not none {
      leaks.is_own_leak(account.shipment, thresholds.min_leak_kg, train)
    }
  }

  claim every account in result.accounts {
    if account.named_kg() is some(kg) {
      kg >= thresholds.min_leak_kg
        and (train.size < 3 or leaks.is_beyond_train(account.shipment, kg, train))
    }
  }

  // detection.stet shows from this that real leaks are found, and that no clear loss is left out.
  claim leaks.measure(train) returns _
  claim every account in result.accounts {
    leaks.measure(train)
      .is_leak(account.shipment, account.apparent_loss, thresholds.min_leak_kg) returns _
  }

  claim every account in result.accounts {
    (account.leaked_kg is not none) == leaks.measure(train)
      .is_leak(account.shipment, account.apparent_loss, thresholds.min_leak_kg)
  }

  claim every account in result.accounts {
    leaks.measure(train)
      .lost_kg(account.shipment, account.apparent_loss, thresholds.min_leak_kg) returns _
  }

  claim every account in result.accounts {
    account.named_kg() == leaks.measure(train)
      .lost_kg(account.shipment, account.apparent_loss, thresholds.min_leak_kg)
  }

  // An amount and a rate that the train shares are no leak, whichever way each of them goes.
  claim every ppm: Int {
    if trends.share_a_difference(train, ppm) {
      every account in result.accounts { account.leaked_kg is none }
    }
  }

  // No more of a load than --max-bias is ever written off to the scales, to the nearest kilogram.
  claim every account in result.accounts {
    account.scale_bias.abs() * 10_000
      <= thresholds.max_bias.units * account.shipment.trip.loading.kg + 5000
  }

  yardsticks = leaks.measure(train)
  verdict = verdicts.judge(yardsticks.whole, thresholds.max_bias)
  proof verdicts.steady_means_most_agree(yardsticks.whole, train, thresholds.max_bias)
  settled = divide(train, verdict, yardsticks, thresholds)
  prove every account in settled.accounts {
    (if account.leaked_kg is not none {
      leaks.is_own_leak(account.shipment, thresholds.min_leak_kg, train)
    })
      and if account.named_kg() is some(kg) {
        train.size < 3 or leaks.is_beyond_train(account.shipment, kg, train)
      }
  } by {
    leaks.a_leak_is_own_loss(
      yardsticks, train, account.shipment, account.apparent_loss, thresholds.min_leak_kg,
    )
    leaks.a_loss_stands_out(
      yardsticks, train, account.shipment, account.apparent_loss, thresholds.min_leak_kg,
    )
  }

  settled
}

// A steady train's rate is within --max-bias, and so is each car's bias, to the nearest kilogram.
pub spec fn is_within_max_bias(train: Train, thresholds: Thresholds) -> Bool {
  (if train.verdict is :steady(ppm) { ppm.abs() <= thresholds.max_bias.units * 100 })
    and every account in train.accounts {
      account.scale_bias.abs() * 10_000
        <= thresholds.max_bias.units * account.shipment.trip.loading.kg + 5000
    }
}
