// Divides each car's weight difference into its four parts, and finds the cars that probably
// leaked.
import ./leaks { Yardsticks }
import ./shrink { Shipment }
import ./values { Percent }
import ./verdicts { Verdict }

// A gain this large is more likely a mistake in a record.
const large_gain_kg = 2000

pub data Thresholds { max_bias: Percent, min_leak_kg: Int } where min_leak_kg >= 1

pub type Account {
  pub readonly shipment: Shipment,
  pub readonly scale_bias: Int,
  pub readonly apparent_loss: Int,

  // The part of the apparent loss that the rest of the train doesn't share, if it's a leak.
  pub readonly leaked_kg: Int?,

  // A loss that's worth naming, but can't be told from a difference that the car shares.
  pub readonly unclear_kg: Int?,
}
  claim @shipment.moisture + @shipment.cleaning + @scale_bias + @apparent_loss
    == @shipment.trip.loading.kg - @shipment.trip.ticket.kg
  claim if @leaked_kg is some(kg) { 1 <= kg <= @apparent_loss }
  claim if @unclear_kg is some(kg) { @leaked_kg is none and 1 <= kg <= @apparent_loss }

// The car's figure, in whichever list it is.
pub spec fn Account.named_kg(self) -> Int? { @leaked_kg else @unclear_kg }

// A named loss reaches --leak-kg, and on a train of three or more it's beyond what the train
// shares. A leak also stands out by --leak-kg from most of its train and of its companions.
pub spec fn Account.is_named_fairly(self, train: [Shipment], min_leak_kg: Int) -> Bool {
  kg = @named_kg() else return true
  kg >= min_leak_kg
    and (train.size < 3 or leaks.is_beyond_train(@shipment, kg, train))
    and (@leaked_kg is none or leaks.is_own_leak(@shipment, min_leak_kg, train))
}

// The car's list and its figure are the ones that these yardsticks give.
pub spec fn Account.is_measured_by(self, yardsticks: Yardsticks, min_leak_kg: Int) -> Bool {
  yardsticks.is_leak(@shipment, @apparent_loss, min_leak_kg) returns _
    and yardsticks.lost_kg(@shipment, @apparent_loss, min_leak_kg) returns _
    and yardsticks.is_leak(@shipment, @apparent_loss, min_leak_kg) == (@leaked_kg is not none)
    and yardsticks.lost_kg(@shipment, @apparent_loss, min_leak_kg) == @named_kg()
}

// Returns the car's whole gain, if that's large enough to check.
pub fn Account.gained_kg(self) -> Int? {
  if @apparent_loss <= -large_gain_kg { -@apparent_loss } else { none }
}

pub type Train { pub readonly verdict: Verdict, pub readonly accounts: List<Account> }
  claim every account in @accounts {
    account.scale_bias == verdicts.bias_by_the_rule(account.shipment, @verdict)
  }

// Returns the train with just some of its accounts, and the same verdict.
pub fn Train.with_only(self, is_wanted: fn(Account) -> Bool) -> Train {
  Train { verdict: @verdict, accounts: @accounts.filter(is_wanted) }
}

pub spec fn Train.cars(self) -> [Shipment] { @accounts.map(account => account.shipment) }

// No more of a load than --max-bias is written off to the scales.
pub spec fn Train.is_within(self, max_bias: Percent) -> Bool {
  @verdict.is_within(max_bias) and every account in @accounts {
    verdicts.is_allowed_bias(account.scale_bias, account.shipment, max_bias)
  }
}

pub proof fn the_rate_limits_each_bias(train: Train, max_bias: Percent) {
  require train.verdict.is_within(max_bias)
  claim train.is_within(max_bias)
}

// A train of one or two cars has no leaks, whether or not it borrows. Its second list has just the
// apparent losses that reach both 2,000 kg and --leak-kg, in full.
pub spec fn Train.follows_short_train_rule(self, min_leak_kg: Int) -> Bool {
  every account in @accounts {
    account.leaked_kg is none
      and if account.apparent_loss >= max(min_leak_kg, 2000) {
        account.unclear_kg == account.apparent_loss
      } else {
        account.unclear_kg is none
      }
  }
}

fn account_for(
  shipment: Shipment,
  scale_bias: Int,
  yardsticks: Yardsticks,
  thresholds: Thresholds,
) -> Account {
  apparent_loss = shipment.unexplained() - scale_bias
  is_leak = yardsticks.is_leak(shipment, apparent_loss, thresholds.min_leak_kg)
  lost_kg = yardsticks.lost_kg(shipment, apparent_loss, thresholds.min_leak_kg)
  leaked_kg = if is_leak { lost_kg } else { none }
  unclear_kg = if is_leak { none } else { lost_kg }
  Account { shipment, scale_bias, apparent_loss, leaked_kg, unclear_kg }
}

// Gives each car its account, with the bias that this verdict calls for.
pub fn divide(
  train: [Shipment],
  take verdict: Verdict,
  yardsticks: Yardsticks,
  thresholds: Thresholds,
) -> Train {
  proved require yardsticks.describes(train)
  claim result.cars() == train and result.verdict == old verdict
  claim every account in result.accounts {
    account.is_measured_by(yardsticks, thresholds.min_leak_kg)
  }

  var accounts = List<Account>()
  for car in train {
    accounts.push(account_for(car, verdict.scale_bias(car), yardsticks, thresholds))
  }

  Train { verdict, accounts }
}

// Settles a train from its own cars alone.
pub fn settle(train: [Shipment], thresholds: Thresholds) -> Train {
  claim result.cars() == train
  claim result.verdict.follows_from(train, thresholds.max_bias)
  claim result.is_within(thresholds.max_bias)
  claim if train.size <= 2 { result.follows_short_train_rule(thresholds.min_leak_kg) }
  claim every account in result.accounts { account.is_named_fairly(train, thresholds.min_leak_kg) }

  // detection.stet shows from this that real leaks are found, and that no clear loss is left out.
  claim leaks.measure(train) returns _ and every account in result.accounts {
    account.is_measured_by(leaks.measure(train), thresholds.min_leak_kg)
  }

  yardsticks = leaks.measure(train)
  verdict = verdicts.judge(yardsticks.whole, thresholds.max_bias)
  proof verdicts.steady_means_most_agree(yardsticks.whole, train, thresholds.max_bias)
  settled = divide(train, verdict, yardsticks, thresholds)
  prove every account in settled.accounts {
    account.is_named_fairly(train, thresholds.min_leak_kg)
  } by {
    leaks.a_leak_is_own_loss(
      yardsticks, train, account.shipment, account.apparent_loss, thresholds.min_leak_kg,
    )
    leaks.a_loss_is_beyond_train(
      yardsticks, train, account.shipment, account.apparent_loss, thresholds.min_leak_kg,
    )
  }

  settled
}
