// Adds up the accounts: their weights in all, and their bias for each pair of scales.
import ./accounts { Account }
import ./pairing { Trip }
import ./periods { TrainPart }
import ./prices { Prices }
import ./valuation
import ./values { Dollars, Name }

pub data Totals {
  loaded: Int,
  paid_on: Int,
  moisture: Int,
  cleaning: Int,
  scale_bias: Int,
  apparent_loss: Int,
}

pub fn add_up(accounts: [Account]) -> Totals {
  claim result.loaded == accounts.sum(account => account.shipment.trip.loading.kg)
  claim result.paid_on == accounts.sum(account => account.shipment.trip.ticket.kg)
  claim result.moisture + result.cleaning + result.scale_bias + result.apparent_loss
    == result.loaded - result.paid_on

  Totals {
    loaded: accounts.sum(account => account.shipment.trip.loading.kg),
    paid_on: accounts.sum(account => account.shipment.trip.ticket.kg),
    moisture: accounts.sum(account => account.shipment.moisture),
    cleaning: accounts.sum(account => account.shipment.cleaning),
    scale_bias: accounts.sum(account => account.scale_bias),
    apparent_loss: accounts.sum(account => account.apparent_loss),
  }
}

// The two scales that a car crossed.
pub data Scales { elevator: Name, terminal: Name }

pub fn scales_of(trip: Trip) -> Scales {
  Scales { elevator: trip.loading.elevator, terminal: trip.ticket.terminal }
}

// The rates of a pair of scales' steady trains, and what its bias is worth, borrowed or not.
pub data ScalesBias { ppms: List<Int> = [], value: Dollars = 0 }

pub fn add_up_by_scales(trains: [TrainPart], price_list: Prices) -> Map<Scales, ScalesBias> {
  // The values add up to the Weights table's scale bias.
  claim result.values().sum(bias => bias.value.units) == valuation.total_cents(
    trains.flat_map(train => train.shown.accounts),
    price_list,
    account => account.scale_bias,
  )

  var biases = Map<Scales, ScalesBias>()
  for done, train in trains {
    invariant biases.values().sum(bias => bias.value.units) == valuation.total_cents(
      trains[..done].flat_map(part => part.shown.accounts),
      price_list,
      account => account.scale_bias,
    )

    if train.shown.verdict is :steady(_) | :borrowed(_, _, _) {
      scales = scales_of(train.shown.accounts[0].shipment.trip)
      edit bias = biases.get_or_insert(scales, ScalesBias {})
      if train.shown.verdict is :steady(ppm) { bias.ppms.push(ppm) }
      bias.value += valuation.of_bias(train.shown.accounts, price_list)
    }
  }

  biases
}
