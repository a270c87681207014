// Puts dollars on weights, at the price of the grade that each car was loaded as.
import ./accounts { Account }
import ./prices { Prices }
import ./records { Loading }
import ./values { Dollars }

pub fn has_price(loading: Loading, price_list: Prices) -> Bool {
  price_list.per_tonne(loading.grain, loading.grade) is not none
}

// What that much of the load is worth, to the nearest cent, with halves away from zero.
pub spec fn cents(kg: Int, loading: Loading, price_list: Prices) -> Int {
  per_tonne = price_list.per_tonne(loading.grain, loading.grade) else return 0
  exact = kg * per_tonne.units
  if exact >= 0 { (exact + 500) / 1000 } else { -((500 - exact) / 1000) }
}

// A car with no price is worth nothing here, and the report says how many of those there are.
pub fn as_loaded(kg: Int, loading: Loading, price_list: Prices) -> Dollars {
  claim result.units == cents(kg, loading, price_list)

  per_tonne = price_list.per_tonne(loading.grain, loading.grade) else return 0
  prices.value_of(kg, per_tonne)
}

pub data Worth {
  loaded: Dollars,
  paid_on: Dollars,
  difference: Dollars,
  moisture: Dollars,
  cleaning: Dollars,
  scale_bias: Dollars,
  apparent_loss: Dollars,
}

// Each car's figure is rounded before it's added, so the total is the same however cars are
// grouped.
fn total(accounts: [Account], price_list: Prices, kg: fn(Account) -> Int) -> Dollars {
  accounts.sum(account => as_loaded(kg(account), account.shipment.trip.loading, price_list))
}

pub spec fn total_cents(accounts: [Account], price_list: Prices, kg: fn(Account) -> Int) -> Int {
  accounts.sum(account => cents(kg(account), account.shipment.trip.loading, price_list))
}

pub fn of_bias(accounts: [Account], price_list: Prices) -> Dollars {
  claim result.units == total_cents(accounts, price_list, account => account.scale_bias)

  total(accounts, price_list, account => account.scale_bias)
}

pub fn of_weights(accounts: [Account], price_list: Prices) -> Worth {
  claim result.loaded.units
    == total_cents(accounts, price_list, account => account.shipment.trip.loading.kg)
  claim result.paid_on.units
    == total_cents(accounts, price_list, account => account.shipment.trip.ticket.kg)
  claim result.moisture.units
    == total_cents(accounts, price_list, account => account.shipment.moisture)
  claim result.cleaning.units
    == total_cents(accounts, price_list, account => account.shipment.cleaning)
  claim result.scale_bias.units == total_cents(accounts, price_list, account => account.scale_bias)

  // No cent is lost to rounding.
  claim result.difference == result.loaded - result.paid_on
  claim result.moisture + result.cleaning + result.scale_bias + result.apparent_loss
    == result.difference

  loaded = total(accounts, price_list, account => account.shipment.trip.loading.kg)
  paid_on = total(accounts, price_list, account => account.shipment.trip.ticket.kg)
  moisture = total(accounts, price_list, account => account.shipment.moisture)
  cleaning = total(accounts, price_list, account => account.shipment.cleaning)
  scale_bias = of_bias(accounts, price_list)

  // These two take what's left. If they were rounded too, the dollars wouldn't add up.
  difference = loaded - paid_on
  apparent_loss = difference - moisture - cleaning - scale_bias
  Worth { loaded, paid_on, difference, moisture, cleaning, scale_bias, apparent_loss }
}
