import ./samples

const price_text = "grain,grade,price_per_tonne\nwheat,1 CWRS,305\nwheat,Sample,0\n"

fn graded(grade: Str) -> Loading {
  Loading { ..samples.loading(1, 1), grade: samples.name(grade) }
}

test "half a cent rounds away from zero, for a loss or a gain" {
  price_list = prices.read_prices(price_text)
  expect as_loaded(101, graded("1 CWRS"), price_list) == 30.81
  expect as_loaded(-101, graded("1 CWRS"), price_list) == -30.81
}

test "a car with no price is worth nothing, and a price of 0 is still a price" {
  price_list = prices.read_prices(price_text)
  expect as_loaded(100_000, graded(each("Feed", "Sample")), price_list) == 0
  expect has_price(graded("Sample"), price_list) and not has_price(graded("Feed"), price_list)
}

test "a downgraded car's ticket is valued at the loaded grade" {
  var car = samples.shipment(1000)
  car.trip.ticket.grade = samples.name("Sample")
  train = accounts.settle([car], samples.usual)
  worth = of_weights(train.accounts, prices.read_prices(price_text))
  expect worth.paid_on == 30_195 and worth.apparent_loss == 305
}
