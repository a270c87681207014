import ./samples { shipment, usual }

test "a borrowed rate is a share of each load, and half a kilogram rounds away from zero" {
  sign = each(1, -1)
  cars = [shipment(0, 50_124), shipment(0, 50_125)]
  train = settle_borrowing(cars, samples.lender(4000 * sign), usual)
  expect train.accounts.map(account => account.scale_bias) == [200 * sign, 201 * sign]
  expect train.accounts.map(account => account.apparent_loss) == [-200 * sign, -201 * sign]
}

test "a car that borrows is named for what the bias leaves, and never as a leak" {
  ppm = each(4000, -4000)
  cars = [shipment(1999 + ppm / 10), shipment(2000 + ppm / 10)]
  train = settle_borrowing(cars, samples.lender(ppm), usual)
  expect train.accounts.all(account => account.leaked_kg is none)
  expect train.accounts.filter_map(account => account.unclear_kg) == [2000]

  stricter = settle_borrowing(cars, samples.lender(ppm), Thresholds { ..usual, min_leak_kg: 2001 })
  expect stricter.accounts.all(account => account.unclear_kg is none)
}
