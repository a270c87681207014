import ./samples

fn settle_shortages(shortages: [Int]) -> Train {
  settle(shortages.map(kg => samples.shipment(kg)), 2)
}

fn Train.biases(self) -> List<Int> { @accounts.map(account => account.scale_bias) }

fn Train.losses(self) -> List<Int> { @accounts.map(account => account.apparent_loss) }

test "a leak doesn't move the train's bias" {
  train = settle_shortages([390, 400, 9000, 410, 380])
  expect train.biases() == [400, 400, 400, 400, 400]
  expect train.losses() == [-10, 0, 8600, 10, -20]
}

test "bias is in proportion to the load, and can favor the cooperative" {
  train = settle([samples.shipment(-300), samples.shipment(-300), samples.shipment(0, 50_000)], 2)
  expect train.biases() == [-300, -300, -150]
}

test "two cars are too few for an estimate" {
  train = settle_shortages([400, 400])
  expect train.verdict == :too_few_cars and train.losses() == [400, 400]
}

test "cars that disagree show no steady bias" {
  expect settle_shortages([0, 300, 600]).verdict == :steady
  train = settle_shortages([0, 301, 602])
  expect train.verdict == :unsteady and train.losses() == [0, 301, 602]
}

test "a shared difference that's too large for a scale stays in the apparent loss" {
  sign = each(1, -1)
  expect settle_shortages([2000 * sign; 3]).losses() == [0, 0, 0]
  train = settle_shortages([2001 * sign; 3])
  expect train.verdict == :too_large and train.biases() == [0, 0, 0]
}

test "the parts add up for any weights" (train: List<Shipment>, max_bias: Percent) {
  for account in settle(train, max_bias).accounts {
    shipment = account.shipment
    expect shipment.trip.ticket.kg
        + shipment.moisture
        + shipment.cleaning
        + account.scale_bias
        + account.apparent_loss
      == shipment.trip.loading.kg
  }
}
