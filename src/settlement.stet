// Settles all of the paired cars: it gathers them into trains, settles each train from its own
// cars, and then lets the short ones borrow.
import ./accounts { Thresholds, Train, settle }
import ./borrowing { borrows_by_the_rule, is_on_its_own }
import ./shrink { Shipment }
import ./trains

fn settle_each(shipments: [Shipment], thresholds: Thresholds) -> List<Train> {
  // Each paired car has just one account.
  claim every car: Shipment {
    result.sum(train => train.accounts.count(account => account.shipment == car))
      == shipments.count(other => other == car)
  }

  // The trains are the ones that were gathered, and each is settled with these thresholds.
  claim trains.gather(shipments) returns _
  claim result.size == trains.gather(shipments).size
  claim every at, cars in trains.gather(shipments) {
    settle(cars, thresholds) returns _ and result[at] == settle(cars, thresholds)
  }

  claim every at, cars in trains.gather(shipments) { result[at].cars() == cars }
  claim every train in result {
    is_on_its_own(train) and train.is_within(thresholds.max_bias)
  }

  claim every train in result {
    if train.accounts.size <= 2 { train.follows_short_train_rule(thresholds.min_leak_kg) }
  }

  gathered = trains.gather(shipments)
  var settled = List<Train>()
  for train in take gathered { settled.push(settle(train, thresholds)) }

  settled
}

// Every train is settled from its own cars first, since one can lend to an earlier one of its day.
pub fn settle_all(shipments: [Shipment], thresholds: Thresholds) -> List<Train> {
  // Each paired car has just one account.
  claim every car: Shipment {
    result.sum(train => train.accounts.count(account => account.shipment == car))
      == shipments.count(other => other == car)
  }

  // The trains are the ones that were gathered.
  claim trains.gather(shipments) returns _
  claim result.size == trains.gather(shipments).size
  claim every at, cars in trains.gather(shipments) { result[at].cars() == cars }
  claim every train in result { borrows_by_the_rule(train.verdict, train.cars(), result) }

  claim every train in result {
    if train.accounts.size <= 2 { train.follows_short_train_rule(thresholds.min_leak_kg) }
  }

  // Any train that doesn't borrow, and so any of three or more cars, is settled from its own alone.
  claim every at, cars in trains.gather(shipments) {
    if cars.size >= 3 or result[at].verdict is not :borrowed(_, _, _) {
      settle(cars, thresholds) returns _ and result[at] == settle(cars, thresholds)
    }
  }

  // Borrowed or not, no more of a load than --max-bias is written off to the scales.
  claim every train in result { train.is_within(thresholds.max_bias) }

  var settled = settle_each(shipments, thresholds)
  spec own = settled
  borrowing.borrow_rates(edit settled, thresholds)
  prove every at, train in settled { train.is_within(thresholds.max_bias) } by {
    borrowing.a_borrowed_bias_has_the_limit(train, own, at, thresholds)
  }

  settled
}
