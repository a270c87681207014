import ./samples { cars_on }
import ./settlement

// The train that S1 borrows from, and the bias of each of S1's cars.
fn borrowed_by_s1(cars: [Shipment]) -> (Text?, List<Int>) {
  settled = settlement.settle_all(cars, samples.usual)
  short = settled.first_where(train => train.accounts[0].shipment.trip.loading.train.text() == "S1")
    else panic("there's an S1")
  name: Text? = if short.verdict is :borrowed(_, lender, _) { lender.text() } else { none }
  (name, short.accounts.map(account => account.scale_bias))
}

test "a short train doesn't borrow from another grain" {
  cars = cars_on(1, 8, [-550; 3], "G1", "canola") + cars_on(5, 12, [400], "S1")
  expect borrowed_by_s1(cars) == (none, [0])
}

test "another grain's later train doesn't keep a short train from borrowing from its own" {
  cars = cars_on(1, 8, [400; 3], "G1")
    + cars_on(4, 11, [-550; 3], "G2", "canola")
    + cars_on(5, 12, [400], "S1")
  expect borrowed_by_s1(cars) == ("G1", [400])
}

test "a train's date is its first loading's, whether it lends or borrows" {
  steady = [2, 3, 4].map(day => samples.shipment(400, loaded: day, unloaded: day + 7))
  cases: List<(List<Int>, Text?, List<Int>)> = [
    ([1, 4], none, [0, 0]),
    ([2], "G1", [400]),
    ([62, 65], "G1", [400, 400]),
    ([63], none, [0]),
  ]
  for (days, lender, biases) in cases {
    short = days.map(day => samples.shipment(0, loaded: day, unloaded: day + 7, train: "S1"))
    expect borrowed_by_s1(steady + short) == (lender, biases)
  }
}

test "a steady rate of 0 is borrowed like any other" {
  cars = cars_on(1, 8, [400; 3], "G1") + cars_on(4, 11, [0; 3], "G2") + cars_on(5, 12, [400], "S1")
  expect borrowed_by_s1(cars) == ("G2", [0])
}

test "a longer train never borrows, even if it isn't steady" {
  expect borrowed_by_s1(cars_on(1, 8, [400; 3], "G1") + cars_on(5, 12, [3000; 3], "S1"))
    == (none, [0, 0, 0])
}
