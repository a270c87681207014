import ./samples

// A car for each loading day. Each is 100,000 kg, and short by this much.
fn train_of(name: Str, days: [Int], short_kg: Int, grain: Str = "wheat") -> List<Shipment> {
  days.map(day => {
    var car = samples.shipment(short_kg)
    car.trip.loading.train = samples.name(name)
    car.trip.loading.date = samples.day(day)
    car.trip.ticket.date = samples.day(day + 7)
    car.trip.loading.grain = samples.name(grain)
    car.trip.ticket.grain = samples.name(grain)
    car
  })
}

// The train that S1 borrows from, and the bias of each of S1's cars.
fn borrowed_by_s1(cars: [Shipment]) -> (Text?, List<Int>) {
  settled = accounts.settle_all(cars, accounts.Thresholds { max_bias: 2, min_leak_kg: 300 })
  short = settled.first_where(train => train.accounts[0].shipment.trip.loading.train.text() == "S1")
    else panic("there's an S1")
  name: Text? = if short.verdict is :borrowed(lender) { lender.train.text() } else { none }
  (name, short.accounts.map(account => account.scale_bias))
}

test "a short train doesn't borrow from another grain" {
  cars = train_of("G1", [1; 3], -550, "canola") + train_of("S1", [5], 400)
  expect borrowed_by_s1(cars) == (none, [0])
}

test "nor does another grain's later train keep it from borrowing from its own" {
  cars =
    train_of("G1", [1; 3], 400) + train_of("G2", [4; 3], -550, "canola") + train_of("S1", [5], 400)
  expect borrowed_by_s1(cars) == ("G1", [400])
}

test "a train's date is its first loading's, whether it lends or borrows" {
  steady = train_of("G1", [2, 3, 4], 400)
  expect borrowed_by_s1(steady + train_of("S1", [1, 4], 0)) == (none, [0, 0])
  expect borrowed_by_s1(steady + train_of("S1", [2], 0)) == ("G1", [400])
  expect borrowed_by_s1(steady + train_of("S1", [62, 65], 0)) == ("G1", [400, 400])
  expect borrowed_by_s1(steady + train_of("S1", [63], 0)) == (none, [0])
}

test "a steady rate of 0 is borrowed like any other" {
  cars = train_of("G1", [1; 3], 400) + train_of("G2", [4; 3], 0) + train_of("S1", [5], 400)
  expect borrowed_by_s1(cars) == ("G2", [0])
}

test "a longer train never borrows, even if it isn't steady" {
  expect borrowed_by_s1(train_of("G1", [1; 3], 400) + train_of("S1", [5; 3], 3000))
    == (none, [0, 0, 0])
}
