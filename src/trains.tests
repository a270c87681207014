import ./samples

fn car_on(
  train: Str,
  day: Int,
  elevator: Str = "Rosetown",
  terminal: Str = "Vancouver",
  grain: Str = "wheat",
) -> Shipment {
  var shipment = samples.shipment(0)
  shipment.trip.loading.train = samples.name(train)
  shipment.trip.loading.date = samples.day(day)
  shipment.trip.loading.elevator = samples.name(elevator)
  shipment.trip.ticket.terminal = samples.name(terminal)
  shipment.trip.loading.grain = samples.name(grain)
  shipment.trip.ticket.grain = samples.name(grain)
  shipment
}

fn loading_days(shipments: [Shipment]) -> List<List<Int>> {
  gather(shipments).map(train => train.map(shipment => Int(shipment.trip.loading.date.day)))
}

test "a train can load over several days, and its name can come back" {
  shipments = [car_on("G1", 8), car_on("G1", 1), car_on("G2", 2), car_on("G1", 4)]
  expect loading_days(shipments) == [[1, 4], [2], [8]]
}

test "cars that crossed different scales aren't compared" {
  shipments = [
    car_on("G1", 1),
    car_on("G1", 2, elevator: "Kyle"),
    car_on("G1", 3, terminal: "Rupert"),
  ]
  expect loading_days(shipments) == [[1], [2], [3]]
}

test "another grain doesn't bridge a gap of more than three days" {
  shipments = [car_on("G1", 1), car_on("G1", 3, grain: "canola"), car_on("G1", 5)]
  expect loading_days(shipments) == [[1], [3], [5]]
}
