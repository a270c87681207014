import ./samples { shipment }

fn loading_days(shipments: [Shipment]) -> List<List<Int>> {
  gather(shipments).map(train => train.map(car => Int(car.trip.loading.date.day)))
}

test "a train can load over several days, and its name can come back" {
  shipments = [
    shipment(0, loaded: 8, unloaded: 15),
    shipment(0, loaded: 1),
    shipment(0, loaded: 2, train: "G2"),
    shipment(0, loaded: 4),
  ]
  expect loading_days(shipments) == [[1, 4], [2], [8]]
}

test "cars that crossed different scales aren't compared" {
  shipments = [
    shipment(0, loaded: 1),
    shipment(0, loaded: 2, elevator: "Kyle"),
    shipment(0, loaded: 3, terminal: "Rupert"),
  ]
  expect loading_days(shipments) == [[1], [2], [3]]
}

test "another grain doesn't bridge a gap of more than three days" {
  shipments = [
    shipment(0, loaded: 1),
    shipment(0, loaded: 3, grain: "canola"),
    shipment(0, loaded: 5),
  ]
  expect loading_days(shipments) == [[1], [3], [5]]
}
