// Gathers cars into trains.
import time
import ./shrink { Shipment }
import ./values { Name }

// A train can take a few days to load. After a longer gap, its name has been used again.
const max_loading_gap_days = 3

// Returns the groups of cars that left together and crossed the same two scales, oldest first.
pub fn gather(shipments: [Shipment]) -> List<List<Shipment>> {
  var trains = List<List<Shipment>>(), latest = Map<(Name, Name, Name), Int>()
  for shipment in shipments.sorted_by(car => (car.trip.loading.date, car.trip.loading.line)) {
    loading = shipment.trip.loading
    key = (loading.train, loading.elevator, shipment.trip.ticket.terminal)
    if latest.get(key) is some(at) and is_still_loading(trains[at], loading.date) {
      trains[at].push(shipment)
    } else {
      latest[key] = trains.size
      trains.push([shipment])
    }
  }

  trains
}

fn is_still_loading(train: [Shipment], date: time.Date) -> Bool {
  last = train.last() else panic("a train has a car")
  time.days_between(last.trip.loading.date, date) <= max_loading_gap_days
}
