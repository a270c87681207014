// Gathers cars into trains.
import time
import ./records { Loading }
import ./shrink { Shipment }
import ./values { Name }

// A train can take a few days to load. After a longer gap, its name has been used again.
const max_loading_gap_days = 3

// The two cars have one train name and one grain, and crossed the same two scales.
pub spec fn ran_alike(a: Shipment, b: Shipment) -> Bool {
  a.trip.loading.train == b.trip.loading.train
    and a.trip.loading.grain == b.trip.loading.grain
    and a.trip.loading.elevator == b.trip.loading.elevator
    and a.trip.ticket.terminal == b.trip.ticket.terminal
}

pub spec fn loading_day(car: Shipment) -> Int { time.epoch_day(car.trip.loading.date) }

// The cars ran alike, and were loaded in this order with no gap of more than three days.
pub spec fn is_one_train(cars: [Shipment]) -> Bool {
  cars.size > 0
    and (every car in cars { ran_alike(car, cars[0]) })
    and every at in 1..cars.size { 0 <= loading_day(cars[at]) - loading_day(cars[at - 1]) <= 3 }
}

pub spec fn belong_together(a: Shipment, b: Shipment) -> Bool {
  ran_alike(a, b) and -3 <= loading_day(a) - loading_day(b) <= 3
}

// Returns the groups of cars that left together with one grain and crossed the same two scales,
// oldest first.
pub fn gather(shipments: [Shipment]) -> List<List<Shipment>> {
  // Each car is in just one train.
  claim every car: Shipment {
    result.sum(train => train.count(other => other == car))
      == shipments.count(other => other == car)
  }

  // No train holds strangers, and none is split.
  claim every train in result { is_one_train(train) }
  claim every i, first in result {
    every j, second in result {
      every a in first {
        every b in second { i == j or not belong_together(a, b) }
      }
    }
  }

  cars = in_loading_order(shipments)
  var trains = List<List<Shipment>>(), latest = Map<TrainKey, Int>()
  for done, shipment in cars {
    invariant every car: Shipment {
      trains.sum(train => train.count(other => other == car))
        == cars[..done].count(other => other == car)
    }

    // Only a key's newest train can still be loading.
    invariant is_gathered(trains, latest)

    // That's because the cars come in order.
    invariant every train in trains {
      done > 0 and train.size > 0 and last_day(train) <= loading_day(cars[done - 1])
    }

    place(edit trains, edit latest, shipment)
  }

  trains
}

fn in_loading_order(shipments: [Shipment]) -> List<Shipment> {
  claim is_permutation(result, shipments)
  claim every at in 1..result.size { loading_day(result[at - 1]) <= loading_day(result[at]) }

  shipments.sorted_by(car => (car.trip.loading.date, car.trip.loading.line))
}

// Each grain has its own formulas, and what they leave unexplained would look like another's leak.
data TrainKey { train: Name, grain: Name, elevator: Name, terminal: Name }

fn key_of(car: Shipment) -> TrainKey {
  Loading { train, grain, elevator, .. } = car.trip.loading
  TrainKey { train, grain, elevator, terminal: car.trip.ticket.terminal }
}

// Adds a car that was loaded no earlier than those before it. `latest` has each key's newest train.
fn place(edit trains: List<List<Shipment>>, edit latest: Map<TrainKey, Int>, car: Shipment) {
  proved require is_gathered(trains, latest)
  proved require every train in trains { train.size > 0 and last_day(train) <= loading_day(car) }
  claim is_gathered(trains, latest)
  claim every train in trains { train.size > 0 and last_day(train) <= loading_day(car) }
  claim every wanted: Shipment {
    trains.sum(train => train.count(other => other == wanted))
      == (old trains).sum(train => train.count(other => other == wanted)) + Int(car == wanted)
  }

  key = key_of(car)
  if latest.get(key) is some(at) and is_still_loading(trains[at], car.trip.loading.date) {
    trains[at].push(car)
  } else {
    latest[key] = trains.size
    trains.push([car])
  }
}

fn is_still_loading(train: [Shipment], date: time.Date) -> Bool {
  last = train.last() else panic("a train has a car")
  time.days_between(last.trip.loading.date, date) <= max_loading_gap_days
}

spec fn first_day(train: [Shipment]) -> Int {
  if train.size > 0 { loading_day(train[0]) } else { 0 }
}

spec fn last_day(train: [Shipment]) -> Int {
  if train.size > 0 { loading_day(train[train.size - 1]) } else { 0 }
}

spec fn is_gathered(trains: [List<Shipment>], latest: Map<TrainKey, Int>) -> Bool {
  (every train in trains { is_one_train(train) })
    and (every train in trains {
      every car in train { first_day(train) <= loading_day(car) <= last_day(train) }
    })
    and (every key, at in latest { 0 <= at < trains.size and key_of(trains[at][0]) == key })
    and (every at, train in trains {
      latest.get(key_of(train[0])) is some(newest) and at <= newest
    })
    and every j, later in trains {
      every i in 0..j {
        if ran_alike(trains[i][0], later[0]) { last_day(trains[i]) + 3 < first_day(later) }
      }
    }
}
