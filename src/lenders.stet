// Finds the steady train that a train of one or two cars borrows its scale bias from.
import ./accounts { Train }
import ./baselines { Lender }
import ./records { Loading }
import ./shrink { Shipment }
import ./values { Name }

// A steady train lends from the day that it's loaded until this many days later.
const max_age_days = 60

// A steady rate includes what its grain's formulas leave unexplained, so it isn't lent to another.
data Route { grain: Name, elevator: Name, terminal: Name }

fn route_of(car: Shipment) -> Route {
  Loading { grain, elevator, .. } = car.trip.loading
  Route { grain, elevator, terminal: car.trip.ticket.terminal }
}

// Each route's steady trains, by the number of the day that they were loaded.
pub type Lenders { by_route: Map<Route, Map<Int, Lender>> }

// Of two steady trains on one route and one day, this keeps the later in the list.
pub fn among(settled: [Train]) -> Lenders {
  var by_route = Map<Route, Map<Int, Lender>>()
  for train in settled {
    if train.verdict == :steady and train.baseline is some(shared) {
      first_car = train.accounts[0].shipment
      loading = first_car.trip.loading
      edit by_day = by_route.get_or_insert(route_of(first_car), Map())
      by_day[loading.date.day_number()] = Lender {
        train: loading.train,
        loaded: loading.date,
        ppm: shared.ppm,
      }
    }
  }

  Lenders { by_route }
}

pub fn Lenders.last_for(self, short: Train) -> Lender? {
  first_car = short.accounts[0].shipment
  by_day = try @by_route.get(route_of(first_car))
  loaded = first_car.trip.loading.date.day_number()
  for age in 0..=max_age_days {
    if by_day.get(loaded - age) is some(lender) { return lender }
  }

  none
}
