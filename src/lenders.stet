// Finds the steady train that a train of one or two cars borrows its scale bias from.
import time
import ./accounts { Train }
import ./records { Loading }
import ./shrink { Shipment }
import ./trains { loading_day }
import ./values { Name }

// A steady train lends from the day that it's loaded until this many days later.
const max_age_days = 60

// A steady train, whose rate a train of one or two cars can borrow.
pub data Lender { train: Name, loaded: time.Date, ppm: Int }

// A steady train lends to one with its grain and its scales, that's loaded up to 60 days after it.
// `car` is the short train's first.
pub spec fn may_lend(steady: Train, car: Shipment) -> Bool {
  steady.verdict is :steady(_)
    and steady.accounts.size > 0
    and have_grain_and_scales_alike(steady.accounts[0].shipment, car)
    and 0 <= loading_day(car) - day_of(steady) <= 60
}

spec fn have_grain_and_scales_alike(a: Shipment, b: Shipment) -> Bool {
  a.trip.loading.grain == b.trip.loading.grain
    and a.trip.loading.elevator == b.trip.loading.elevator
    and a.trip.ticket.terminal == b.trip.ticket.terminal
}

spec fn day_of(train: Train) -> Int {
  if train.accounts.size > 0 { loading_day(train.accounts[0].shipment) } else { 0 }
}

// The lender has that train's name, date and exact rate.
pub spec fn stands_for(lender: Lender, steady: Train) -> Bool {
  steady.accounts.size > 0
    and lender.train == steady.accounts[0].shipment.trip.loading.train
    and lender.loaded == steady.accounts[0].shipment.trip.loading.date
    and steady.verdict == :steady(lender.ppm)
}

// Of the trains that may lend, this is the last by its date, and then by its place in the list.
pub spec fn is_last_lender(lender: Lender, car: Shipment, settled: [Train]) -> Bool {
  any at, steady in settled {
    may_lend(steady, car) and stands_for(lender, steady) and every other_at, other in settled {
      if may_lend(other, car) {
        day_of(other) < day_of(steady) or (day_of(other) == day_of(steady) and other_at <= at)
      }
    }
  }
}

// A steady rate includes what its grain's formulas leave unexplained, so it isn't lent to another.
data Route { grain: Name, elevator: Name, terminal: Name }

fn route_of(car: Shipment) -> Route {
  Loading { grain, elevator, .. } = car.trip.loading
  Route { grain, elevator, terminal: car.trip.ticket.terminal }
}

// Each route's steady trains, by the number of the day that they were loaded.
pub type Lenders { by_route: Map<Route, Map<Int, Lender>> }

spec fn is_steady_on(train: Train, route: Route, day: Int) -> Bool {
  train.verdict is :steady(_)
    and train.accounts.size > 0
    and route_of(train.accounts[0].shipment) == route
    and day_of(train) == day
}

spec fn Lenders.on(self, route: Route, day: Int) -> Lender? { (try @by_route.get(route)).get(day) }

pub spec fn Lenders.describes(self, settled: [Train]) -> Bool {
  every route: Route {
    every day: Int {
      if settled.find_last_where(train => is_steady_on(train, route, day)) is some(at) {
        @on(route, day) is some(lender) and stands_for(lender, settled[at])
      } else {
        @on(route, day) is none
      }
    }
  }
}

// Of two steady trains on one route and one day, this keeps the later in the list.
pub fn among(settled: [Train]) -> Lenders {
  claim result.describes(settled)

  var by_route = Map<Route, Map<Int, Lender>>()
  for done, train in settled {
    invariant Lenders { by_route }.describes(settled[..done])

    if train.verdict is :steady(ppm) {
      first_car = train.accounts[0].shipment
      loading = first_car.trip.loading
      edit by_day = by_route.get_or_insert(route_of(first_car), Map())
      by_day[loading.date.day_number()] = Lender { train: loading.train, loaded: loading.date, ppm }
    }
  }

  Lenders { by_route }
}

// This is the route's lender on the last of the 61 days that has one.
pub spec fn Lenders.has_as_last(self, found: Lender?, car: Shipment) -> Bool {
  if found is some(lender) {
    any day in loading_day(car) - 60..=loading_day(car) {
      @on(route_of(car), day) == lender and @has_none_after(day, car)
    }
  } else {
    @has_none_after(loading_day(car) - 61, car)
  }
}

spec fn Lenders.has_none_after(self, day: Int, car: Shipment) -> Bool {
  every later in day + 1..=loading_day(car) { @on(route_of(car), later) is none }
}

pub fn Lenders.last_for(self, first_car: Shipment) -> Lender? {
  claim @has_as_last(result, first_car)

  by_day = try @by_route.get(route_of(first_car))
  loaded = first_car.trip.loading.date.day_number()
  for age in 0..=max_age_days {
    if by_day.get(loaded - age) is some(lender) { return lender }
  }

  none
}

pub proof fn the_last_is_found(steady: Lenders, settled: [Train], found: Lender?, car: Shipment) {
  require steady.describes(settled), steady.has_as_last(found, car)
  claim if found is some(lender) {
    is_last_lender(lender, car, settled)
  } else {
    every train in settled { not may_lend(train, car) }
  }

  prove every train in settled {
    if may_lend(train, car) {
      is_steady_on(train, route_of(car), day_of(train))
        and steady.on(route_of(car), day_of(train)) is not none
    }
  }

  if found is some(lender) {
    day = time.epoch_day(lender.loaded)
    prove steady.on(route_of(car), day) == lender
      and steady.has_none_after(day, car)
      and 0 <= loading_day(car) - day <= 60
  }
}
