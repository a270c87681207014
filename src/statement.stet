// Accounts for a period's loadings: what was on its way, what was shipped, and what became of them.
import time
import ./pairing { Pairing, Trip }
import ./periods { Period }
import ./prices { Prices }
import ./records { Loading, Ticket }
import ./transit
import ./valuation
import ./values { Dollars }

pub type Statement {
  pub readonly period: Period,
  pub readonly at_start: List<Loading>,
  pub readonly shipped: List<Loading>,
  pub readonly arrived: List<Loading>,
  pub readonly no_ticket: List<Loading>,
  pub readonly at_end: List<Loading>,
}
  // No loading appears from nowhere, vanishes or is counted twice.
  claim is_permutation(@at_start + @shipped, @arrived + @no_ticket + @at_end)

spec fn in_transit(day: Int, loadings: [Loading], tickets: [Ticket], max_days: Int) -> [Loading] {
  loadings.filter(
    loading => time.epoch_day(loading.date) <= day
      and not transit.is_over(loading, day, loadings, tickets, max_days)
  )
}

proof fn transit_ends_on_arrival(
  trip: Trip,
  day: Int,
  loadings: [Loading],
  tickets: [Ticket],
  max_days: Int,
) {
  require tickets.has(trip.ticket)
  require pairing.is_one_trip(trip.loading, trip.ticket, loadings, tickets, max_days)
  claim transit.is_over(trip.loading, day, loadings, tickets, max_days)
    == (time.epoch_day(trip.ticket.date) <= day)
}

proof fn arrivals_count(trips: [Trip], loading: Loading, period: Period, has_arrived: Bool) {
  require every trip in trips {
    trip.loading != loading or period.has(trip.ticket.date) == has_arrived
  }

  claim trips
      .filter(trip => period.has(trip.ticket.date))
      .map(trip => trip.loading)
      .count_of(loading)
    == if has_arrived { trips.count(trip => trip.loading == loading) } else { 0 }
}

// A period's share of the season's pairing, and the statement that accounts for it.
pub data Closing { shown: Pairing, books: Statement }

pub fn narrow_and_close(
  take season: Pairing,
  period: Period,
  loadings: [Loading],
  tickets: [Ticket],
  max_days: Int,
) -> Closing {
  require max_days >= 0
  proved require every trip in season.trips {
    tickets.has(trip.ticket)
      and pairing.is_one_trip(trip.loading, trip.ticket, loadings, tickets, max_days)
  }

  proved require every loading: Loading {
    season.trips.count(trip => trip.loading == loading)
        + season.stray_loadings.count(other => other == loading)
      == loadings.count(other => other == loading)
  }

  claim transit.track(loadings, tickets, max_days) returns _
  claim periods.is_share_of(
    result.shown,
    old season,
    period,
    transit.track(loadings, tickets, max_days),
  )

  // These two depend only on the day, so each period starts with what the last one ended with.
  claim result.books.at_start == in_transit(period.day_before(), loadings, tickets, max_days)
  claim result.books.at_end == in_transit(period.last_day(), loadings, tickets, max_days)

  claim result.books.period == period
  claim result.books.shipped == loadings.filter(loading => period.has(loading.date))
  claim result.books.arrived == result.shown.trips.map(trip => trip.loading)
  claim result.books.no_ticket == result.shown.stray_loadings

  spec all = season
  transits = transit.track(loadings, tickets, max_days)
  shown = periods.records_within(season, period, transits)
  at_start = loadings.filter(loading => transits.is_under_way(loading, period.day_before()))
  shipped = loadings.filter(loading => period.has(loading.date))
  arrived = shown.trips.map(trip => trip.loading)
  no_ticket = shown.stray_loadings
  at_end = loadings.filter(loading => transits.is_under_way(loading, period.last_day()))

  prove every trip in all.trips {
    period.has(trip.ticket.date)
      == (transits.is_ended(trip.loading, period.last_day())
        and not transits.is_ended(trip.loading, period.day_before()))
  } by {
    transit_ends_on_arrival(trip, period.day_before(), loadings, tickets, max_days)
    transit_ends_on_arrival(trip, period.last_day(), loadings, tickets, max_days)
  }

  // Both sides have the loadings that are still in transit, and those whose transit ended.
  prove every loading: Loading {
    at_start.count_of(loading) + shipped.count_of(loading)
      == arrived.count_of(loading) + no_ticket.count_of(loading) + at_end.count_of(loading)
  } by {
    spec is_done = transits.is_ended(loading, period.last_day())
      and not transits.is_ended(loading, period.day_before())
    arrivals_count(all.trips, loading, period, is_done)
    prove no_ticket.count_of(loading)
      == if is_done { all.stray_loadings.count_of(loading) } else { 0 }
    prove arrived.count_of(loading) + no_ticket.count_of(loading)
      == if is_done { loadings.count_of(loading) } else { 0 }
    prove at_start.count_of(loading) + shipped.count_of(loading) - at_end.count_of(loading)
      == if is_done { loadings.count_of(loading) } else { 0 }
  }

  Closing { shown, books: Statement { period, at_start, shipped, arrived, no_ticket, at_end } }
}

// Each of the statement's loadings is in just one of its first two rows.
pub fn Statement.unpriced_cars(self, price_list: Prices) -> Int {
  @at_start.count(loading => not valuation.has_price(loading, price_list))
    + @shipped.count(loading => not valuation.has_price(loading, price_list))
}

pub data Tally { cars: Int, kg: Int, value: Dollars }

pub fn tally(loadings: [Loading], price_list: Prices) -> Tally {
  claim result.cars == loadings.size and result.kg == loadings.sum(loading => loading.kg)
  claim result.value.units
    == loadings.sum(loading => valuation.cents(loading.kg, loading, price_list))

  Tally {
    cars: loadings.size,
    kg: loadings.sum(loading => loading.kg),
    value: loadings.sum(loading => valuation.as_loaded(loading.kg, loading, price_list)),
  }
}

pub proof fn balances(books: Statement, price_list: Prices) {
  claim if tally(books.at_start, price_list) returns at_start
      and tally(books.shipped, price_list) returns shipped
      and tally(books.arrived, price_list) returns arrived
      and tally(books.no_ticket, price_list) returns no_ticket
      and tally(books.at_end, price_list) returns at_end {
    at_start.cars + shipped.cars == arrived.cars + no_ticket.cars + at_end.cars
      and at_start.kg + shipped.kg == arrived.kg + no_ticket.kg + at_end.kg
      and at_start.value.units + shipped.value.units
        == arrived.value.units + no_ticket.value.units + at_end.value.units
  }
}
