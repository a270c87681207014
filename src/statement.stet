// Accounts for a period's loadings: what was on its way, what was shipped, and what became of them.
import ./pairing { Pairing }
import ./periods { Period }
import ./prices { Prices }
import ./records { Loading }
import ./transit { Transits }
import ./valuation
import ./values { Dollars }

pub data Statement {
  period: Period,
  at_start: List<Loading>,
  shipped: List<Loading>,
  arrived: List<Loading>,
  no_ticket: List<Loading>,
  at_end: List<Loading>,
}

// `loadings` is the whole file, and `shown` has been narrowed to the period.
pub fn draw_up(
  period: Period,
  loadings: [Loading],
  shown: Pairing,
  transits: Transits,
) -> Statement {
  Statement {
    period,
    at_start: loadings.filter(loading => transits.is_under_way(loading, period.day_before())),
    shipped: loadings.filter(loading => period.has(loading.date)),
    arrived: shown.trips.map(trip => trip.loading),
    no_ticket: shown.stray_loadings,
    at_end: loadings.filter(loading => transits.is_under_way(loading, period.last_day())),
  }
}

// Each of the statement's loadings is in just one of its first two rows.
pub fn Statement.unpriced_cars(self, price_list: Prices) -> Int {
  @at_start.count(loading => not valuation.has_price(loading, price_list))
    + @shipped.count(loading => not valuation.has_price(loading, price_list))
}

pub data Tally { cars: Int, kg: Int, value: Dollars }

pub fn tally(loadings: [Loading], price_list: Prices) -> Tally {
  Tally {
    cars: loadings.size,
    kg: loadings.sum(loading => loading.kg),
    value: loadings.sum(loading => valuation.as_loaded(loading.kg, loading, price_list)),
  }
}
