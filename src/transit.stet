// Works out when a loading is in transit. Days are numbered as by `Date.day_number`, so that every
// date has a day before it.
import ./records { Loading, Ticket }
import ./values { Car }

// `seen` has the days on which each car was loaded or unloaded, paired or not.
pub type Transits { seen: Map<Car, List<Int>>, max_days: Int }

pub fn track(loadings: [Loading], tickets: [Ticket], max_days: Int) -> Transits {
  var seen = Map<Car, List<Int>>()
  for loading in loadings {
    seen.get_or_insert(loading.car, []).push(loading.date.day_number())
  }

  for ticket in tickets {
    seen.get_or_insert(ticket.car, []).push(ticket.date.day_number())
  }

  Transits { seen, max_days }
}

// Whether the loading's transit had ended by the close of that day.
pub fn Transits.has_ended(self, loading: Loading, day: Int) -> Bool {
  loaded = loading.date.day_number()
  if day <= loaded { return false }
  if day - loaded > @max_days { return true }

  @seen.get(loading.car) is some(days) and days.any(other => loaded < other <= day)
}

// Whether the loading was in transit at the close of that day.
pub fn Transits.is_under_way(self, loading: Loading, day: Int) -> Bool {
  loading.date.day_number() <= day and not @has_ended(loading, day)
}
