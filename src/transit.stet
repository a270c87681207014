// Works out when a loading is in transit. Days are numbered as by `Date.day_number`, so that every
// date has a day before it.
import time
import ./records { Loading, Ticket }
import ./values { Car }

// By the close of that day, `max_days` has run out or the car has a later-dated record.
pub spec fn is_over(
  loading: Loading,
  day: Int,
  loadings: [Loading],
  tickets: [Ticket],
  max_days: Int,
) -> Bool {
  loaded = time.epoch_day(loading.date)
  day > loaded + max_days
    or (any other in loadings {
      other.car == loading.car and loaded < time.epoch_day(other.date) <= day
    })
    or any other in tickets {
      other.car == loading.car and loaded < time.epoch_day(other.date) <= day
    }
}

// `seen` has the days on which each car was loaded or unloaded, paired or not.
pub type Transits { seen: Map<Car, List<Int>>, max_days: Int } where max_days >= 0

pub spec fn Transits.is_ended(self, loading: Loading, day: Int) -> Bool {
  loaded = time.epoch_day(loading.date)
  day > loaded + @max_days
    or (@seen.get(loading.car) is some(days) and any other in days { loaded < other <= day })
}

pub fn track(loadings: [Loading], tickets: [Ticket], max_days: Int) -> Transits {
  require max_days >= 0
  claim every loading: Loading {
    every day: Int {
      result.is_ended(loading, day) == is_over(loading, day, loadings, tickets, max_days)
    }
  }

  var seen = Map<Car, List<Int>>()
  for loading in loadings {
    seen.get_or_insert(loading.car, []).push(loading.date.day_number())
  }

  for ticket in tickets {
    seen.get_or_insert(ticket.car, []).push(ticket.date.day_number())
  }

  Transits { seen, max_days }
}

// Whether the loading's transit had ended by the close of that day.
pub fn Transits.has_ended(self, loading: Loading, day: Int) -> Bool {
  claim result == @is_ended(loading, day)

  loaded = loading.date.day_number()
  if day <= loaded { return false }
  if day - loaded > @max_days { return true }

  @seen.get(loading.car) is some(days) and days.any(other => loaded < other <= day)
}

// Whether the loading was in transit at the close of that day.
pub fn Transits.is_under_way(self, loading: Loading, day: Int) -> Bool {
  loading.date.day_number() <= day and not @has_ended(loading, day)
}
