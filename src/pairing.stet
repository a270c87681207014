// Finds the loading that each unload ticket belongs to. The same cars return every few weeks, and a
// wrong pair would invent a loss, so a ticket stays unpaired wherever the records leave doubt.
import time
import ./records { Loading, Ticket }

// No car makes a round trip this quickly, so two loadings or two tickets this close are for one
// trip.
const max_repeat_days = 3

pub data Trip { loading: Loading, ticket: Ticket }

// Why a ticket has no loading. Each case holds the car's last loading before the ticket.
pub type Doubt =
  | never_loaded
  | loaded_twice(Loading)
  | too_long_ago(Loading)
  | other_grain(Loading)
  | other_ticket(Loading)

pub data StrayTicket { ticket: Ticket, doubt: Doubt }

pub data Pairing {
  trips: List<Trip>,
  stray_tickets: List<StrayTicket>,
  stray_loadings: List<Loading>,
}

type Outcome = paired(Loading) | unpaired(Doubt)

spec fn falls_within(other: Ticket, loading: Loading, ticket: Ticket) -> Bool {
  other.car == ticket.car
    and loading.date < other.date
    and time.days_between(ticket.date, other.date) <= 3
}

// The ticket could be for some of this load: it's in time, and the car wasn't loaded again first.
spec fn could_unload(ticket: Ticket, loading: Loading, loadings: [Loading], max_days: Int) -> Bool {
  ticket.car == loading.car
    and loading.date < ticket.date
    and time.days_between(loading.date, ticket.date) <= max_days
    and every other in loadings {
      other.car != loading.car or not (loading.date < other.date < ticket.date)
    }
}

// The ticket is for the same car and grain, it's later but not too late, and nothing else was
// recorded for that car in between. Nor was it loaded in the three days before, or unloaded in the
// three days after, and no later ticket could be for the same load.
pub spec fn is_one_trip(
  loading: Loading,
  ticket: Ticket,
  loadings: [Loading],
  tickets: [Ticket],
  max_days: Int,
) -> Bool {
  loadings.has(loading)
    and loading.car == ticket.car
    and loading.grain == ticket.grain
    and loading.date < ticket.date
    and time.days_between(loading.date, ticket.date) <= max_days
    and loadings.count(
      other => other.car == ticket.car
        and time.days_between(other.date, loading.date) <= 3
        and other.date < ticket.date
    ) == 1
    and tickets.count(other => falls_within(other, loading, ticket)) == 1
    and every other in tickets {
      other.date <= ticket.date or not could_unload(other, loading, loadings, max_days)
    }
}

// Whether a ticket after this one could be for the rest of the load. The records are all one car's.
fn has_later_ticket(
  loading: Loading,
  ticket: Ticket,
  loadings: [Loading],
  tickets: [Ticket],
  max_days: Int,
) -> Bool {
  proved require every other in loadings { other.car == loading.car }
  proved require every other in tickets { other.car == loading.car }
  proved require loading.date < ticket.date
  claim result == any other in tickets {
    ticket.date < other.date and could_unload(other, loading, loadings, max_days)
  }

  reloaded = loadings.map(other => other.date).filter(date => date > loading.date).min()
  tickets.any(
    other => ticket.date < other.date
      and time.days_between(loading.date, other.date) <= max_days
      and not (reloaded is some(date) and date < other.date)
  )
}

// `loadings` and `tickets` are all those of the ticket's car, so `tickets` includes this one.
fn find_loading(ticket: Ticket, loadings: [Loading], tickets: [Ticket], max_days: Int) -> Outcome {
  proved require every loading in loadings { loading.car == ticket.car }
  proved require every other in tickets { other.car == ticket.car }
  claim if result is :paired(loading) { is_one_trip(loading, ticket, loadings, tickets, max_days) }
  claim every loading in loadings {
    if is_one_trip(loading, ticket, loadings, tickets, max_days) { result == :paired(loading) }
  }

  earlier = loadings.filter(loading => loading.date < ticket.date)
  last = earlier.max_by(loading => loading.date) else return :unpaired(:never_loaded)
  possible_loadings = loadings.count(
    other => time.days_between(other.date, last.date) <= max_repeat_days
      and other.date < ticket.date
  )
  possible_tickets = tickets.count(
    other => last.date < other.date
      and time.days_between(ticket.date, other.date) <= max_repeat_days
  )

  if time.days_between(last.date, ticket.date) > max_days {
    :unpaired(:too_long_ago(last))
  } else if possible_loadings != 1 {
    :unpaired(:loaded_twice(last))
  } else if possible_tickets != 1 or has_later_ticket(last, ticket, loadings, tickets, max_days) {
    :unpaired(:other_ticket(last))
  } else if last.grain != ticket.grain {
    :unpaired(:other_grain(last))
  } else {
    :paired(last)
  }
}

proof fn other_cars_are_ignored(
  loading: Loading,
  ticket: Ticket,
  loadings: [Loading],
  tickets: [Ticket],
  max_days: Int,
) {
  claim is_one_trip(loading, ticket, loadings, tickets, max_days) == is_one_trip(
    loading,
    ticket,
    loadings.filter(other => other.car == ticket.car),
    tickets.filter(other => other.car == ticket.car),
    max_days,
  )
}

proof fn both_tickets_count(trip: Trip, earlier: Ticket, at: Int, tickets: [Ticket]) {
  require 0 <= at < tickets.size, tickets[..at].has(earlier)
  claim if falls_within(earlier, trip.loading, trip.ticket)
      and falls_within(tickets[at], trip.loading, trip.ticket) {
    tickets.count(other => falls_within(other, trip.loading, trip.ticket)) >= 2
  }
}

// If two tickets followed one loading, the later of them would have the other in between.
proof fn trips_differ(
  done: Trip,
  loading: Loading,
  at: Int,
  loadings: [Loading],
  tickets: [Ticket],
  max_days: Int,
) {
  require 0 <= at < tickets.size, tickets[..at].has(done.ticket)
  require is_one_trip(done.loading, done.ticket, loadings, tickets, max_days)
  require is_one_trip(loading, tickets[at], loadings, tickets, max_days)
  claim done.ticket != tickets[at] and done.loading != loading

  // Either ticket can be the later one.
  both_tickets_count(Trip { loading, ticket: tickets[at] }, done.ticket, at, tickets)
  both_tickets_count(done, done.ticket, at, tickets)
}

spec fn is_only_one_that_day(loading: Loading, loadings: [Loading]) -> Bool {
  loadings.has(loading)
    and loadings.count(other => other.car == loading.car and other.date == loading.date) == 1
}

proof fn day_identifies(loading: Loading, wanted: Loading, loadings: [Loading]) {
  require is_only_one_that_day(loading, loadings)
  require wanted.car == loading.car, wanted.date == loading.date
  claim loadings.count(other => other == wanted) == Int(loading == wanted)
}

proof fn paired_at_most_once(loading: Loading, trips: [Trip]) {
  require every i, a in trips {
    every j, b in trips { i == j or a.loading != b.loading }
  }

  claim trips.count(trip => trip.loading == loading) <= 1
}

// A car that's loaded twice in a day isn't paired, so a car and a day identify a paired loading.
fn left_over(loadings: [Loading], trips: [Trip]) -> List<Loading> {
  proved require every trip in trips { is_only_one_that_day(trip.loading, loadings) }
  proved require every i, a in trips {
    every j, b in trips { i == j or a.loading != b.loading }
  }

  claim every loading: Loading {
    trips.count(trip => trip.loading == loading) + result.count(other => other == loading)
      == loadings.count(other => other == loading)
  }

  paired = Set.of(trips.map(trip => (trip.loading.car, trip.loading.date)))
  strays = loadings.filter(loading => not paired.has((loading.car, loading.date)))
  prove every loading: Loading {
    trips.count(trip => trip.loading == loading) + strays.count(other => other == loading)
      == loadings.count(other => other == loading)
  } by {
    paired_at_most_once(loading, trips)
    if trips.first_where(
      trip => trip.loading.car == loading.car and trip.loading.date == loading.date
    ) is some(found) {
      prove paired.has((loading.car, loading.date))
      day_identifies(found.loading, loading, loadings)
      prove trips.count(trip => trip.loading == loading) == Int(found.loading == loading)
    } else {
      prove not paired.has((loading.car, loading.date))
    }
  }

  strays
}

pub fn pair(loadings: [Loading], tickets: [Ticket], max_days: Int) -> Pairing {
  claim every trip in result.trips {
    tickets.has(trip.ticket) and is_one_trip(trip.loading, trip.ticket, loadings, tickets, max_days)
  }

  claim every stray in result.stray_tickets {
    every loading in loadings {
      not is_one_trip(loading, stray.ticket, loadings, tickets, max_days)
    }
  }

  // No load is judged by just a part of it, while the rest could be on another ticket.
  claim every trip in result.trips {
    every ticket in tickets {
      if could_unload(ticket, trip.loading, loadings, max_days) { ticket == trip.ticket }
    }
  }

  // No record disappears: each is either paired or left over, just once.
  claim result.trips.size + result.stray_tickets.size == tickets.size
  claim every ticket: Ticket {
    result.trips.count(trip => trip.ticket == ticket)
        + result.stray_tickets.count(stray => stray.ticket == ticket)
      == tickets.count(other => other == ticket)
  }

  claim every loading: Loading {
    result.trips.count(trip => trip.loading == loading)
        + result.stray_loadings.count(other => other == loading)
      == loadings.count(other => other == loading)
  }

  // No ticket and no loading is used twice.
  claim every i, a in result.trips {
    every j, b in result.trips { i == j or (a.ticket != b.ticket and a.loading != b.loading) }
  }

  loadings_by_car = loadings.group_by(loading => loading.car)
  tickets_by_car = tickets.group_by(ticket => ticket.car)
  var trips = List<Trip>(), stray_tickets = List<StrayTicket>()
  for at, ticket in tickets {
    invariant every trip in trips {
      tickets[..at].has(trip.ticket)
        and is_one_trip(trip.loading, trip.ticket, loadings, tickets, max_days)
    }

    invariant every stray in stray_tickets {
      every loading in loadings {
        not is_one_trip(loading, stray.ticket, loadings, tickets, max_days)
      }
    }

    invariant every i, a in trips {
      every j, b in trips { i == j or (a.ticket != b.ticket and a.loading != b.loading) }
    }

    invariant every wanted: Ticket {
      trips.count(trip => trip.ticket == wanted)
          + stray_tickets.count(stray => stray.ticket == wanted)
        == tickets[..at].count(other => other == wanted)
    }

    car_tickets = tickets_by_car.get(ticket.car) else panic("every ticket is in a group")
    outcome = if loadings_by_car.get(ticket.car) is some(car_loadings) {
      find_loading(ticket, car_loadings, car_tickets, max_days)
    } else {
      Outcome.unpaired(:never_loaded)
    }

    match outcome {
      :paired(loading) => {
        prove is_one_trip(loading, ticket, loadings, tickets, max_days) by {
          other_cars_are_ignored(loading, ticket, loadings, tickets, max_days)
        }

        prove every done in trips { done.ticket != ticket and done.loading != loading } by {
          trips_differ(done, loading, at, loadings, tickets, max_days)
        }

        trips.push(Trip { loading, ticket })
      }
      :unpaired(doubt) => {
        prove every loading in loadings {
          not is_one_trip(loading, ticket, loadings, tickets, max_days)
        } by {
          other_cars_are_ignored(loading, ticket, loadings, tickets, max_days)
        }

        stray_tickets.push(StrayTicket { ticket, doubt })
      }
    }
  }

  Pairing { stray_loadings: left_over(loadings, trips), trips, stray_tickets }
}
