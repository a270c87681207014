// Finds the loading that each unload ticket belongs to. The same cars return every few weeks, and a
// wrong pair would invent a loss, so a ticket stays unpaired wherever the records leave doubt.
import time
import ./records { Loading, Ticket }

pub data Trip { loading: Loading, ticket: Ticket }

// Why a ticket has no loading. Each case holds the car's last loading before the ticket.
pub type Doubt =
  | never_loaded
  | loaded_twice(Loading)
  | too_long_ago(Loading)
  | other_grain(Loading)
  | other_ticket(Loading)

pub data StrayTicket { ticket: Ticket, doubt: Doubt }

pub data Pairing {
  trips: List<Trip>,
  stray_tickets: List<StrayTicket>,
  stray_loadings: List<Loading>,
}

type Outcome = paired(Loading) | unpaired(Doubt)

// `loadings` and `tickets` are all those of the ticket's car, so `tickets` includes this one.
fn find_loading(ticket: Ticket, loadings: [Loading], tickets: [Ticket], max_days: Int) -> Outcome {
  earlier = loadings.filter(loading => loading.date < ticket.date)
  last = earlier.max_by(loading => loading.date) else return :unpaired(:never_loaded)

  if time.days_between(last.date, ticket.date) > max_days {
    :unpaired(:too_long_ago(last))
  } else if loadings.count(other => last.date <= other.date < ticket.date) != 1 {
    :unpaired(:loaded_twice(last))
  } else if tickets.count(other => last.date < other.date <= ticket.date) != 1 {
    :unpaired(:other_ticket(last))
  } else if last.grain != ticket.grain {
    :unpaired(:other_grain(last))
  } else {
    :paired(last)
  }
}

pub fn pair(loadings: [Loading], tickets: [Ticket], max_days: Int) -> Pairing {
  loadings_by_car = loadings.group_by(loading => loading.car)
  tickets_by_car = tickets.group_by(ticket => ticket.car)
  var trips = List<Trip>(), stray_tickets = List<StrayTicket>()
  for ticket in tickets {
    car_tickets = tickets_by_car.get(ticket.car) else panic("every ticket is in a group")
    outcome = if loadings_by_car.get(ticket.car) is some(car_loadings) {
      find_loading(ticket, car_loadings, car_tickets, max_days)
    } else {
      Outcome.unpaired(:never_loaded)
    }

    match outcome {
      :paired(loading) => trips.push(Trip { loading, ticket })
      :unpaired(doubt) => stray_tickets.push(StrayTicket { ticket, doubt })
    }
  }

  paired_lines = Set.of(trips.map(trip => trip.loading.line))
  stray_loadings = loadings.filter(loading => not paired_lines.has(loading.line))
  Pairing { trips, stray_tickets, stray_loadings }
}
