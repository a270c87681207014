import ./samples

fn numbered(loadings: [Loading]) -> List<Loading> {
  List.filled_by(loadings.size, at => Loading { ..loadings[at], line: at + 2 })
}

// Pairs one car's records, which have these days of the month.
fn pair_days(loaded: [Int], unloaded: [Int]) -> Pairing {
  loadings = numbered(loaded.map(day => samples.loading(1, day)))
  pair(loadings, unloaded.map(day => samples.ticket(1, day)), 10)
}

fn Pairing.days(self) -> List<(Int, Int)> {
  @trips.map(trip => (Int(trip.loading.date.day), Int(trip.ticket.date.day)))
}

test "a returning car's tickets go with their own trips, in any order" {
  expect pair_days([20, 1, 9], [8, 25, 15]).days() == [(1, 8), (20, 25), (9, 15)]
}

test "a lost ticket doesn't shift the later pairs" {
  pairing = pair_days([1, 5], [9])
  expect pairing.days() == [(5, 9)]
  expect pairing.stray_loadings.map(loading => loading.date) == [samples.day(1)]
}

test "a lost loading leaves its ticket unpaired" {
  pairing = pair_days([1], [12, 4])
  expect pairing.days() == [(1, 4)]
  expect pairing.stray_tickets is [StrayTicket { doubt: :too_long_ago(_), .. }]
}

test "a lost loading unpairs the trip before it, if both tickets are within the limit" {
  pairing = pair_days([1], [each(9, 11), 4])
  expect pairing.days().is_empty() and pairing.stray_tickets.size == 2
  expect pairing.stray_tickets.all(stray => stray.doubt is :other_ticket(_))
}

test "a later ticket is for another trip only if the car was loaded on a day before it" {
  expect pair_days([1, each(5, 8)], [5, 9]).days().has((1, 5))
  expect pair_days([1, 9], [5, 9]).days().is_empty()
}

test "a loading on the ticket's own day isn't earlier" {
  expect pair_days([5], [5]).stray_tickets is [StrayTicket { doubt: :never_loaded, .. }]
  expect pair_days([1, 5], [5]).days() == [(1, 5)]
}

test "a trip may take as long as the limit, and no longer" {
  expect pair_days([1], [11]).days() == [(1, 11)]
  expect pair_days([1], [12]).stray_tickets is [StrayTicket { doubt: :too_long_ago(_), .. }]
}

test "nothing is paired when two records tie" {
  expect pair_days([1, 1], [5]).stray_tickets is [StrayTicket { doubt: :loaded_twice(_), .. }]
  expect pair_days([1], [5, 5]).stray_tickets.size == 2
}

test "a car that was unloaded or loaded over two days isn't paired with half of its load" {
  expect pair_days([1], [8, 9]).days().is_empty()
  expect pair_days([1, 2], [8]).days().is_empty()
}

test "records that are four days apart can be for two trips" {
  expect pair_days([1], [9, 12]).days().is_empty() and pair_days([1], [9, 13]).days() == [(1, 9)]
  expect pair_days([1, 6], [5, 8]).days() == [(6, 8)]
  expect pair_days([1, 6], [5, 9]).days() == [(1, 5), (6, 9)]
  expect pair_days([1, 4], [9]).days().is_empty() and pair_days([1, 5], [9]).days() == [(5, 9)]
}

test "a ticket for another grain isn't paired" {
  ticket = Ticket { ..samples.ticket(1, 5), grain: samples.name("canola") }
  expect pair([samples.loading(1, 1)], [ticket], 10).stray_tickets
    is [StrayTicket { doubt: :other_grain(_), .. }]
}

test "a loading is listed even if a paired one has the same line number" {
  loadings = [samples.loading(1, 1), samples.loading(2, 1)]
  expect pair(loadings, [samples.ticket(1, 5)], 10).stray_loadings == [samples.loading(2, 1)]
}

type FewCars = Int where 1 <= it <= 3
type FewDays = Int where 1 <= it <= 12

test "every record is paired once or listed" (
  loaded: List<(FewCars, FewDays)>,
  unloaded: List<(FewCars, FewDays)>,
) {
  loadings = numbered(loaded.map(((car, day)) => samples.loading(car, day)))
  pairing = pair(loadings, unloaded.map(((car, day)) => samples.ticket(car, day)), 5)

  lines = pairing.trips.map(trip => trip.loading.line) + pairing.stray_loadings.map(l => l.line)
  expect lines.sorted() == loadings.map(loading => loading.line)
  expect pairing.trips.size + pairing.stray_tickets.size == unloaded.size
}

// The journeys are the truth, and the offices lose some of their records. A journey takes 3 to 10
// days, and the next one starts 12 days after it began.
type Transit = Int where 3 <= it <= 10
data Journey { car: FewCars, days: Transit, has_loading: Bool, has_ticket: Bool }

test "whatever records are lost, the pairs are the journeys that kept both" (
  journeys: List<Journey>,
) {
  var loadings = List<Loading>(), tickets = List<Ticket>(), expected = List<Trip>()
  var next_start = [0; 4]
  for at, journey in journeys {
    start = next_start[journey.car]
    next_start[journey.car] += 12
    loading = Loading { ..samples.loading(journey.car, start), line: at }
    ticket = samples.ticket(journey.car, start + journey.days)
    if journey.has_loading { loadings.insert(0, loading) }
    if journey.has_ticket { tickets.push(ticket) }
    if journey.has_loading and journey.has_ticket { expected.push(Trip { loading, ticket }) }
  }

  expect pair(loadings, tickets, 10).trips == expected
}

// An office writes a second record for one end of a journey, as when a car is topped up, its
// unloading is finished later or a ticket is issued again. A car comes back every two weeks.
type DaysApart = Int where 0 <= it <= 3
type UpToAWeek = Int where 0 <= it <= 7
type Doubled = neither | loading(DaysApart) | ticket(UpToAWeek)
type WeekOrSo = Int where 5 <= it <= 7

test "a journey with two records for one end is never paired, and the others are" (
  journeys: List<(FewCars, WeekOrSo, Doubled)>,
) {
  var loadings = List<Loading>(), tickets = List<Ticket>(), expected = List<Trip>()
  var next_start = [0; 4]
  for (car, days, doubled) in journeys {
    start = next_start[car]
    next_start[car] += 14
    trip = Trip { loading: samples.loading(car, start), ticket: samples.ticket(car, start + days) }
    loadings.push(trip.loading)
    tickets.push(trip.ticket)
    match doubled {
      :neither => expected.push(trip)
      :loading(apart) => loadings.push(samples.loading(car, start + apart))
      :ticket(apart) => tickets.push(samples.ticket(car, start + days + apart))
    }
  }

  expect pair(loadings, tickets, 21).trips == expected
}
