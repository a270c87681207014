// Chooses what a period shows. That comes after all the records are paired and judged, so a car has
// the same figures in its period as it has without one.
import time
import ./accounts { Account, Train }
import ./pairing { Pairing }
import ./records { Loading }
import ./transit { Transits }

// Both days are included.
pub data Period { from: time.Date, to: time.Date } where from <= to

pub fn Period.day_before(self) -> Int {
  claim result == time.epoch_day(@from) - 1

  @from.day_number() - 1
}

pub fn Period.last_day(self) -> Int {
  claim result == time.epoch_day(@to)

  @to.day_number()
}

pub fn Period.has(self, date: time.Date) -> Bool {
  claim result == (@day_before() < time.epoch_day(date) <= @last_day())

  @from <= date <= @to
}

// A train with just the accounts that are shown, and two facts that those alone can't give.
pub data TrainPart { shown: Train, first_loaded: time.Date, cars_in_all: Int }

pub spec fn unloaded_in(accounts: [Account], period: Period) -> [Account] {
  accounts.filter(account => period.has(account.shipment.trip.ticket.date))
}

// These are the period's pairs and unpaired records, out of `all`.
pub spec fn is_share_of(shown: Pairing, all: Pairing, period: Period, transits: Transits) -> Bool {
  shown.trips == all.trips.filter(trip => period.has(trip.ticket.date))
    and shown.stray_tickets == all.stray_tickets.filter(stray => period.has(stray.ticket.date))
    and shown.stray_loadings == all.stray_loadings.filter(
      loading => transits.is_ended(loading, period.last_day())
        and not transits.is_ended(loading, period.day_before())
    )
}

pub fn whole_train(take train: Train) -> TrainPart {
  first_loaded = train.accounts[0].shipment.trip.loading.date
  TrainPart { first_loaded, cars_in_all: train.accounts.size, shown: train }
}

pub fn whole_trains(take settled: List<Train>) -> List<TrainPart> {
  claim result.flat_map(part => part.shown.accounts)
    == (old settled).flat_map(train => train.accounts)

  var parts = List<TrainPart>()
  for train in take settled { parts.push(whole_train(train)) }
  parts
}

pub fn parts_within(trains: [TrainPart], period: Period) -> List<TrainPart> {
  claim result.flat_map(part => part.shown.accounts)
    == unloaded_in(trains.flat_map(part => part.shown.accounts), period)
  claim every part in result { part.shown.accounts.size > 0 }

  var kept = List<TrainPart>()
  for at, train in trains {
    invariant kept.flat_map(part => part.shown.accounts)
      == unloaded_in(trains[..at].flat_map(part => part.shown.accounts), period)

    shown = train.shown.with_only(account => period.has(account.shipment.trip.ticket.date))
    if not shown.accounts.is_empty() { kept.push(TrainPart { ..train, shown }) }
  }

  kept
}

fn ends_within(loading: Loading, period: Period, transits: Transits) -> Bool {
  transits.has_ended(loading, period.last_day())
    and not transits.has_ended(loading, period.day_before())
}

pub fn records_within(take all: Pairing, period: Period, transits: Transits) -> Pairing {
  claim is_share_of(result, old all, period, transits)

  var shown = all
  shown.trips.retain(trip => period.has(trip.ticket.date))
  shown.stray_tickets.retain(stray => period.has(stray.ticket.date))
  shown.stray_loadings.retain(loading => ends_within(loading, period, transits))
  shown
}

// `whole` is `first` and then `second`, with no day between them.
pub spec fn are_back_to_back(first: Period, second: Period, whole: Period) -> Bool {
  second.day_before() == first.last_day() and whole.from == first.from and whole.to == second.to
}

// The figure can be a weight or a value. One that's 1 for a single account shows that none is
// repeated or left out.
pub proof fn accounts_add_up(
  accounts: [Account],
  first: Period,
  second: Period,
  whole: Period,
  figure: fn(Account) -> Int,
) {
  require are_back_to_back(first, second, whole)
  claim unloaded_in(accounts, first).sum(figure) + unloaded_in(accounts, second).sum(figure)
    == unloaded_in(accounts, whole).sum(figure)
}

pub proof fn records_are_shown_once(
  all: Pairing,
  transits: Transits,
  first: Period,
  second: Period,
  whole: Period,
  in_first: Pairing,
  in_second: Pairing,
  in_whole: Pairing,
) {
  require are_back_to_back(first, second, whole)
  require is_share_of(in_first, all, first, transits)
  require is_share_of(in_second, all, second, transits)
  require is_share_of(in_whole, all, whole, transits)
  claim is_permutation(in_first.trips + in_second.trips, in_whole.trips)
  claim is_permutation(in_first.stray_tickets + in_second.stray_tickets, in_whole.stray_tickets)
  claim is_permutation(in_first.stray_loadings + in_second.stray_loadings, in_whole.stray_loadings)
}
