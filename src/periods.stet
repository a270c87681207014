// Chooses what a period shows. That comes after all the records are paired and judged, so a car has
// the same figures in its period as it has without one.
import time
import ./accounts { Account, Train }
import ./baselines { Baseline, Verdict }
import ./pairing { Pairing }
import ./records { Loading }
import ./transit { Transits }

// Both days are included.
pub data Period { from: time.Date, to: time.Date } where from <= to

pub fn Period.has(self, date: time.Date) -> Bool { @from <= date <= @to }

pub fn Period.day_before(self) -> Int { @from.day_number() - 1 }

pub fn Period.last_day(self) -> Int { @to.day_number() }

// The accounts that are shown of one train. The other fields are about the whole train.
pub data TrainPart {
  loaded: time.Date,
  cars: Int,
  baseline: Baseline?,
  verdict: Verdict,
  accounts: List<Account>,
}

// What the report or the CSV shows.
pub data Findings { trains: List<TrainPart>, pairing: Pairing }

pub fn whole_train(take train: Train) -> TrainPart {
  Train { baseline, verdict, accounts } = take train
  loaded = accounts[0].shipment.trip.loading.date
  TrainPart { loaded, cars: accounts.size, baseline, verdict, accounts }
}

pub fn everything(take settled: List<Train>, take pairing: Pairing) -> Findings {
  var trains = List<TrainPart>()
  for train in take settled { trains.push(whole_train(train)) }
  Findings { trains, pairing }
}

fn ends_within(loading: Loading, period: Period, transits: Transits) -> Bool {
  transits.has_ended(loading, period.last_day())
    and not transits.has_ended(loading, period.day_before())
}

pub fn Findings.narrow_to(edit self, period: Period, transits: Transits) {
  for edit train in @trains {
    train.accounts.retain(account => period.has(account.shipment.trip.ticket.date))
  }

  @trains.retain(train => not train.accounts.is_empty())
  @pairing.trips.retain(trip => period.has(trip.ticket.date))
  @pairing.stray_tickets.retain(stray => period.has(stray.ticket.date))
  @pairing.stray_loadings.retain(loading => ends_within(loading, period, transits))
}
