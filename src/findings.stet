// Works out all that the report and the CSV show, for the whole season or for one period of it.
import ./accounts { Thresholds }
import ./pairing { Pairing }
import ./periods { Period, TrainPart }
import ./records { Loading, Ticket }
import ./settlement
import ./shrink { Formulas, Shipment }
import ./statement { Closing, Statement }

pub data Season { loadings: List<Loading>, tickets: List<Ticket>, formulas: Formulas }

// Only a period has a statement.
pub data Findings { pairing: Pairing, trains: List<TrainPart>, statement: Statement? }

pub fn for_season(take season: Season, max_days: Int, thresholds: Thresholds) -> Findings {
  Season { loadings, tickets, formulas } = take season
  paired = pairing.pair(loadings, tickets, max_days)
  shipments = paired.trips.map(trip => formulas.apply(trip))
  Findings { pairing: paired, trains: judge(shipments, thresholds), statement: none }
}

// The whole season is still paired and judged, and the period only chooses what's shown.
pub fn for_period(
  take season: Season,
  period: Period,
  max_days: Int,
  thresholds: Thresholds,
) -> Findings {
  Season { loadings, tickets, formulas } = take season
  paired = pairing.pair(loadings, tickets, max_days)
  shipments = paired.trips.map(trip => formulas.apply(trip))

  // This comes before the trains are judged, so that the records' memory is free by then.
  Closing { shown, books } = statement.narrow_and_close(paired, period, loadings, tickets, max_days)
  trains = periods.parts_within(judge(shipments, thresholds), period)
  Findings { pairing: shown, trains, statement: books }
}

fn judge(shipments: [Shipment], thresholds: Thresholds) -> List<TrainPart> {
  periods.whole_trains(settlement.settle_all(shipments, thresholds))
}

pub fn Findings.unpaired_records(self) -> Int {
  @pairing.stray_loadings.size + @pairing.stray_tickets.size
}

pub fn Findings.gains_to_check(self) -> Int {
  @trains.sum(train => train.shown.accounts.count(account => account.gained_kg() is not none))
}
