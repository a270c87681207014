// Divides each car's weight difference into its four parts.
import ./shrink { Shipment }
import ./trains { Baseline, Verdict }
import ./values { Percent }

pub type Account {
  pub readonly shipment: Shipment,
  pub readonly scale_bias: Int,
  pub readonly apparent_loss: Int,
}
  claim @shipment.moisture + @shipment.cleaning + @scale_bias + @apparent_loss
    == @shipment.trip.loading.kg - @shipment.trip.ticket.kg

pub data Train { baseline: Baseline?, verdict: Verdict, accounts: List<Account> }

fn account_for(shipment: Shipment, baseline: Baseline?, max_bias: Percent) -> Account {
  scale_bias = trains.scale_bias(shipment, baseline, max_bias)
  Account { shipment, scale_bias, apparent_loss: shipment.unexplained() - scale_bias }
}

pub fn settle(train: [Shipment], max_bias: Percent) -> Train {
  claim result.accounts.size == train.size
  claim every at, account in result.accounts { account.shipment == train[at] }

  baseline = trains.baseline(train)
  Train {
    baseline,
    verdict: trains.verdict(baseline, max_bias),
    accounts: train.map(shipment => account_for(shipment, baseline, max_bias)),
  }
}
