// Writes each paired car's account as a row of CSV, for a spreadsheet.
import csv
import time
import ./accounts { Account }
import ./periods { TrainPart }
import ./values { Car, Name }

data Row {
  car: Car,
  train: Name,
  loaded: time.Date,
  terminal: Name,
  ticket: Name,
  unloaded: time.Date,
  loaded_kg: Int,
  ticket_kg: Int,
  difference_kg: Int,
  moisture_kg: Int,
  cleaning_kg: Int,
  scale_bias_kg: Int,
  apparent_loss_kg: Int,
  leaked_kg: Int?,
  unclear_kg: Int?,
}

Row is csv.Csv

fn row_for(account: Account) -> Row {
  claim result.difference_kg == result.loaded_kg - result.ticket_kg
  claim result.difference_kg
    == result.moisture_kg + result.cleaning_kg + result.scale_bias_kg + result.apparent_loss_kg
  claim result.car == account.shipment.trip.loading.car and result.leaked_kg == account.leaked_kg
  claim result.unclear_kg == account.unclear_kg
  claim result.leaked_kg is none or result.unclear_kg is none

  loading = account.shipment.trip.loading
  ticket = account.shipment.trip.ticket
  Row {
    car: loading.car,
    train: loading.train,
    loaded: loading.date,
    terminal: ticket.terminal,
    ticket: ticket.number,
    unloaded: ticket.date,
    loaded_kg: loading.kg,
    ticket_kg: ticket.kg,
    difference_kg: loading.kg - ticket.kg,
    moisture_kg: account.shipment.moisture,
    cleaning_kg: account.shipment.cleaning,
    scale_bias_kg: account.scale_bias,
    apparent_loss_kg: account.apparent_loss,
    leaked_kg: account.leaked_kg,
    unclear_kg: account.unclear_kg,
  }
}

pub fn render(trains: [TrainPart]) -> Text {
  var writer = csv.Writer.for_people(',', line_ending: :lf)
  writer.write_header<Row>()
  for train in trains {
    for account in train.shown.accounts {
      writer.write_record(row_for(account)) catch _ { panic("a row fits its own header") }
    }
  }

  writer.take_text()
}
