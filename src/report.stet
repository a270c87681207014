// Lays out the findings for a person to read.
import unicode
import ./pairing { Doubt, Pairing }
import ./shrink { Shipment }

// A heading that starts with ">" is for a column of numbers, which is aligned on the right.
fn section(title: Str, headings: [Str], rows: [List<Text>]) -> Text {
  if rows.is_empty() { return "{title}: none\n" }

  alignments = headings.map(heading => {
    if heading.starts_with(">") { unicode.Align.right } else { unicode.Align.left }
  })

  var lines: List<List<Text>> = [headings.map(heading => Text(heading.trim_prefix(">")))]
  lines.extend(rows)
  "{title}\n{unicode.format_table(lines, alignments)}"
}

fn total_row(label: Str, kg: Int) -> List<Text> { [label, kg.with_commas()] }

fn totals(shipments: [Shipment]) -> Text {
  loaded = shipments.sum(shipment => shipment.trip.loading.kg)
  unloaded = shipments.sum(shipment => shipment.trip.ticket.kg)
  rows = [
    total_row("Loaded", loaded),
    total_row("Paid on", unloaded),
    total_row("Difference", loaded - unloaded),
    total_row("  Moisture", shipments.sum(shipment => shipment.moisture)),
    total_row("  Cleaning", shipments.sum(shipment => shipment.cleaning)),
    total_row("  Apparent loss", shipments.sum(shipment => shipment.unexplained())),
  ]
  section("Weights of {shipments.size.with_noun("paired car", "paired cars")}", ["", ">kg"], rows)
}

fn describe_doubt(doubt: Doubt) -> Text {
  match doubt {
    :never_loaded => "no earlier loading of this car"
    :loaded_twice(last) => "more than one loading on {last.date}"
    :too_long_ago(last) => "last loaded on {last.date}, too long before"
    :other_grain(last) => "loaded with {last.grain} on {last.date}"
    :other_ticket(last) => "another ticket also follows the loading on {last.date}"
  }
}

fn stray_tickets(pairing: Pairing) -> Text {
  rows = pairing.stray_tickets.map(stray => {
    ticket = stray.ticket
    row: List<Text> = [
      "{ticket.line}",
      "{ticket.number}",
      "{ticket.car}",
      "{ticket.date}",
      ticket.kg.with_commas(),
      describe_doubt(stray.doubt),
    ]
    row
  })

  section("Tickets with no loading", [">Line", "Ticket", "Car", "Unloaded", ">kg", "Why"], rows)
}

fn stray_loadings(pairing: Pairing) -> Text {
  rows = pairing.stray_loadings.map(loading => {
    row: List<Text> = [
      "{loading.line}",
      "{loading.car}",
      "{loading.date}",
      "{loading.train}",
      loading.kg.with_commas(),
    ]
    row
  })

  section("Loadings with no ticket", [">Line", "Car", "Loaded", "Train", ">kg"], rows)
}

pub fn render(pairing: Pairing, shipments: [Shipment]) -> Text {
  [totals(shipments), stray_tickets(pairing), stray_loadings(pairing)].join("\n")
}
