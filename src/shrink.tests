import ./records { Ticket }
import ./samples

fn trip(grain: Str) -> Trip {
  Trip {
    loading: Loading {
      ..samples.loading(1, 1),
      grain: samples.name(grain),
      kg: 100_000,
      moisture: 14.5,
      dockage: 1.25,
    },
    ticket: Ticket { ..samples.ticket(1, 8), kg: 97_500, moisture: 14.1, dockage: 1.8 },
  }
}

fn amounts(formulas: Str, grain: Str = "wheat") -> (Int, Int, Int) {
  shipment = read_formulas(formulas).apply(trip(grain))
  (shipment.moisture, shipment.cleaning, shipment.unexplained())
}

test "the usual formulas give what they do by hand" {
  formulas = """
    # 100,000 * 0.4 / 85.9 is 465.66, and 97,500 * 1.8 / 98.2 is 1,787.17.
    moisture = loaded_kg * (loaded_moisture - ticket_moisture) / (100 - ticket_moisture)
    cleaning = ticket_kg * ticket_dockage / (100 - ticket_dockage)  # on the net weight
    """
  expect amounts(formulas) == (466, 1787, 247)
}

test "cleaning can build on the rounded moisture" {
  expect amounts("cleaning = moisture_kg * loaded_dockage\nmoisture = 999.6") == (1000, 1250, 250)
}

test "a grain's own formula replaces the general one" {
  formulas = "\u{feff}moisture = 1\r\ncleaning = 2\r\n[Canola]\r\ncleaning = 30\r\n"
  expect amounts(formulas, "canola") == (1, 30, 2469)
  expect amounts(formulas, "wheat") == (1, 2, 2497)
  expect amounts("[canola]\nmoisture = 1\ncleaning = 2", "wheat") fails MissingFormula { .. }
}

test "a mistake is refused with its line" {
  mistake = each("moisture = 2", "dockage = 1", "cleaning", "cleaning = 1 +", "[ ]", "[oats")
  expect read_formulas("moisture = 1\n{mistake}") fails BadLine { line: 2, .. }
  expect read_formulas("moisture = moisture_kg") fails BadLine { line: 1, .. }
}

test "an impossible amount is refused" {
  amount = each("1000001", "-1000001", "999999999 * 999999999 * 999999999")
  expect amounts("moisture = 0\ncleaning = {amount}") fails BadLine { line: 2, .. }
}

test "none of an empty car's load is explained, even by a formula that would be refused" (
  loading: Loading,
  ticket: Ticket,
) {
  amount = each("100", "loaded_kg * (loaded_moisture - ticket_moisture) / 100", "1 / ticket_kg")
  formulas = read_formulas("moisture = {amount}\ncleaning = 2000000 + {amount}")
  shipment = formulas.apply(Trip { loading, ticket: Ticket { ..ticket, kg: 0 } })
  expect (shipment.moisture, shipment.cleaning, shipment.unexplained()) == (0, 0, loading.kg)
}

test "an empty car's grain still needs its formulas" {
  var empty = trip("wheat")
  empty.ticket.kg = 0
  expect read_formulas("moisture = 0").apply(empty) fails MissingFormula { .. }
}
