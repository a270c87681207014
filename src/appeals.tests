import ./records { BadLine, Loading, Ticket }
import ./samples

const price_text = """
  grain,grade,price_per_tonne
  wheat,1 CWRS,310.50
  wheat,2 CWRS,303.25
  durum,3 CWRS,200
  """

fn review_change(loaded: Str, paid: Str, fee: Dollars = 0) -> Review {
  trip = Trip {
    loading: Loading { ..samples.loading(1, 1), grade: samples.name(loaded) },
    ticket: Ticket { ..samples.ticket(1, 8), grade: samples.name(paid), kg: 90_020 },
  }

  review(trip, prices.read_prices(price_text), fee)
}

test "a downgrade is valued on the weight that was paid for" {
  // 90.02 tonnes at $7.25 is $652.645.
  expect review_change("1 CWRS", "2 cwrs") == :worth_appealing(652.65)
}

test "an appeal has to pay more than its fee" {
  expect review_change("1 CWRS", "2 CWRS", fee: 652.64) is :worth_appealing(_)
  expect review_change("1 CWRS", "2 CWRS", fee: 652.65) == :not_worth_it
}

expect review_change("2 CWRS", "1 CWRS") == :not_worth_it
expect review_change("feed", "Feed") == :same_grade

test "a missing price is reported, and another grain's isn't used" {
  expect review_change("1 CWRS", "3 CWRS") == :unpriced(samples.name("3 CWRS"))
  expect review_change("feed", "1 CWRS") == :unpriced(samples.name("feed"))
}

test "a grade can't have two prices" {
  expect prices.read_prices("{price_text}\nWheat,1 cwrs,1") fails BadLine { line: 5, .. }
}
