// Decides which grade changes are worth appealing.
import ./pairing { Trip }
import ./prices { Prices }
import ./values { Dollars, Name }

pub type Review =
  | same_grade
  | unpriced(grade: Name)
  | not_worth_it
  | worth_appealing(value: Dollars)

// What the ticket's weight would have earned at the loaded grade, less what it did earn, in
// thousandths of a cent. It's none if either grade has no price.
spec fn exact_gain(trip: Trip, price_list: Prices) -> Int? {
  loaded = try price_list.per_tonne(trip.loading.grain, trip.loading.grade)
  paid = try price_list.per_tonne(trip.loading.grain, trip.ticket.grade)
  (loaded.units - paid.units) * trip.ticket.kg
}

pub fn review(trip: Trip, price_list: Prices, fee: Dollars) -> Review {
  // An appeal pays more than it costs, and its value is right to the nearest cent.
  claim if result is :worth_appealing(value) {
    value > fee
      and exact_gain(trip, price_list) is some(gain)
      and (value.units * 1000 - gain).abs() <= 500
  }

  // No appeal that would clear the fee by a cent is missed.
  claim if fee >= 0
      and exact_gain(trip, price_list) is some(gain)
      and gain >= (fee.units + 1) * 1000 {
    result is :worth_appealing(_)
  }

  Trip { loading, ticket } = trip
  if loading.grade == ticket.grade { return :same_grade }

  loaded = price_list.per_tonne(loading.grain, loading.grade) else return :unpriced(loading.grade)
  paid = price_list.per_tonne(loading.grain, ticket.grade) else return :unpriced(ticket.grade)
  value = prices.value_of(ticket.kg, loaded - paid)
  if value > fee { :worth_appealing(value) } else { :not_worth_it }
}
