import ./samples

// The first and last of days 0 to 60 at whose close car 1's loading on day 1 is in transit.
fn span(others: [Loading], tickets: [Ticket], max_days: Int = 21) -> (Int, Int) {
  loading = samples.loading(1, 1)
  transits = track(others + [loading], tickets, max_days)
  days = List
    .filled_by(61, day => day)
    .filter(day => transits.is_under_way(loading, samples.day(day).day_number()))
  expect days.size == days[days.size - 1] - days[0] + 1
  (days[0], days[days.size - 1])
}

test "a car that's never seen again is in transit until --max-days has run out" {
  expect span([], []) == (1, 22)
  expect span([], [], max_days: 1) == (1, 2)
  expect span([], [], max_days: Int.max_value()) == (1, 60)
}

test "the car's next ticket or loading ends its transit, in any order" {
  expect span([], [samples.ticket(1, 15), samples.ticket(1, 8)]) == (1, 7)
  expect span([samples.loading(1, 2)], [samples.ticket(1, 8)]) == (1, 1)
}

test "a record that comes too late doesn't make it longer" {
  expect span([], [samples.ticket(1, 22)]) == (1, 21)
  expect span([], [samples.ticket(1, each(23, 24, 40))]) == (1, 22)
}

test "an earlier record, one on the same day or another car's doesn't end it" {
  (car, day) = each((1, 0), (1, 1), (2, 8))
  expect span([samples.loading(car, day)], [samples.ticket(car, day)]) == (1, 22)
}
