// Lays out the findings for a person to read.
import unicode
import ./accounts { Account }
import ./appeals
import ./findings { Findings }
import ./pairing { Doubt, Pairing, Trip }
import ./periods { TrainPart }
import ./prices { Prices }
import ./records { Loading }
import ./statement { Statement }
import ./stats
import ./totals { Scales }
import ./valuation
import ./values { Dollars, Hundredths }
import ./verdicts { Verdict }

// A heading that starts with ">" is for a column of numbers, which is aligned on the right.
fn section(title: Str, headings: [Str], rows: [List<Text>]) -> Text {
  if rows.is_empty() { return "{title}: none\n" }

  alignments = headings.map(heading => {
    if heading.starts_with(">") { unicode.Align.right } else { unicode.Align.left }
  })

  var lines: List<List<Text>> = [headings.map(heading => Text(heading.trim_prefix(">")))]
  lines.extend(rows)
  "{title}\n{unicode.format_table(lines, alignments)}"
}

fn money(amount: Dollars) -> Text {
  sign = if amount < 0 { "-" } else { "" }
  "{sign}${amount.abs().text().with_commas()}"
}

fn unpriced_note(cars: Int) -> Text {
  if cars == 0 {
    ""
  } else {
    "Cars with no price, valued at $0.00: {cars.with_commas()}\n"
  }
}

fn total_row(label: Str, kg: Int, value: Dollars) -> List<Text> {
  [label, kg.with_commas(), money(value)]
}

fn statement_row(label: Str, loadings: [Loading], price_list: Prices) -> List<Text> {
  sums = statement.tally(loadings, price_list)
  [label, sums.cars.with_commas(), sums.kg.with_commas(), money(sums.value)]
}

fn statement_table(books: Statement, price_list: Prices) -> Text {
  rows = [
    statement_row("In transit at start", books.at_start, price_list),
    statement_row("Shipped", books.shipped, price_list),
    statement_row("Arrived", books.arrived, price_list),
    statement_row("No ticket", books.no_ticket, price_list),
    statement_row("In transit at end", books.at_end, price_list),
  ]
  title = "Statement for {books.period.from} to {books.period.to}"
  section(title, ["", ">Cars", ">kg", ">Value as loaded"], rows)
    + unpriced_note(books.unpriced_cars(price_list))
}

fn weights_table(accounts: [Account], price_list: Prices) -> Text {
  sums = totals.add_up(accounts)
  worth = valuation.of_weights(accounts, price_list)
  rows = [
    total_row("Loaded", sums.loaded, worth.loaded),
    total_row("Paid on", sums.paid_on, worth.paid_on),
    total_row("Difference", sums.loaded - sums.paid_on, worth.difference),
    total_row("  Moisture", sums.moisture, worth.moisture),
    total_row("  Cleaning", sums.cleaning, worth.cleaning),
    total_row("  Scale bias", sums.scale_bias, worth.scale_bias),
    total_row("  Apparent loss", sums.apparent_loss, worth.apparent_loss),
  ]
  title = "Weights of {accounts.size.with_noun("paired car", "paired cars")}"
  unpriced =
    accounts.count(account => not valuation.has_price(account.shipment.trip.loading, price_list))
  section(title, ["", ">kg", ">Value as loaded"], rows) + unpriced_note(unpriced)
}

fn percent(ppm: Int) -> Text { "{Hundredths.units(ppm).div(100, :half_up)}%" }

fn describe_verdict(verdict: Verdict) -> Text {
  match verdict {
    :steady(_) => "steady"
    :borrowed(_, lender, loaded) => "bias from {lender} of {loaded}"
    :too_few_cars => "too few cars to compare"
    :unsteady(_) => "cars disagree"
    :too_large(_) => "too large for scale bias"
  }
}

fn describe_scales(scales: Scales) -> Text { "{scales.elevator} to {scales.terminal}" }

fn car_count(train: TrainPart) -> Text {
  all_cars = train.cars_in_all.with_commas()
  if train.shown.accounts.size == train.cars_in_all { return all_cars }

  "{train.shown.accounts.size.with_commas()} of {all_cars}"
}

fn train_row(train: TrainPart) -> List<Text> {
  first = train.shown.accounts[0].shipment.trip
  [
    "{first.loading.train}",
    "{first.loading.grain}",
    "{train.first_loaded}",
    describe_scales(totals.scales_of(first)),
    car_count(train),
    train.shown.verdict.ppm().map(ppm => percent(ppm)) else "-",
    train.shown.accounts.sum(account => account.scale_bias).with_commas(),
    train.shown.accounts.sum(account => account.apparent_loss).with_commas(),
    describe_verdict(train.shown.verdict),
  ]
}

fn train_list(trains: [TrainPart]) -> Text {
  headings = [
    "Train", "Grain", "Loaded", "Scales", ">Cars", ">Shared", ">Bias kg", ">Loss kg", "Finding",
  ]
  section("Trains", headings, trains.map(train => train_row(train)))
}

// A scale that's out of adjustment shows about the same bias on train after train.
fn bias_by_scales(trains: [TrainPart], price_list: Prices) -> Text {
  biases = totals.add_up_by_scales(trains, price_list)
  rows = biases.map(
    (scales, bias) => scales_row(describe_scales(scales), bias.ppms.sorted(), bias.value)
  )
  headings = ["Scales", ">Trains", ">Median", ">Lowest", ">Highest", ">Value as loaded"]
  section("Steady scale bias (positive is against the cooperative)", headings, rows)
}

fn scales_row(name: Str, sorted_ppms: [Int], value: Dollars) -> List<Text> {
  if sorted_ppms.is_empty() { return [name, "0", "-", "-", "-", money(value)] }

  [
    name,
    sorted_ppms.size.with_commas(),
    percent(stats.median(sorted_ppms)),
    percent(sorted_ppms[0]),
    percent(sorted_ppms[sorted_ppms.size - 1]),
    money(value),
  ]
}

table CarList | title: Str                  | kg_heading: Str {
  leaks       | "Cars that probably leaked" | ">Leaked kg"
  unclear     | "Losses that can't be told from a shared difference" | ">Lost kg"
  gains       | "Gains to check"            | ">Gained kg"
}

// Returns none for a car that isn't in this list.
fn CarList.figure(self, account: Account) -> Int? {
  claim if self == :leaks { result == account.leaked_kg }
  claim if self == :unclear { result == account.unclear_kg }

  match self {
    :leaks => account.leaked_kg
    :unclear => account.unclear_kg
    :gains => account.gained_kg()
  }
}

data ListedCar { trip: Trip, kg: Int }

fn CarList.cars_among(self, accounts: [Account]) -> List<ListedCar> {
  claim result.size == accounts.count(account => @figure(account) is not none)
  claim every account in accounts {
    if @figure(account) is some(kg) { result.has(ListedCar { trip: account.shipment.trip, kg }) }
  }

  claim every car in result {
    any account in accounts {
      account.shipment.trip == car.trip and @figure(account) == car.kg
    }
  }

  accounts.filter_map(account => ListedCar {
    kg: try @figure(account),
    trip: account.shipment.trip,
  })
}

// Grain that was lost or gained is valued at the grade that it was loaded as.
fn ListedCar.value(self, price_list: Prices) -> Dollars? {
  loading = @trip.loading
  prices.value_of(@kg, try price_list.per_tonne(loading.grain, loading.grade))
}

fn car_row(car: ListedCar, price_list: Prices) -> List<Text> {
  Trip { loading, ticket } = car.trip
  [
    "{loading.car}",
    "{loading.train}",
    "{loading.date}",
    "{ticket.terminal}",
    "{ticket.number}",
    "{ticket.date}",
    car.kg.with_commas(),
    car.value(price_list).map(value => money(value)) else "no price",
  ]
}

fn car_section(list: CarList, take cars: List<ListedCar>, price_list: Prices) -> Text {
  cars.sort_by(car => -car.kg)
  headings = ["Car", "Train", "Loaded", "Terminal", "Ticket", "Unloaded", list.kg_heading, ">Value"]
  text = section(list.title, headings, cars.map(car => car_row(car, price_list)))
  if cars.is_empty() { return text }

  values = cars.filter_map(car => car.value(price_list))
  worth = if values.size == cars.size { "worth" } else { "of which the priced cars are worth" }
  "{text}Total: {cars.sum(car => car.kg).with_commas()} kg, {worth} {money(values.sum())}\n"
}

// The leaks always have a section. The other two lists have one only if they have cars.
fn losses_and_gains(accounts: [Account], price_list: Prices) -> List<Text> {
  var sections = List<Text>()
  for list in CarList.all {
    cars = list.cars_among(accounts)
    if list == :leaks or not cars.is_empty() { sections.push(car_section(list, cars, price_list)) }
  }

  sections
}

fn grade_row(trip: Trip, last_cell: Str) -> List<Text> {
  Trip { loading, ticket } = trip
  [
    "{ticket.car}",
    "{ticket.terminal}",
    "{ticket.number}",
    "{ticket.date}",
    "{ticket.grain}",
    "{loading.grade} to {ticket.grade}",
    ticket.kg.with_commas(),
    last_cell,
  ]
}

fn grade_changes(trips: [Trip], price_list: Prices, fee: Dollars) -> List<Text> {
  var worthwhile = List<(Dollars, Trip)>(), unpriced = List<List<Text>>(), passed_over = 0
  for trip in trips {
    match appeals.review(trip, price_list, fee) {
      :same_grade => {}
      :unpriced(grade) => unpriced.push(grade_row(trip, "{grade}"))
      :not_worth_it => passed_over += 1
      :worth_appealing(value) => worthwhile.push((value, trip))
    }
  }

  worthwhile.sort_by(((value, _)) => -value)
  headings: List<Str> = ["Car", "Terminal", "Ticket", "Unloaded", "Grain", "Grade", ">kg"]
  rows = worthwhile.map(((value, trip)) => grade_row(trip, money(value)))
  var text = section("Grade changes worth appealing", headings + [">Value"], rows)
  if not worthwhile.is_empty() {
    total = worthwhile.sum(((value, _)) => value)
    text += "Total: {money(total)}, before fees of {money(fee * worthwhile.size)}\n"
  }

  if passed_over > 0 {
    text += "Upgrades, and changes worth no more than the fee: {passed_over}\n"
  }

  if unpriced.is_empty() { return [text] }

  [text, section("Grade changes that can't be valued", headings + ["No price for"], unpriced)]
}

fn describe_doubt(doubt: Doubt) -> Text {
  match doubt {
    :never_loaded => "no earlier loading of this car"
    :loaded_twice(last) => "more than one loading on or just before {last.date}"
    :too_long_ago(last) => "last loaded on {last.date}, too long before"
    :other_grain(last) => "loaded with {last.grain} on {last.date}"
    :other_ticket(last) => "another ticket also follows the loading on {last.date}"
  }
}

fn stray_tickets(pairing: Pairing) -> Text {
  rows = pairing.stray_tickets.map(stray => {
    ticket = stray.ticket
    row: List<Text> = [
      "{ticket.line}",
      "{ticket.number}",
      "{ticket.car}",
      "{ticket.date}",
      ticket.kg.with_commas(),
      describe_doubt(stray.doubt),
    ]
    row
  })

  section("Tickets with no loading", [">Line", "Ticket", "Car", "Unloaded", ">kg", "Why"], rows)
}

fn loading_list(title: Str, loadings: [Loading]) -> Text {
  rows = loadings.map(loading => {
    row: List<Text> = [
      "{loading.line}",
      "{loading.car}",
      "{loading.date}",
      "{loading.train}",
      loading.kg.with_commas(),
    ]
    row
  })

  section(title, [">Line", "Car", "Loaded", "Train", ">kg"], rows)
}

pub fn render(found: Findings, price_list: Prices, appeal_fee: Dollars) -> Text {
  Findings { pairing, trains, .. } = found
  all_accounts = trains.flat_map(train => train.shown.accounts)
  var sections = List<Text>()
  if found.statement is some(books) { sections.push(statement_table(books, price_list)) }

  sections.push(weights_table(all_accounts, price_list))
  sections.push(train_list(trains))
  sections.push(bias_by_scales(trains, price_list))
  sections.append(losses_and_gains(all_accounts, price_list))
  sections.append(grade_changes(pairing.trips, price_list, appeal_fee))
  sections.push(stray_tickets(pairing))
  sections.push(loading_list("Loadings with no ticket", pairing.stray_loadings))
  if found.statement is some(books) { sections.push(loading_list("Cars in transit", books.at_end)) }

  sections.join("\n")
}
