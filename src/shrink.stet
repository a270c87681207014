// Shrink is the weight that a load is expected to lose to moisture and cleaning. This module reads
// the user's formulas for it, and applies them to a trip.
import ./formula { Formula, Input }
import ./fraction { Fraction }
import ./pairing { Trip }
import ./records { BadLine, Loading }
import ./values { Name, Percent, max_kg }

type Part = moisture | cleaning
type Rule { line: Int, formula: Formula }

// A rule with no grain is for every grain that has none of its own.
pub type Formulas { rules: Map<(Name?, Part), Rule> }

pub type MissingFormula { part: Part, grain: Name }

pub MissingFormula is Shown {
  fn text(self) -> Text { "there's no {@part} formula for {@grain}" }
}

// A negative amount is a gain, as when grain takes on water.
pub type ShrinkKg = Int where -max_kg <= it <= max_kg

pub data Shipment { trip: Trip, moisture: ShrinkKg, cleaning: ShrinkKg }

// The part of the weight difference that the formulas don't account for.
pub fn Shipment.unexplained(self) -> Int {
  @trip.loading.kg - @trip.ticket.kg - @moisture - @cleaning
}

fn parse_rule(text: Str, line: Int) -> (Part, Rule) {
  (name, rest) = text.cut('=')
  (some(part), some(source)) = (Part.from_name(name.trim()), rest)
    else fail BadLine { line, problem: "expected moisture = ..., cleaning = ... or [GRAIN]" }
  parsed = formula.parse(source) catch e { fail BadLine { line, problem: e.message } }
  if part == :moisture and parsed.mentions(:moisture_kg) {
    fail BadLine { line, problem: "only a formula for cleaning can use moisture_kg" }
  }

  (part, Rule { line, formula: parsed })
}

pub fn read_formulas(text: Str) -> Formulas {
  var rules = Map<(Name?, Part), Rule>(), grain: Name? = none
  for index, whole_line in text.trim_prefix("\u{feff}").lines() {
    line = index + 1
    content = whole_line.cut('#').0.trim()
    if content.is_empty() { continue }

    if content.strip_prefix("[")?.strip_suffix("]") is some(heading) {
      grain = Name.read(heading) else fail BadLine { line, problem: "the grain's name is blank" }
      continue
    }

    (part, rule) = parse_rule(content, line)
    if rules.get((grain, part)) is some(first) {
      fail BadLine { line, problem: "{part} already has a formula, on line {first.line}" }
    }

    rules[(grain, part)] = rule
  }

  Formulas { rules }
}

// A misspelled heading would otherwise leave its grain to the general formulas, with no sign of it.
pub fn Formulas.grains_missing_from(self, loadings: [Loading]) -> List<Name> {
  named = Set.of(@rules.keys().filter_map(((grain, _)) => grain))
  named.difference(Set.of(loadings.map(loading => loading.grain))).keys()
}

fn percent(value: Percent) -> Fraction { Fraction(value.units, 100) }

fn input_value(input: Input, trip: Trip, moisture_kg: ShrinkKg?) -> Fraction {
  match input {
    :loaded_kg => Fraction(trip.loading.kg)
    :loaded_moisture => percent(trip.loading.moisture)
    :loaded_dockage => percent(trip.loading.dockage)
    :ticket_kg => Fraction(trip.ticket.kg)
    :ticket_moisture => percent(trip.ticket.moisture)
    :ticket_dockage => percent(trip.ticket.dockage)
    :moisture_kg => Fraction(moisture_kg else panic("only cleaning can use moisture_kg"))
  }
}

fn Rule.failure(self, problem: Str, trip: Trip) -> BadLine {
  BadLine {
    line: @line,
    problem: "the formula {problem} for {trip.ticket.car}, ticket {trip.ticket.number}",
  }
}

fn Formulas.amount(self, part: Part, trip: Trip, moisture_kg: ShrinkKg?) -> ShrinkKg {
  grain = trip.loading.grain
  rule = @rules.get((some(grain), part))
    else @rules.get((none, part))
    else fail MissingFormula { part, grain }

  // An empty car has no sample, so its ticket's moisture and dockage mean nothing.
  if trip.ticket.kg == 0 { return 0 }

  exact = rule.formula.evaluate(input => input_value(input, trip, moisture_kg))
    else fail rule.failure("divides by zero", trip)
  if exact.rounded() is some(kg) and ShrinkKg.of(kg) is some(amount) { return amount }

  fail rule.failure("gives more than any car holds", trip)
}

pub fn Formulas.apply(self, trip: Trip) -> Shipment {
  claim if succeeds { result.trip == trip }

  // The formulas never account for any of a load that didn't arrive at all.
  claim if succeeds and trip.ticket.kg == 0 { result.moisture == 0 and result.cleaning == 0 }

  moisture = @amount(:moisture, trip, none)
  Shipment { trip, moisture, cleaning: @amount(:cleaning, trip, moisture) }
}
