// Parses and evaluates one formula: arithmetic on the figures of a loading and its ticket.
import scan { Scanner }
import ./fraction { Fraction }

// The names that a formula can use. Percentages run from 0 to 100.
pub type Input =
  | loaded_kg
  | loaded_moisture
  | loaded_dockage
  | ticket_kg
  | ticket_moisture
  | ticket_dockage
  | moisture_kg

type Operator = add | subtract | multiply | divide | lesser | greater
type Step = number(Fraction) | input(Input) | apply(Operator)

// The steps are in postfix order, so each operator follows its two operands.
pub type Formula { steps: List<Step> }

type Constant = Decimal(9)

const number_characters = ascii_set("0123456789.")
const name_characters = ascii_set_where(c => c is 'a'..='z' | 'A'..='Z' | '0'..='9' | '_')

fn parse_sum(edit source: Scanner, edit steps: List<Step>) {
  parse_product(edit source, edit steps)
  loop {
    operator: Operator = if source.eat_token("+") {
      :add
    } else if source.eat_token("-") {
      :subtract
    } else {
      return
    }

    parse_product(edit source, edit steps)
    steps.push(:apply(operator))
  }
}

fn parse_product(edit source: Scanner, edit steps: List<Step>) {
  parse_operand(edit source, edit steps)
  loop {
    operator: Operator = if source.eat_token("*") {
      :multiply
    } else if source.eat_token("/") {
      :divide
    } else {
      return
    }

    parse_operand(edit source, edit steps)
    steps.push(:apply(operator))
  }
}

fn parse_operand(edit source: Scanner, edit steps: List<Step>) {
  max_depth 200

  if source.eat_token("-") {
    steps.push(:number(Fraction(0)))
    parse_operand(edit source, edit steps)
    steps.push(:apply(:subtract))
  } else if source.eat_token("(") {
    parse_sum(edit source, edit steps)
    source.expect_token(")")
  } else if source.eat_keyword("min", name_characters) {
    parse_arguments(edit source, edit steps)
    steps.push(:apply(:lesser))
  } else if source.eat_keyword("max", name_characters) {
    parse_arguments(edit source, edit steps)
    steps.push(:apply(:greater))
  } else {
    steps.push(parse_value(edit source))
  }
}

fn parse_arguments(edit source: Scanner, edit steps: List<Step>) {
  source.expect_token("(")
  parse_sum(edit source, edit steps)
  source.expect_token(",")
  parse_sum(edit source, edit steps)
  source.expect_token(")")
}

fn parse_value(edit source: Scanner) -> Step {
  digits = source.eat_word(number_characters)
  if not digits.is_empty() {
    constant = Constant.read(digits) else fail source.error(
      "{digits} isn't a number with at most 9 digits on each side of its point"
    )
    return :number(Fraction(constant.units, Constant(1).units))
  }

  name = source.eat_word(name_characters)
  if name.is_empty() { fail source.error("expected a number or a name") }
  input = Input.from_name(name) else fail source.error(
    "{name} isn't one of {Input.all.map(known => Text(known.name)).join(", ")}"
  )

  :input(input)
}

pub fn parse(text: Str) -> Formula fails scan.ParseError {
  var source = scan.new(text), steps = List<Step>()
  parse_sum(edit source, edit steps) catch TooDeep(_) {
    fail source.error("the formula is nested too deeply")
  }

  source.expect_end()
  Formula { steps }
}

pub fn Formula.mentions(self, wanted: Input) -> Bool {
  @steps.any(step => step is :input(input) and input == wanted)
}

fn apply(operator: Operator, left: Fraction, right: Fraction) -> Fraction? {
  match operator {
    :add => left.plus(right)
    :subtract => left.minus(right)
    :multiply => left.times(right)
    :divide => left.divided_by(right)
    :lesser => if left.is_below(right) { left } else { right }
    :greater => if left.is_below(right) { right } else { left }
  }
}

// Returns none if the formula divides by zero.
pub fn Formula.evaluate(self, value_of: fn(Input) -> Fraction) -> Fraction? {
  var stack = List<Fraction>()
  for step in @steps {
    match step {
      :number(number) => stack.push(number)
      :input(input) => stack.push(value_of(input))
      :apply(operator) => {
        right = stack.pop() else panic("an operator follows its operands")
        left = stack.pop() else panic("an operator follows its operands")
        stack.push(try apply(operator, left, right))
      }
    }
  }

  stack.pop() else panic("a formula has a value")
}
