// Every name stands for 10.
fn value(text: Str) -> Int? { parse(text).evaluate(_ => Fraction(10))?.rounded() }

test "operators have their usual precedence" {
  expect value("2 + 3 * 4") == 14
  expect value("(2 + 3) * 4") == 20
  expect value("20 - 5 - 3") == 12
  expect value("100 / 5 / 2") == 10
  expect value("-2 * -loaded_kg - -1") == 21
  expect value("max(0, 3 - ticket_kg) + min(7, 2 * 2)") == 4
  expect value("max(3, 7) - min(2, 4)") == 5
  expect value("min(1 / -2, 0) * 10") == -5
}

test "the arithmetic is exact, and is rounded once" {
  expect value("1 / 3 * 3000000") == 1_000_000
  expect value("1.005 * 100") == 101  // A float would make this 100.49999999999999.
  expect value("-5 / 2") == -3
  expect value("0.4 + 0.4") == 1
  expect value("999999999 * 999999999 * 999999999 / 999999999 / 999999999") == 999_999_999
}

expect value("1 / (loaded_kg - 10)") is none

test "a malformed formula is refused" {
  text = each("", "1 +", "(1", "1)", "1 2", "1.2.3", "weight", "min(1)", "2 ^ 3", "5%", "1,000")
  expect parse(text) fails scan.ParseError { .. }
  expect parse("(".repeat(100_000)) fails scan.ParseError { .. }
}

table Token | text: Str {
  zero      | "0"
  half      | "0.5"
  name      | "ticket_kg"
  plus      | "+"
  minus     | "-"
  times     | "*"
  over      | "/"
  open      | "("
  close     | ")"
  lesser    | "min("
  comma     | ","
}

test "whatever parses can be evaluated without a panic" (tokens: List<Token>) {
  _ = value(tokens.map(token => token.text).join(" ")) catch _ { return }
}

test "a formula agrees with whole-number arithmetic" (a: i16, b: i16, c: i16, d: i16) {
  expect value("{a} * ({b} - {c}) / {d}") == Int(a).mul_div(Int(b) - Int(c), d, :half_up)
}
