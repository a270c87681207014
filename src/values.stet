// The values that the records hold. Each is checked, and put in a standard form, as it's read.
import unicode

// A loaded hopper holds about 100 tonnes, so a weight above this is a typing mistake.
pub const max_kg = 1_000_000

pub type LoadedKg = Int where 1 <= it <= max_kg
pub type UnloadedKg = Int where 0 <= it <= max_kg  // A car can arrive empty.

pub type Hundredths = Decimal(2)
pub type Percent = Hundredths where 0 <= it < 100

pub type Dollars = Decimal(2)
pub type Price = Dollars where 0 <= it <= 1_000_000

// A train, an elevator, a terminal, a grain or a grade. Two offices type these differently, so case
// and extra spaces are ignored.
pub type Name { standard: Text }

pub Name is Ordered

pub Name is Shown {
  fn text(self) -> Text { @standard }
}

pub Name is FromText {
  misfit = "can't be blank"

  fn read(text: Str) -> Name? {
    standard = unicode.words(unicode.upper(unicode.name_key(text))).join(" ")
    if standard.is_empty() { none } else { Name { standard } }
  }
}

// A railcar's reporting mark and number. "CPWX 001234", "cpwx-1234" and "CPWX1234" are one car.
pub type Car { mark: Text, number: Int }

const letters = ascii_set_where(c => c is 'A'..='Z')

pub Car is Ordered

pub Car is Shown {
  fn text(self) -> Text { "{@mark} {@number}" }
}

pub Car is FromText {
  misfit = "must be letters and then a number, as in CPWX 601234"

  fn read(text: Str) -> Car? {
    compact = unicode.words(text).join("").upper_ascii().replace("-", "")
    mark_size = compact.skip(0, letters)
    if mark_size == 0 { return none }
    Car { mark: compact[..mark_size], number: try compact[mark_size..].parse_digits(10) }
  }
}

test "a car is the same however it's typed" {
  expect Car.read(each("CPWX 001234", "cpwx-1234", "CPWX1234"))?.text() == "CPWX 1234"
}

test "a car needs a mark and a number" {
  expect Car.read(each("", "CPWX", "1234", "CPWX 12a", "É 12")) is none
}

expect Name.read(" Prince  rupert ") == Name.read("PRINCE RUPERT")
expect Name.read("1 CWRS") != Name.read("2 CWRS")
expect Name.read("  ") is none

test "a no-break space, as in text from a web page, is a space" {
  expect Name.read("Prince\u{a0}Rupert") == Name.read("Prince Rupert")
  expect Car.read(each("CPWX\u{a0}1234", "CPWX 1234\u{a0}"))?.text() == "CPWX 1234"
}
