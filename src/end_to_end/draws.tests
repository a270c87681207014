// The values that tests in several files draw at random.

pub type UnloadingDay = Int where 12 <= it <= 15
pub type LossKg = Int where 500 <= it <= 3000
pub type NoiseKg = Int where -40 <= it <= 40
pub type OddKg = Int where 0 <= it <= 99

pub table Fate | lost_kg: Int | has_loading: Bool | has_ticket: Bool {
  sound        | 0            | true              | true
  seeped       | 700          | true              | true
  leaked       | 6000         | true              | true
  gained       | -900         | true              | true
  no_loading   | 0            | false             | true
  no_ticket    | 0            | true              | false
}

pub table Grade | text: Str | cents_per_tonne: Int {
  first         | "1 CWRS"  | 31_000
  second        | "2 CWRS"  | 29_550
}
