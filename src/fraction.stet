// Exact fractions, so that a formula is rounded just once and gives the same answer as on paper.
import big { Integer }

// The denominator is positive. Formulas are short, so a fraction is never reduced.
pub type Fraction { numerator: Integer, denominator: Integer }

pub fn Fraction.new(numerator: Int, denominator: Int = 1) -> Fraction {
  require denominator > 0

  Fraction { numerator: Integer.from_int(numerator), denominator: Integer.from_int(denominator) }
}

pub fn Fraction.plus(self, other: Fraction) -> Fraction {
  Fraction {
    numerator: @numerator.mul(other.denominator).add(other.numerator.mul(@denominator)),
    denominator: @denominator.mul(other.denominator),
  }
}

pub fn Fraction.minus(self, other: Fraction) -> Fraction {
  @plus(Fraction { ..other, numerator: other.numerator.neg() })
}

pub fn Fraction.times(self, other: Fraction) -> Fraction {
  Fraction {
    numerator: @numerator.mul(other.numerator),
    denominator: @denominator.mul(other.denominator),
  }
}

// Returns none if `other` is zero.
pub fn Fraction.divided_by(self, other: Fraction) -> Fraction? {
  if other.numerator.is_zero() { return none }
  @times(Fraction {
    numerator: other.denominator.mul_int(other.numerator.sign()),
    denominator: other.numerator.abs(),
  })
}

pub fn Fraction.is_below(self, other: Fraction) -> Bool { @minus(other).numerator.negative }

// Returns the nearest whole number, with halves going away from zero, or none if that's too large.
pub fn Fraction.rounded(self) -> Int? {
  nearest = @numerator.div_rounded(@denominator, :half_up) else panic("a denominator is positive")
  nearest.to_int()
}
