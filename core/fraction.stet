// Exact fractions of any size, for loads and for the factor that shortens deadlines.

import big { Integer }

// A fraction isn't kept in lowest terms, since reducing it costs more than the whole acceptance
// test does. Callers only see its value.
pub type Fraction { internal readonly numerator: Integer, internal readonly denominator: Integer }
  claim @numerator.value() >= 0 and @denominator.value() > 0

internal fn Fraction.new(take numerator: Integer, take denominator: Integer) -> Fraction {
  proved require numerator.value() >= 0 and denominator.value() > 0

  Fraction { numerator, denominator }
}

internal fn Fraction.is_over_one(self) -> Bool { @numerator.compare(@denominator) > 0 }

// Whether this is top / bottom.
internal spec fn Fraction.is_ratio(self, top: Int, bottom: Int) -> Bool {
  bottom > 0 and @numerator.value() * bottom == top * @denominator.value()
}

// Returns this fraction of n, rounded down.
pub fn Fraction.floor_of(self, n: Int) -> Integer {
  claim result.value() * @denominator.value() <= @numerator.value() * n
  claim (result.value() + 1) * @denominator.value() > @numerator.value() * n

  floor_div(@numerator.mul_int(n), @denominator)
}

// Returns a text such as "33.34%". It's rounded up, so that an overload never reads as 100%.
pub fn Fraction.percent(self) -> Text {
  hundredths = @floor_of(-10_000).neg().decimal().pad_start(3, '0')
  "{hundredths.first_bytes(hundredths.size - 2)}.{hundredths.last_bytes(2)}%"
}

// Returns the numerator and the denominator, with no common factor.
pub fn Fraction.lowest_terms(self) -> (Integer, Integer) {
  common = @numerator.magnitude.gcd(@denominator.magnitude).to_integer()
  (floor_div(@numerator, common), floor_div(@denominator, common))
}

pub Fraction is Equal {
  fn equals(self, other: Self) -> Bool {
    @numerator.mul(other.denominator) == other.numerator.mul(@denominator)
  }
}

pub Fraction is Shown {
  fn text(self) -> Text {
    (numerator, denominator) = @lowest_terms()
    "{numerator}/{denominator}"
  }
}

internal fn floor_div(n: Integer, divisor: Integer) -> Integer {
  claim if divisor.value() > 0 {
    result.value() * divisor.value() <= n.value() < (result.value() + 1) * divisor.value()
  }

  division = n.div_rem_floor(divisor) else panic("a denominator is never zero")
  division.quotient
}
