type Positive = Int where it > 0

fn fraction(numerator: Size, denominator: Positive) -> Fraction {
  Fraction(Integer.from_int(numerator), Integer.from_int(denominator))
}

fn shown(numerator: Size, denominator: Positive) -> Text { "{fraction(numerator, denominator)}" }

test shown {
  6, 20 => "3/10"
  0, 7  => "0/1"
  5, 5  => "1/1"
}

fn percent(numerator: Size, denominator: Positive) -> Text {
  fraction(numerator, denominator).percent()
}

test percent {
  0, 1                         => "0.00%"
  1, 2000                      => "0.05%"
  1, 3                         => "33.34%"
  1, 1                         => "100.00%"
  1_000_000_001, 1_000_000_000 => "100.01%"
}

test "fractions are equal exactly when they read the same" {
  a = fraction(each(0..=6), each(1..=6))
  b = fraction(each(0..=6), each(1..=6))
  expect (a == b) == ("{a}" == "{b}")
}
