// Exact fractions, for shares and for distances by shape.

pub type Denominator = Int where it >= 1

// Two unequal fractions are at least 1 over the product of their denominators apart. A tick is
// smaller than that, so they never fall within the same one.
const ticks_in_one: i128 = i128(Int.max_value()) * Int.max_value()

// A fraction in lowest terms. `<` compares a record's fields from first to last, so the first two
// hold the value, rounded down to a tick. Those alone put any two fractions in their exact order.
pub type Fraction {
  whole: i128,
  ticks: i128,
  pub readonly numerator: i128,
  pub readonly denominator: Denominator,
}

Fraction is Ordered

Fraction is Shown {
  fn text(self) -> Text {
    if @denominator == 1 { "{@numerator}" } else { "{@numerator}/{@denominator}" }
  }
}

pub fn Fraction.new(numerator: i128, denominator: Denominator) -> Fraction {
  rest = Int(numerator.floor_mod(denominator))
  common = rest.gcd(denominator)
  Fraction {
    whole: numerator.floor_div(denominator),
    ticks: ticks_in_one.mul_div(rest, denominator, :floor) else never,
    numerator: numerator / common,
    denominator: denominator / common,
  }
}

// Returns roughly the same value. Fractions that differ may give the same float.
pub fn Fraction.to_float(self) -> F64 { F64(@numerator) / F64(@denominator) }
