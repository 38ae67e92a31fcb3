// Exact fractions, for shares and for distances by shape.

import ./divisors {
  divides, gcd_leaves_lowest_terms, is_in_lowest_terms, multiple_is_divided, whole_at_multiples,
}

pub type Denominator = Int where it >= 1

// Two unequal fractions are at least 1 over the product of their denominators apart. A tick is
// smaller than that, so they never fall within the same one.
const ticks_in_one: i128 = i128(Int.max_value()) * Int.max_value()

// A fraction in lowest terms. `<` compares a record's fields from first to last, so the first two
// hold the value, rounded down to a tick. Those alone put any two fractions in their exact order.
pub type Fraction {
  whole: i128,
  ticks: i128,
  pub readonly numerator: i128,
  pub readonly denominator: Denominator,
}
  claim is_in_lowest_terms(@numerator, @denominator)
  claim 0 <= @ticks < ticks_in_one
  claim is_rounded_down(@whole * ticks_in_one + @ticks, @numerator * ticks_in_one, @denominator)

Fraction is Ordered

Fraction is Shown {
  fn text(self) -> Text {
    if @denominator == 1 { "{@numerator}" } else { "{@numerator}/{@denominator}" }
  }
}

pub fn Fraction.new(numerator: i128, denominator: Denominator) -> Fraction {
  claim result.equals(numerator, denominator)

  (whole, rest) = (numerator.floor_div(denominator), Int(numerator.floor_mod(denominator)))
  ticks = ticks_in_one.mul_div(rest, denominator, :floor) else never
  common = rest.gcd(denominator)
  proof gcd_leaves_lowest_terms(numerator, denominator, whole, rest)
  proof rounding_ignores_factor(whole * ticks_in_one + ticks, numerator, denominator, common)
  Fraction { whole, ticks, numerator: numerator / common, denominator: denominator / common }
}

// Returns roughly the same value. Fractions that differ may give the same float.
pub fn Fraction.to_float(self) -> F64 { F64(@numerator) / F64(@denominator) }

pub spec fn Fraction.equals(self, numerator: Int, denominator: Int) -> Bool {
  @numerator * denominator == numerator * @denominator
}

spec fn is_rounded_down(rounded: Int, numerator: Int, denominator: Int) -> Bool {
  rounded * denominator <= numerator < (rounded + 1) * denominator
}

// `<` and `==` compare two fractions' exact values.
pub proof fn order_is_exact(a: Fraction, b: Fraction) {
  claim (a < b) == (a.numerator * b.denominator < b.numerator * a.denominator)
  claim (a == b) == (a.numerator * b.denominator == b.numerator * a.denominator)

  ticks_keep_order(a, b)
  ticks_keep_order(b, a)
  if a.equals(b.numerator, b.denominator) {
    multiple_is_divided(a.denominator, b.numerator, a.numerator * b.denominator)
    whole_at_multiples(a.numerator, a.denominator, b.denominator)
    whole_at_multiples(b.numerator, b.denominator, a.denominator)
    prove a.denominator == b.denominator
  }
}

// Two fractions of the same total are in the order of their parts of it.
pub proof fn numerators_decide(a: Fraction, b: Fraction, lesser: Int, greater: Int, total: Int) {
  require total > 0, a.equals(lesser, total), b.equals(greater, total), lesser <= greater
  claim a <= b

  order_is_exact(a, b)
  multiply_both_sides(a.numerator * total, lesser * a.denominator, b.denominator)
  multiply_both_sides(b.numerator * total, greater * b.denominator, a.denominator)
}

proof fn ticks_keep_order(a: Fraction, b: Fraction) {
  spec left = a.whole * ticks_in_one + a.ticks
  spec right = b.whole * ticks_in_one + b.ticks

  claim if a.numerator * b.denominator <= b.numerator * a.denominator { left <= right }
  claim if a.numerator * b.denominator < b.numerator * a.denominator { left < right }

  both = a.denominator * b.denominator
  prove left * both <= a.numerator * b.denominator * ticks_in_one
  prove b.numerator * a.denominator * ticks_in_one < right * both + both

  scaling_keeps_order(left, right, both)
}

proof fn rounding_ignores_factor(ticks: Int, numerator: Int, denominator: Int, common: Int) {
  require divides(common, numerator), divides(common, denominator)
  require is_rounded_down(ticks, numerator * ticks_in_one, denominator)
  claim is_rounded_down(ticks, numerator / common * ticks_in_one, denominator / common)
}
