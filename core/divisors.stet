// Lemmas about divisors, for fractions and common totals.

pub spec fn divides(divisor: Int, number: Int) -> Bool { divisor > 0 and number % divisor == 0 }

pub proof fn multiple_is_divided(divisor: Int, factor: Int, number: Int) {
  require divisor > 0, number == factor * divisor
  claim divides(divisor, number) and number / divisor == factor
}

pub proof fn divides_sum(divisor: Int, a: Int, x: Int, b: Int, y: Int) {
  require divides(divisor, a), divides(divisor, b)
  claim divides(divisor, a * x + b * y)
}

// A factor can be taken out of both a divisor and what it divides.
pub proof fn factor_cancels(factor: Int, divisor: Int, number: Int) {
  require factor > 0, divisor > 0
  claim divides(factor * divisor, factor * number) == divides(divisor, number)
}

// Euclid's algorithm, whose steps an induction can follow.
spec fn euclid(a: Int, b: Int) -> Int {
  decreases max(b, 0)

  if a < 0 or b <= 0 { a } else { euclid(b, a % b) }
}

proof fn euclid_scales(a: Int, b: Int, factor: Int, divisor: Int) {
  require a > 0, b >= 0, divisor > 0
  decreases b
  claim 0 < euclid(a, b) <= max(a, b)
  claim divides(divisor, euclid(a, b) * factor)
    == (divides(divisor, a * factor) and divides(divisor, b * factor))

  if b > 0 {
    euclid_scales(b, a % b, factor, divisor)
    if divides(divisor, b * factor) {
      if divides(divisor, a * factor) { divides_sum(divisor, a * factor, 1, b * factor, -(a / b)) }
    }
  }
}

// What divides the same multiple of two numbers divides that multiple of their gcd.
pub proof fn gcd_scales(a: Whole, b: Whole, factor: Int, divisor: Int) {
  require a > 0, divisor > 0
  claim divides(divisor, a.gcd(b) * factor)
    == (divides(divisor, a * factor) and divides(divisor, b * factor))

  euclid_scales(a, b, 1, a.gcd(b))
  euclid_scales(a, b, 1, euclid(a, b))
  euclid_scales(a, b, factor, divisor)
}

type Whole = Int where 0 <= it <= Int.max_value()

pub spec fn is_in_lowest_terms(numerator: Int, denominator: Int) -> Bool {
  every common in 2..=denominator {
    not (divides(common, numerator) and divides(common, denominator))
  }
}

// A fraction of a total is whole just when the total is a multiple of its lowest denominator.
pub proof fn whole_at_multiples(numerator: Int, denominator: Int, total: Int) {
  require denominator > 0, is_in_lowest_terms(numerator, denominator)
  claim divides(denominator, numerator * total) == divides(denominator, total)

  size = max(numerator, -numerator)
  euclid_scales(denominator, size, total, denominator)
  euclid_scales(denominator, size, 1, euclid(denominator, size))
  prove divides(euclid(denominator, size), numerator)
    and divides(euclid(denominator, size), denominator)
  prove euclid(denominator, size) == 1
  multiple_is_divided(denominator, total, denominator * total)
  prove divides(denominator, size * total) == divides(denominator, total)
}

pub proof fn gcd_leaves_lowest_terms(numerator: Int, denominator: Whole, whole: Int, rest: Whole) {
  require denominator > 0, numerator == whole * denominator + rest

  spec common = rest.gcd(denominator)

  claim divides(common, numerator) and is_in_lowest_terms(numerator / common, denominator / common)

  divides_sum(common, denominator, whole, rest, 1)
  prove every other in 2..=denominator / common {
    not (divides(other, numerator / common) and divides(other, denominator / common))
  } by {
    factor_cancels(common, other, numerator / common)
    factor_cancels(common, other, denominator / common)
    if divides(common * other, numerator) and divides(common * other, denominator) {
      divides_sum(common * other, numerator, 1, denominator, -whole)
      prove divides(common * other, rest)
      prove divides(common * other, common)
    }
  }
}

// The common multiples of two numbers are the multiples of the least one.
pub proof fn common_multiples(a: Whole, b: Whole, total: Int) {
  require a > 0, b > 0, total > 0

  spec least = a / a.gcd(b) * b

  claim (divides(a, total) and divides(b, total)) == divides(least, total)
  claim if divides(least, total) { least <= total }

  gcd_scales(a, b, total, a * b)
  factor_cancels(a, b, total)
  factor_cancels(b, a, total)
  factor_cancels(a.gcd(b), least, total)
}

// A whole part of a total can be worked out by dividing first, which keeps the numbers small.
pub proof fn dividing_first_is_exact(mass: Int, whole: Int, total: Int) {
  require 0 < whole <= Int.max_value(), 0 < total <= Int.max_value(), divides(whole, mass * total)

  spec common = total.gcd(whole)

  claim mass / (whole / common) * (total / common) * whole == mass * total

  multiple_is_divided(whole, mass, whole * mass)
  gcd_scales(total, whole, mass, whole)
  factor_cancels(common, whole / common, mass)
}
