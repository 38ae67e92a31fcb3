import big { Integer }
import earthmover { Denominator, Fraction }
import ./helpers { most }

fn terms(fraction: Fraction) -> (i128, Int) { (fraction.numerator, fraction.denominator) }

test "a fraction is read back in lowest terms" {
  expect terms(Fraction(95, 100)) == (19, 20)
  expect terms(Fraction(-6, 4)) == (-3, 2)
  expect terms(Fraction(0, 7)) == (0, 1)
  expect terms(Fraction(i128(most) * most, most)) == (most, 1)
  expect terms(Fraction(i128.min_value(), 6)) == (i128.min_value() / 2, 3)
}

test "a fraction prints without its denominator if it's whole" {
  expect "{Fraction(14, 8)} {Fraction(20, 4)} {Fraction(-1, 3)} {Fraction(0, 9)}" == "7/4 5 -1/3 0"
}

test "a fraction has an approximate float" {
  expect Fraction(7, 4).to_float() == 1.75 and Fraction(-1, 3).to_float() == -1.0 / 3.0
  expect Fraction(i128(most) * most - 1, most).to_float() == F64(most)
  expect Fraction(-1, most).to_float() < 0.0
}

// Big integers say what's right, since the cross products may not fit in an i128.
fn compares_exactly(a: i128, b: Denominator, c: i128, d: Denominator) -> Bool {
  order = Integer.from_i128(a).mul_int(d).compare(Integer.from_i128(c).mul_int(b))
  (left, right) = (Fraction(a, b), Fraction(c, d))
  (left < right, left == right, left > right) == (order < 0, order == 0, order > 0)
}

test "any two fractions compare exactly" (a: i128, b: Denominator, c: i128, d: Denominator) {
  expect compares_exactly(a, b, c, d)
  expect compares_exactly(a % b, b, c % d, d)
}

test "so do the closest fractions that there are" {
  whole: i128 = each(-most, -1, 0, 1, most)
  for b in [1, 2, most / 2, most - 2, most - 1, most] {
    for d in [1, 2, most / 2, most - 2, most - 1, most] {
      expect every a in -2..=2 {
        every c in -2..=2 { compares_exactly(whole * b + a, b, whole * d + c, d) }
      }
    }
  }
}
