// A caller's mistakes, which cause a panic and not a failure.

import earthmover { Fraction, circle, from_counts }
import sim
import tasks

fn panics<E: Copy>(call: concurrent fn() fails E) -> Bool fails E {
  tasks.isolated(() => call()) catch tasks.StopReport(report) { return report.reason is :panic }
  false
}

// The compiler would refuse a bad number that it could see, so these are read from text.
fn number(text: Str) -> Int { text.to_int() else panic("it's a number") }

test "scaling to a negative total panics" {
  sim.allow_panics(1)
  expect panics(() => { _ = from_counts([1, 1]).scaled_and_rounded(number("-1")) })
  expect not panics(() => { _ = from_counts([1, 1]).scaled_and_rounded(number("0")) })
}

test "a circle with a circumference of 0 panics" {
  sim.allow_panics(1)
  expect panics(() => { _ = circle(number("0")) })
  expect not panics(() => { _ = circle(number("1")) })
}

test "a fraction with a denominator of 0 panics" {
  sim.allow_panics(1)
  expect panics(() => { _ = Fraction(1, number("0")) })
  expect not panics(() => { _ = Fraction(1, number("1")) })
}
