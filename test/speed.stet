// Checks that plans, and searches by shape, take about as long as README.md says.

import earthmover {
  Amount, Ground, Histogram, Plan, circle, from_counts, line, nearest_by_shape, plan,
}
import random
import /tests/costs { reach_cost, squared_gap, tolerance_cost }

// The limit for up to a million pairs of bins. The slowest such plan here takes under half of it.
const most_sorts = 40

// The limit for 2,000 bins a side, which is about 5 s where README.md's times were taken.
const most_sorts_for_2000 = 250

// Machines differ, so the unit of time is a sort of a million numbers, which is timed afresh.
fn sorts_to_run<E>(job: fn() fails E) -> F64 fails E {
  var rng = random.new(1)
  var numbers = List.filled_by(1_000_000, _ => rng.next())
  start = Clock.monotonic()
  numbers.sort_with((a, b) => a < b)
  sorted = Clock.monotonic()
  job()
  (Clock.monotonic() - sorted).float_seconds() / (sorted - start).float_seconds()
}

// A slow job is timed once more, in case the machine was busy.
fn is_quick<E>(name: Str, limit: Int, job: fn() fails E) -> Bool fails E {
  for _ in 0..2 {
    sorts = sorts_to_run(job)
    if sorts <= F64(limit) { return true }
    Log.line("{name}: took as long as {sorts.to_fixed(0)} sorts, and may take {limit}")
  }

  false
}

fn bell(bin: Int, center: Int, width: Int) -> Int {
  x = F64(bin - center) / F64(width)
  1 + (1_000_000.0 * (-x * x).exp()).to_int_clamped(0, 1_000_000)
}

const total = 1_000_000_000

fn are_bell_curves_quick() -> Bool {
  wide = from_counts(List.filled_by(1000, bin => bell(bin, 500, 333))).scaled_and_rounded(total)
  narrow = from_counts(List.filled_by(1000, bin => bell(bin, 500, 83))).scaled_and_rounded(total)
  is_quick("95% of a wide bell onto a narrow one", most_sorts, () => {
    _ = plan(wide, narrow, :custom(squared_gap), :exactly(total / 20 * 19))
  })
}

// The hours are listed as they were observed, one unit each.
fn are_observations_quick() -> Bool {
  var rng = random.new(1)
  observed = Histogram<Int>.of(List.filled_by(30_000, _ => (rng.below(24), 1)))
  tally = from_counts(List.filled_by(24, hour => 1 + hour * 110))
  is_quick("30,000 observations onto a tally", most_sorts, () => {
    _ = plan(observed, tally, :custom(squared_gap), :lighter)
  })
}

// Nearly all of the mass stays behind. There are 400 million pairs, so this has a higher limit.
fn is_small_amount_quick() -> Bool {
  var rng = random.new(1)
  from = from_counts(List.filled_by(20_000, _ => 1 + rng.below(1000)))
  to = from_counts(List.filled_by(20_000, _ => 1 + rng.below(1000)))
  is_quick("one unit from 20,000 bins", 250, () => { _ = plan(from, to, line(), :exactly(1)) })
}

// All but one of the units stay in place.
fn is_long_shift_quick() -> Bool {
  ones = List.filled(1_000_000, 1)
  (from, to) = (from_counts(ones), from_counts([0] + ones))
  is_quick("a million bins shifted by one", 20, () => { _ = plan(from, to, line()) })
}

// Noisy histograms have nearly the same mean, so about half of them have to be planned.
fn is_shape_search_quick() -> Bool {
  var rng = random.new(1)
  all = List.filled_by(10_001, _ => from_counts(List.filled_by(256, _ => 1 + rng.below(1000))))
  is_quick("the 10 nearest of 10,000 shapes", 20, () => {
    _ = nearest_by_shape(all[0], all[1..], 10, line())
  })
}

fn with_tolerance(tolerance: Int) -> Ground<Int> { :custom(tolerance_cost(_, _, tolerance)) }
fn with_reach(reach: Int) -> Ground<Int> { :custom(reach_cost(_, _, reach, 1_000_000)) }
fn relative_gap(from: Int, to: Int) -> Int { 1_000_000 * (from - to).abs() / (from + to + 1) }

// One unit in each of `size` bins.
fn ones(size: Size, start: Int, step: Int = 1) -> Histogram<Int> {
  Histogram.of(List.filled_by(size, at => (start + at * step, 1)))
}

// Each is a name, the two histograms, a ground and an amount, and then the answer: the distance and
// the mass that stays in place.
type Chain = (Text, Histogram<Int>, Histogram<Int>, Ground<Int>, Amount, (i128, Int))

// The cheap moves form one long chain, and a saving has to be passed along it.
fn are_chains_quick() -> Bool {
  (row, longer, even, odd) = (ones(2000, 0), ones(3000, 0), ones(2000, 0, 2), ones(2000, 1, 2))
  chains: List<Chain> = [
    ("tolerance 1", row, ones(2000, 5), with_tolerance(1), :all, (4, 1996)),
    ("tolerance 10", row, ones(2000, 100), with_tolerance(10), :all, (90, 1910)),
    ("reach 2", row, ones(2000, 100), with_reach(2), :all, (98_003_804, 0)),
    ("even to odd", even, odd, with_reach(2), :all, (2000, 0)),
    ("relative gap", even, odd, :custom(relative_gap), :exactly(1000), (172_789, 0)),
    ("tolerance 1, 3,000 bins", longer, ones(3000, 5), with_tolerance(1), :all, (4, 2996)),
    ("reach 2, 3,000 bins", longer, ones(3000, 100), with_reach(2), :all, (98_005_804, 0)),
  ]

  var verdicts = List<Bool>()
  for (name, from, to, ground, amount, answer) in chains {
    verdicts.push(is_quick(name, most_sorts_for_2000, () => {
      check_answer(name, plan(from, to, ground, amount), answer)
    }))
  }

  not verdicts.has(false)
}

fn check_answer(name: Str, found: Plan<Int>, answer: (i128, Int)) {
  in_place = found.moves.filter(move => move.work == 0).sum(move => Int(move.mass))
  if (found.distance, in_place) != answer {
    panic("{name}: expected {answer}, but got {(found.distance, in_place)}")
  }
}

// Bins that are scattered at random are the easy case. So these problems have smooth or lopsided
// masses, bins that are listed in order, and costs that are smooth or full of ties.
type Shape = level | noise | ramp | long_tail | spike | wide_bell | narrow_bell
type Listing = rising | falling | shuffled
type Cost = line | circle | squared | capped | unit | grid

fn drawn<T: Copy>(edit rng: random.Rng, choices: [T]) -> T { choices[rng.below(choices.size)] }

// Spreads `size` bins evenly from 0 up to `span`.
fn drawn_histogram(edit rng: random.Rng, size: Size, span: Size) -> (Text, Histogram<Int>) {
  (shape, listing) = (drawn(edit rng, Shape.all), drawn(edit rng, Listing.all))
  center = rng.below(size)
  var pairs = List.filled_by(
    size,
    at => (
      at * span / size,
      match shape {
        :level => 1
        :noise => 1 + rng.below(1000)
        :ramp => 1 + at
        :long_tail => 1 + 1_000_000 / (1 + at)
        :spike => if at == center { 9 * size } else { 1 }
        :wide_bell => bell(at, center, 1 + size / 3)
        :narrow_bell => bell(at, center, 1 + size / 12)
      },
    ),
  )

  match listing {
    :rising => {}
    :falling => pairs.reverse()
    :shuffled => rng.shuffle(edit pairs)
  }

  ("{size} bins ({shape}, {listing})", Histogram<Int>.of(pairs).scaled_and_rounded(total))
}

fn capped_gap(from: Int, to: Int, cap: Int) -> Int { min((from - to).abs(), cap) }

fn grid_gap(from: Int, to: Int, width: Int) -> Int {
  squared_gap(from % width, to % width) + squared_gap(from / width, to / width)
}

fn is_drawn_problem_quick(edit rng: random.Rng, sources: Size, targets: Size) -> Bool {
  span = max(sources, targets)
  (from_name, from) = drawn_histogram(edit rng, sources, span)
  (to_name, to) = drawn_histogram(edit rng, targets, span)
  (cost, percent) = (drawn(edit rng, Cost.all), drawn(edit rng, [50, 95, 100]))
  ground: Ground<Int> = match cost {
    :line => line()
    :circle => circle(span)
    :squared => :custom(squared_gap)
    :capped => :custom(capped_gap(_, _, 10))
    :unit => :custom(capped_gap(_, _, 1))
    :grid => :custom(grid_gap(_, _, span.isqrt()))
  }

  name = "{percent}% of {from_name} onto {to_name}, cost {cost}"
  is_quick(name, most_sorts, () => { _ = plan(from, to, ground, :exactly(total / 100 * percent)) })
}

// Moves are only cheap up to some length. That's hardest when one histogram is the other shifted,
// above all by just that length, since there's then almost no choice of cheap moves.
fn is_drawn_step_quick(edit rng: random.Rng) -> Bool {
  (from_name, from) = drawn_histogram(edit rng, 2000, 2000)
  (to_name, unshifted) = if rng.below(4) == 0 {
    drawn_histogram(edit rng, 2000, 2000)
  } else {
    ("itself", copy from)
  }

  longest = 1 + rng.below(drawn(edit rng, [3, 30, 1000]))
  shift = drawn(edit rng, [0, longest, longest + 1, rng.below(1000)]) * drawn(edit rng, [1, -1])
  to = Histogram<Int>.of(
    List.filled_by(
      unshifted.bins.size,
      at => (unshifted.bins[at] + shift, Int(unshifted.masses[at])),
    )
  )

  (kind, ground): (Str, Ground<Int>) = if rng.below(2) == 0 {
    ("tolerance", with_tolerance(longest))
  } else {
    ("reach", with_reach(longest))
  }

  percent = drawn(edit rng, [95, 100, 100, 100])
  name = "{percent}% of {from_name} onto {to_name}, shifted by {shift}, {kind} {longest}"
  is_quick(name, most_sorts_for_2000, () => {
    _ = plan(from, to, ground, :exactly(total / 100 * percent))
  })
}

fn main() -> u8 {
  var verdicts: List<Bool> = [
    are_bell_curves_quick(),
    are_observations_quick(),
    is_small_amount_quick(),
    is_long_shift_quick(),
    is_shape_search_quick(),
    are_chains_quick(),
  ]
  var rng = random.new(1)
  for (sources, targets, count) in [(1000, 1000, 60), (30_000, 10, 15), (10, 30_000, 15)] {
    for _ in 0..count {
      verdicts.push(is_drawn_problem_quick(edit rng, sources, targets))
    }
  }

  for _ in 0..40 { verdicts.push(is_drawn_step_quick(edit rng)) }

  if verdicts.has(false) { 1 } else { 0 }
}
