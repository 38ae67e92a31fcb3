# earthmover
A Stet package that compares histograms by the earth mover's distance: the least work that reshapes one into another. Unlike a bin-by-bin comparison, it treats a small shift as a small change. It also finds a query's nearest neighbors in a collection, each with its plan of moves.

Add it to a program with `stet add PATH/TO/THIS/FOLDER local/earthmover`. The program can then be released with no extra step. Its first release waits for some of the package's proofs, and takes about 15 s on four cores, or about 45 s if its own claims rely on a search's.

```stet
import local/earthmover { Histogram, from_counts, line, nearest, plan }

fn travel_cost(from: Text, to: Text) -> Int { if from == to { 0 } else { 7 } }

fn main() {
  // Which two candidates are most like the query? The bins are 0, 1, 2 and 3 on a line.
  query = from_counts([4, 2, 0, 0])
  candidates = [from_counts([0, 0, 0, 6]), from_counts([0, 4, 2, 0]), from_counts([3, 3, 0, 0])]
  for neighbor in nearest(query, candidates, 2, line()).neighbors {
    Console.print("candidate {neighbor.index} is at {neighbor.plan.distance}")  // 2 at 1, 1 at 6
  }

  // Bins can have any type, costs can be your own, and only part of the mass has to move.
  stock = Histogram<Text>.of([("Oslo", 5), ("Rome", 9)])
  orders = Histogram<Text>.of([("Oslo", 8)])
  for move in plan(stock, orders, :custom(travel_cost), :lighter).moves {
    Console.print("{move.mass} from {move.from} to {move.to} costs {move.work}")  // 5 for 0, 3 for 21
  }
}
```
demo/main.stet is a longer example.

## Calls
| Call | What it gives |
|-|-|
| `Histogram.of(pairs)`, `from_counts(counts)` | A histogram, from pairs of a bin and its mass, or from the masses of bins 0, 1, 2 and so on |
| `histogram.scaled_and_rounded(total)` | Nearly the same shape with another total. To round nothing, compare by shape |
| `plan(from, to, ground, amount)` | The `distance`, and the `moves`, each with its `from`, `to`, `mass` and `work` |
| `lower_bound(from, to, ground, amount)` | A quick number that's never above the distance |
| `nearest(query, candidates, count, ground, amount)` | The `neighbors`, each with its `index` and `plan`, and how many candidates were `skipped` |
| `plan_by_shape`, `lower_bound_by_shape`, `nearest_by_shape` | The same for histograms of different sizes. See [By shape](#by-shape) |

Neighbors come nearest first, and ties go to the earlier candidate. Distances are exact, as `i128`s, or as fractions by shape.

A bin that's listed more than once holds all of those masses. **Scaling** adds them up before it rounds, so the answer is the same as for a tally that lists each bin once, in the order in which the bins first get mass.

To find repeats quickly, scaling needs bins that can be a Map's keys: whole numbers, text, and tuples, lists, variants and records of those. Scaling any other bins, such as floats or records that hold one, doesn't compile, even if none repeats. Give those whole-number bins, such as thousandths or indexes into a list, and convert them in your ground. Plans, bounds and searches take bins of any type.

The **ground** says what it costs to move one unit. It takes a named function and not a closure, so to pass it more, write `:custom(fare(_, _, prices))`.

| Ground | The cost |
|-|-|
| `:custom(cost)` | `cost(from, to)`, which is any Int from 0 up. It needn't be symmetric, or obey the triangle inequality |
| `:line(position)`, or `line()` for Int bins | The gap between the bins' positions |
| `:circle(position, circumference)`, or `circle(circumference)` for Int bins | The same, by the shorter way around, as for hours or hues |

The **amount** says how much mass moves. The distance is the total work, and isn't divided by the amount.

| Amount | What moves |
|-|-|
| `:all`, the default | Everything. Unequal totals are refused |
| `:lighter` | All of the histogram with the smaller total. In a search, that favors light candidates |
| `:exactly(mass)` | That many units, whichever are cheapest. It's refused if either side has fewer |

## What stays in place
Mass **stays in place** when its move costs nothing. It's still listed as a move, with a `work` of 0.

| Ground | The moves that stay in place |
|-|-|
| A line | Those between bins with the same position, even if they're different bins |
| A circle | The same, counting positions that are whole laps apart |
| A custom cost | Those whose cost is 0 |

A plan leaves as much in place as any cheapest plan can, and carries only the rest. So on a line, [5, 5, 5, 0] becomes [0, 5, 5, 5] by carrying 5 from bin 0 to bin 3, while the other 10 stay. That goes for every amount and share, for plans by shape, and for the plans that searches return. Where a choice is left, the same input always gives the same plan.

- On a line or a circle, all that the two histograms have in common at each place stays. No place both sends mass to another place and receives mass from another.
- In a partial match, mass that stays counts toward the amount or the share. If more could stay than was asked for, just what was asked for stays, and nothing is carried.
- A plan never costs more so that more can stay, which only matters with a custom cost. By squared distance, [1, 1, 0] becomes [0, 1, 1] by shifting both units for 2, since leaving one in place would cost 4.

## By shape
Real samples rarely have equal totals. The calls by shape treat each histogram as weighing exactly 1, and round nothing. They take every ground, and bins of any type, floats included.

```stet
import local/earthmover { Fraction, from_counts, line, nearest_by_shape }

fn main() {
  today = from_counts([3000, 1000])
  days = [from_counts([0, 0, 5]), from_counts([150, 150]), from_counts([3, 1])]
  for neighbor in nearest_by_shape(today, days, 10, line(), limit: Fraction(1, 2)).neighbors {
    Console.print("day {neighbor.index} is at {neighbor.plan.distance}")  // 2 at 0, 1 at 1/4
  }
}
```

| Call | What it gives |
|-|-|
| `plan_by_shape(from, to, ground, share)` | The `distance` as a fraction, the `common_total`, and the `moves` in units of that total |
| `lower_bound_by_shape(from, to, ground, share)` | A fraction from 0 up to the distance |
| `nearest_by_shape(query, candidates, count, ground, share, limit)` | Up to `count` of the `neighbors` whose distance is at most the limit, if there is one, and how many candidates were `skipped` |
| `Fraction(numerator, denominator)` | A fraction, from an `i128` and an Int from 1 up. Its `numerator` and `denominator` are in lowest terms |

Fractions compare exactly with `==` and `<`, and print as `7/4` or `5`. `to_float()` gives an approximate float.

The **share** is the fraction of the whole that moves, and is 1 by default. The cheapest part moves, so `Fraction(95, 100)` ignores outliers. The distance is the moves' work divided by the common total, and isn't divided by the share.

The **common total** is the smallest positive total at which the share, and every listing of both histograms, are whole numbers of units. In a search, each candidate has its own.

A plan or a bound is refused with the first `ShapeError` that applies. A search gives it in a `ShapeCandidateError`, with the index of the first candidate that has one.
1. `:share_out_of_range(share)`, if the share is outside 0 to 1
2. `:empty_source`
3. `:empty_target`
4. `:common_total_too_large`, if it's above 9,223,372,036,854,775,807, the largest Int
5. `:negative_cost(cost)`

**You're always safe from refusal 4** if the product of the two totals and the share's denominator fits in an Int. That covers any two totals up to 3,037,000,499 with a share of 1, and up to 303,700,049 with a whole percentage. Larger totals work if they have enough factors in common with their masses or with each other.

## Speed
Empty bins cost nothing. Moving everything on a line or a circle, as a share of 1 does, takes about as long as sorting the bins. Anything else, including a partial match on a line or a circle, uses the network simplex method. Its time depends on the cost, and grows faster than the number of pairs of bins. A custom cost keeps 8 to 16 bytes for each pair. A partial match on a line takes about 10 s for 5,000 bins a side, and minutes for 20,000. Scaling takes time in proportion to the listings, and well under a second for a million, whether or not they repeat.

In a comparison, each listing of a repeated bin takes as much time and memory as a bin of its own. With a custom cost, 15,000 observations a side take 20 s and 1.7 GB. So tally raw observations first, which `histogram.scaled_and_rounded(histogram.total)` does without changing any bin's mass.

A search needs room for its input, the neighbors that were asked for, a few more plans, and a small fixed amount for each candidate.

These rough times are on one core. They're from bench/main.stet, apart from the smooth curves, tolerances and reaches, which are like those in test/speed.stet.

| Job | Time |
|-|-|
| A plan for 1,000,000 bins a side, on a line or a circle | 1 s |
| A plan for 2,000 bins a side, with a custom cost or a partial match | 1 s, or up to 5 s for smooth curves |
| The same for 20,000 bins against 10 | 0.1 s |
| A plan for 2,000 bins a side, where a move is free within a tolerance, or pays a large penalty beyond a reach | Under 1 s, or up to 3 s for some masses and shifts |
| The 10 nearest of 10,000 histograms of 256 bins, on a line | 70 ms, with 97% skipped |
| The same by shape, for noisy histograms with differing totals | 0.3 s, with 54% skipped, or 0.5 s if none are |
| The 10 nearest of 2,000 pictures of 8 by 8, by city-block cost | 50 ms, with 99% skipped |
| The same, by squared distance | 280 ms, with 44% skipped |

Not every cost is that quick. One kind that's known to be slower is a reach whose penalty is small, at twice the longest allowed move or less. With a narrow peak that's shifted by just the reach, that takes about 10 s for 2,000 bins a side.

The bounds see a shift best. When everything moves on a line they do little more than compare the means, so a search of histograms with the same mean may skip none. With a squared cost, the bound for two histograms that share their bins can be 0. With a custom cost or a partial match, a bound still looks at every pair of bins.

## What's proved
- A lower bound is never negative, or above the distance.
- Skipping never changes the neighbors. A search returns the candidates, the order and the plans that calling `plan` on every candidate and sorting would.
- A comparison is refused exactly when the amount doesn't suit the totals, or a move between two bins that hold mass has a negative cost. The refusal names a fault that's really there, and a bound is refused for the same reason as its plan.
- A search is refused exactly when one of its comparisons would be. It names the first such candidate, with the reason that `plan` gives for it.
- A plan's moves are in the order of their sources and then their targets, as the histograms list them.
- `Histogram.of` and `from_counts` give each bin the mass that was listed for it, and keep the order of the listings. They're refused exactly when a mass is negative or the total doesn't fit in an Int, and name the first negative mass.
- `line()` and `circle(circumference)` cost the gap between the bins, by the shorter way on a circle.
- A scaled histogram has exactly the total that was asked for, and each bin's mass, over all of its listings, is less than 1 from its exact share.
- It lists each bin once, in the order in which the bins first get mass, and leaves out only those that round to nothing. Each running total in that order is its exact share, rounded to the nearest whole number and up at a half.

By shape:
- A fraction has the value that it was made from, in lowest terms, and `==` and `<` compare those values exactly.
- The common total is the smallest at which the share and every listing are whole, and scaling to it keeps each listing's exact part of the whole.
- A plan's moves are those that `plan` gives for the share of the scaled histograms, and its distance is their work divided by the common total.
- A bound is never negative, or above the distance.
- A plan or a bound is refused exactly when one of the five faults under [By shape](#by-shape) applies, and names the first. The common total is never too large if the product of the two totals and the share's denominator fits in an Int.
- A search returns what planning every candidate, dropping those beyond the limit, sorting and keeping the count would. It's refused exactly when one of its plans would be, and names the first, with that plan's reason.
- Multiplying all of a histogram's masses by the same positive number never changes a plan, or whether the common total fits.

**Checked on every call.** The solvers aren't proved, but each plan goes through a check before it's returned, and a plan that failed would cause a panic. It's proved that a plan which passes:
- moves exactly the required mass;
- never takes more from a bin than it holds, or brings a bin more than the target has there, and the same for each listing of a repeated bin;
- costs exactly the reported distance;
- is the cheapest there is;
- leaves as much in place as any other cheapest plan, and on a line or a circle as much as any plan at all;
- on a line or a circle, has no place that both sends mass to another place and receives mass from another.

A plan by shape goes through the same check in its common units. It's proved that it then moves exactly the share, and takes from or brings to no bin more than its part of the whole.

The proofs are checked for Int bins with any cost or position function, and those about `plan`, `lower_bound` and `nearest` also for the demo's and the benchmark's bins. Other bins, such as text or floats, run the same code, but the proofs aren't checked for them here.

The proofs cover the calls that return, so they don't rule out a panic or a call that never ends. Arithmetic that isn't proved to fit is checked as it runs, so an overflow would be a panic and not a wrong answer.

**Only tested:**
- The solvers finish and pass that check. Distances are compared with an exhaustive search and with a minimum cost flow, and the mass in place with an exhaustive search and with the histograms' overlap.
- The simplex method is quick on problems of many shapes. The test allows several times as long as they take, and no limit is proved. It has tolerances and reaches, and leaves out the small penalties that are known to be slow.
- A search keeps only a few plans besides its neighbors', whatever the order of the candidates.
- A separate program that uses the examples above, or every plan, bound and search, can be released.
- No arithmetic overflows, even at the largest masses, common totals, positions and custom costs.
- The bounds are tight enough to skip anything. A bound of 0 would meet the proofs.
- Multiplying all of a histogram's masses by the same positive number never changes a search by shape, or which negative cost a refusal by shape names.
- A plan for a million bins on a line, and a search by shape, are as quick as the table says, within a few times.
- A fraction's text and float are right.
- The count of skipped candidates is right.
- Two listings have at most one move between them.
- A ground is never asked about an empty bin.
- Scaling float bins doesn't compile.
