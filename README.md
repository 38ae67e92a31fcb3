# earthmover
This Stet package tells you which of your samples are most like a given one, and how they differ. A sample is a histogram, which has a whole-number **mass** in each of its **bins**, such as the number of visits in each hour.

Comparing two histograms bin by bin treats a small shift as a complete change. The earth mover's **distance** doesn't, because it's the least work that reshapes one into the other, where a move's work is its mass times the cost of moving one unit. Each distance comes with a **plan**, which lists the moves.

## Find the nearest samples
Make a program with `stet new app tool empty`. In its folder, add this package with `stet add PATH/TO/THIS/FOLDER local/earthmover`, put the following in src/main.stet, and run it with `stet run`.

```stet
import local/earthmover { Fraction, from_counts, line, nearest_by_shape }

fn main() {
  // Each sample counts the parcels that were 0, 1 and 2 days late.
  ours = from_counts([3000, 1000])
  depots = [from_counts([0, 0, 5]), from_counts([150, 150]), from_counts([3, 1])]

  // Find up to 10 depots that are no further than 1/2 from ours.
  for neighbor in nearest_by_shape(ours, depots, 10, line(), limit: Fraction(1, 2)).neighbors {
    plan = neighbor.plan
    Console.print("depot {neighbor.index} is at {plan.distance}")
    for move in plan.moves {
      Console.print("  {move.mass} in {plan.common_total} from bin {move.from} to bin {move.to}")
    }
  }
}
```
```text
depot 2 is at 0
  3 in 4 from bin 0 to bin 0
  1 in 4 from bin 1 to bin 1
depot 1 is at 1/4
  2 in 4 from bin 0 to bin 0
  1 in 4 from bin 0 to bin 1
  1 in 4 from bin 1 to bin 1
```

The samples have different sizes, so they're compared **by shape**, which treats each as weighing exactly 1 and rounds nothing. Depot 2 has the same shape as ours. Ours would match depot 1 if a quarter of our parcels were a day later, so that distance is 1/4. Depot 0 is beyond the limit.

Neighbors come nearest first, and ties go to the earlier candidate. If there are fewer than you asked for, you get them all. A search saves time by **skipping** the candidates that a quick lower bound rules out, and its `skipped` says how many those were.

A plan by shape counts its moves in parts of a `common_total`, which is the smallest total at which all of the masses and the share (see below) are whole numbers. Each candidate has its own. Mass **stays in place** when its move costs nothing, even between different bins, and it's still listed as a move, with a `work` of 0.

## Use your own bins and costs
The calls without `_by_shape` move the masses as they are. Either kind takes bins of any type, and costs of your own.

```stet
import local/earthmover { Histogram, from_counts, line, nearest, plan }

fn travel_cost(from: Text, to: Text) -> Int { if from == to { 0 } else { 7 } }

fn main() {
  // These all have a total of 6.
  query = from_counts([4, 2, 0, 0])
  candidates = [from_counts([0, 0, 0, 6]), from_counts([0, 4, 2, 0]), from_counts([3, 3, 0, 0])]
  for neighbor in nearest(query, candidates, 2, line()).neighbors {
    Console.print("candidate {neighbor.index} is at {neighbor.plan.distance}")
  }

  // There's more stock than was ordered, so only the lighter side moves in full.
  stock = Histogram<Text>.of([("Oslo", 5), ("Rome", 9)])
  orders = Histogram<Text>.of([("Oslo", 8)])
  for move in plan(stock, orders, :custom(travel_cost), :lighter).moves {
    Console.print("{move.mass} from {move.from} to {move.to} costs {move.work}")
  }
}
```
```text
candidate 2 is at 1
candidate 1 is at 6
5 from Oslo to Oslo costs 0
3 from Rome to Oslo costs 21
```
There's a longer example in demo/main.stet.

## The calls
| Call | What it gives |
|-|-|
| `from_counts(counts)` | A histogram of the bins 0, 1, 2 and so on |
| `Histogram.of(pairs)` | A histogram from **listings** of a bin and its mass. A bin that's listed twice holds both masses |
| `histogram.scaled_and_rounded(total)` | Nearly the same shape with another total |
| `plan(from, to, ground, amount)` | The `distance`, as an `i128`, and the `moves` |
| `lower_bound(from, to, ground, amount)` | A quick lower bound on that distance |
| `nearest(query, candidates, count, ground, amount)` | The `neighbors`, each with its `index` and `plan` |
| `plan_by_shape`, `lower_bound_by_shape`, `nearest_by_shape` | The same three with a `share` in place of the amount, and fractions for distances. The search also takes an optional `limit` |
| `Fraction(numerator, denominator)` | A fraction of an `i128` over an Int. It has those two fields, prints as `7/4` or `5`, and has an approximate `to_float()` |

The **ground** says what it costs to move one unit. It takes a named function and not a closure, so to pass it more, write `:custom(fare(_, _, prices))`.
- `:line(position)` costs the gap between the bins' positions. For Int bins, write `line()`.
- `:circle(position, circumference)` goes the shorter way around, as for hours or hues, and positions that are whole laps apart are the same place. For Int bins, write `circle(circumference)`.
- `:custom(cost)` costs `cost(from, to)`, which needn't be symmetric or obey the triangle inequality.

The **amount** says how much mass moves. It's `:all` by default, or `:lighter` for all of the smaller total, which favors light candidates in a search, or `:exactly(mass)`. By shape, the **share** is the fraction of the whole that moves, and is 1 by default. The cheapest part moves, so a share of `Fraction(95, 100)` ignores outliers. A distance is never divided by the amount or the share.

## Limits
- A histogram is refused if a mass is negative, naming the first, or else if its total doesn't fit in an Int.
- A comparison is refused if `:all` is given unequal totals, if an exact amount is negative or more than either side has, or if a move between two bins that hold mass has a negative cost.
- A comparison by shape is refused for the first of these that applies: `:share_out_of_range` for a share outside 0 to 1, `:empty_source`, `:empty_target`, `:common_total_too_large` for one that doesn't fit in an Int, and `:negative_cost`.
- The common total always fits if the product of the two totals and the share's denominator does. That covers totals up to 3,037,000,499 with a share of 1, and up to 303,700,049 with a whole percentage. Larger totals work if they have enough factors in common.
- A search is refused if any of its comparisons would be. It gives the first such candidate's `index` and `reason`.
- Scaling needs bins that can be a Map's keys, so it doesn't compile for floats or records that hold one. Use whole numbers for those, such as thousandths, and convert them in your ground.

## Time and memory
Moving everything on a line or a circle takes about as long as sorting the bins. Anything else uses the network simplex method, whose time depends on the cost, and grows faster than the number of pairs of bins. These rough times are on one core, and come from bench/main.stet or from problems like those in test/speed.stet.

| Job | Time |
|-|-|
| A plan for 1,000,000 bins a side, on a line or a circle | 1 s |
| A plan for 2,000 bins a side, with a custom cost or a partial match | 1 s, or up to 5 s for smooth curves |
| The same, where a move is free within a tolerance, or pays a large penalty beyond a reach | Under 1 s, or up to 3 s |
| A plan for 20,000 bins against 10, with a custom cost | 0.1 s |
| The 10 nearest of 10,000 histograms of 256 bins, on a line | 70 ms, with 97% skipped |
| The same by shape, for noisy histograms | 0.3 s, with 54% skipped, or 0.5 s if none are |
| The 10 nearest of 2,000 pictures of 8 by 8 | 50 ms by city-block cost, or 280 ms by squared distance |
| Scaling 1,000,000 listings | Well under 1 s |

Watch out for these:
- **A large partial match is slow.** On a line, it takes about 10 s for 5,000 bins a side, and minutes for 20,000.
- **A custom cost keeps 8 to 16 bytes for each pair of bins.** Empty bins cost nothing, but each listing of a repeated bin counts as a bin, so 15,000 raw observations a side take 20 s and 1.7 GB. Tally them first, as `histogram.scaled_and_rounded(histogram.total)` does.
- **Some costs are slower than the table says.** One is a reach whose penalty is no more than twice the longest allowed move. With a narrow peak that's shifted by just the reach, it takes about 10 s for 2,000 bins a side.
- **A search may skip nothing.** On a line, the bounds do little more than compare the means, and with a squared cost they can be 0 for histograms that share their bins. With a custom cost or a partial match, a bound still looks at every pair of bins.
- **Your program's first release waits for some of the package's proofs.** That takes about 15 s on four cores, or about 45 s if your own claims rely on a search's.

## How far you can trust it
### Proved
- Skipping never changes a search. It returns the neighbors, the order and the plans that you'd get by planning every candidate, dropping those beyond any limit, sorting and keeping the count.
- A lower bound is never negative, or above the distance.
- New histograms, plans, bounds and searches are refused just when [Limits](#limits) says, for a fault that's really there, and a bound or a search gives the same reason as the plan. The product given there is always safe.
- A histogram gives each bin the mass that was listed for it, and keeps the order of the listings. A plan's moves follow that order, by source and then by target.
- `line()` and `circle(circumference)` cost what's described above.
- A plan by shape has the moves that `plan` gives once both histograms are scaled exactly to the common total, which is the smallest that works. Multiplying all of a histogram's masses by the same positive number never changes that plan, or whether the common total fits.
- A fraction keeps its value, in lowest terms, and `==` and `<` compare fractions exactly.
- A scaled histogram has exactly the total that was asked for, and each bin, over all of its listings, is less than 1 from its exact part of that. It lists each bin once, in the order in which they first get mass, and leaves out only those that round to nothing. Each running total in that order is rounded to the nearest whole number, and up at a half.

The proofs are checked for Int bins with any cost or position function. Those about `plan`, `lower_bound` and `nearest` are also checked for the benchmark's pairs of Ints, and those about `plan` for the demo's records. Other bins run the same code, but the proofs aren't checked for them here. A proof covers the calls that return, so it doesn't rule out a panic or a call that never ends.

### Checked on every call
The solvers aren't proved. Instead, each plan is checked before it's returned, and one that failed would cause a panic. It's proved that a plan which passes has these properties:
- It moves exactly the amount or the share.
- It never takes more from a bin or a listing than it holds, or brings one more than the target has there. By shape, each holds its part of the whole.
- It costs exactly the reported distance, and no plan is cheaper.
- It leaves as much in place as any other cheapest plan. So on a line, [5, 5, 5, 0] becomes [0, 5, 5, 5] by carrying 5 from bin 0 to bin 3, while the other 10 stay.
- On a line or a circle, not even a dearer plan leaves more in place, and no place both sends mass to another place and receives mass from another.

Arithmetic that isn't proved to fit is also checked as it runs, so an overflow would be a panic and not a wrong answer.

### Only tested
- The solvers finish and pass their check. Their distances are compared with an exhaustive search and a minimum cost flow, and the mass in place with an exhaustive search and the histograms' overlap.
- Nothing overflows, even at the largest masses, common totals, positions and costs.
- Plans of many shapes, and a search by shape, take no more than several times as long as the table says. That leaves out the small penalties that are known to be slow.
- Besides its input and its neighbors, a search only keeps a few plans and a small fixed amount for each candidate, whatever their order.
- The bounds are tight enough to skip candidates, and the count of skipped candidates is right. A bound of 0 would meet the proofs.
- Multiplying a histogram's masses never changes a search by shape, or which negative cost a refusal by shape names.
- Two listings have at most one move between them, and a ground is never asked about an empty bin.
- A fraction's text and float are right, and scaling float bins doesn't compile.
- The examples above print what's shown, and they and a program that uses every plan, bound and search can be released.

NOTES.md has the finer rules, and AGENTS.md says where the code and the tests are.
