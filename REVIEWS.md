# Reviews

## 2027-01-07, at c427ebd
I found no wrong answer and no panic. There are two bugs, one of time and one of memory.

### Bug 1: a cost with a tolerance takes up to minutes for a few thousand bins
A move is free if it's within a tolerance, and costs 1 otherwise. That asks how many readings have no close match.

```stet
import earthmover { from_counts, plan }

fn beyond(from: Int, to: Int, tolerance: Int) -> Int {
  if (from - to).abs() <= tolerance { 0 } else { 1 }
}

fn main() {
  ones = List.filled(2000, 1)
  shifted = List.filled(5, 0) + ones
  Console.print("{plan(from_counts(ones), from_counts(shifted), :custom(beyond(_, _, 1))).distance}")
}
```

**Right:** 4, in about a second. README.md gives "1 s, or up to 5 s for smooth curves" for 2,000 bins a side with a custom cost.

**Seen:** 4, after 26 s. These times are from `stet build`.

| Bins a side | Tolerance | Shift | Distance | Time |
|-|-|-|-|-|
| 1,000 | 1 | 5 | 4 | 3 s |
| 2,000 | 1 | 5 | 4 | 26 s |
| 3,000 | 1 | 5 | 4 | 125 s |
| 2,000 | 10 | 100 | 90 | 40 s |
| 2,000 | 1 | 0, so against itself | 0 | 10 s |
| 2,000 | 0, for comparison | 5 | 5 | 0.26 s |

Ramps, combs and noisy masses often take 5 to 30 s too, and some take longer. It was as slow at c595cb1, before plans left mass in place.

### Bug 2: a search for one neighbor can take 8 GB, where planning every candidate takes 16 MB
```stet
query = from_counts(List.filled(100_000, 1))
candidates = List.filled_by(2000, i => Histogram<Int>.of([(i, 50_000), (99_999 - i, 50_000)]))
found = nearest(query, candidates, 1, line())
```

**Right:** candidate 1,999, in about the memory of the input and a few plans. Calling `plan` on each candidate and sorting the distances takes 16 MB and 17 s. README.md warns that candidates with the same mean may not be skipped, but not that they cost memory.

**Seen:** the right neighbor, with a peak of 8.0 GB, after 27 s. The first 200 candidates take 0.8 GB, so it's 4 MB for each candidate of two bins, and a larger collection would run out of memory. It's milder on the benchmark's noisy histograms of 256 bins: the 10 nearest of 200,000 by shape peak at 2.0 GB, against 0.9 GB for planning them all.

### For the owner to decide
- **Should moving nothing, or almost nothing, be quick?** On a line, [1, 2, …, 20,000] to 20,000 ones takes 104 s with `:exactly(0)`, and 108 s with `:exactly(1)`. Both distances are 0. It isn't counted as a bug, since README.md says that a partial match of that size takes minutes, and that limit was settled as built.
- **Should a plan ever cost more so that more stays?** This is the open question in NOTES.md. Every plan that I checked was the cheapest, and left as much in place as any cheapest plan. So with a squared cost, someone who carries out a plan may still handle mass that was already where it's wanted.

### What I tried
- 300,000 random small plans, bounds, searches and scalings, plain and by shape, against a separate model in exact arithmetic. They had every ground and amount, one-way costs, many ties, repeated and empty bins, repeated candidates, limits at a distance, and the largest masses, positions, circles and costs. Distances, mass in place, common totals and neighbors all agreed, and so did which calls were refused.
- About 4,100 timed plans, with 13 shapes of mass and 17 grounds, from 2,000 bins a side to 100,000 against 3. Apart from bug 1, the slowest for 2,000 a side took 5.9 s, and the slowest for 20,000 against 10 took 0.15 s.
- The README's two examples, fractions at the ends of their range, and float bins of NaN, infinity and both zeros.
- Each rule that README.md calls proved, against its claims. None says more than they do. In a scratch copy, `stet prove` no longer passed after each of four slips: a cost's arguments swapped, the wrong negative cost named, the wrong candidate blamed, and the check of what stays left out for longer plans.
