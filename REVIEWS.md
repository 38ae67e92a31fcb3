# Reviews

## 2027-01-07, a second look, at 5c80846
I found two more bugs, and no wrong answer or panic. The code hasn't changed since the review below, so its two bugs are still open, and these are numbered after them. Bug 3 is the worst of the four.

### Bug 3: a program that calls `nearest` can't be released
Make a program with `stet new app tool`, add the package by `stet add` as README.md says, and empty src/ and test/. Put this in src/main.stet, and run `stet check --fix`, `stet accept` and `stet release`.

```stet
import local/earthmover { from_counts, line, nearest }

fn main() {
  found = nearest(from_counts([1, 0]), [from_counts([0, 1])], 1, line())
  for neighbor in found.neighbors { Console.print("{neighbor.plan.distance}") }
}
```

**Right:** a release that prints 1. SPEC.md asks for a package that other programs import, and this one makes no claim of its own.

**Seen:** `stet run` prints 1 and `stet build` passes, but `stet release` builds nothing. After 30 to 60 s it says:

```
deps/local.earthmover/core/ranking.stet:66: not proved: it needs a `proved require` to give an answer here, and that leads to `Neighbor.candidate`, which is ordinary code that may panic or never return
```

README.md's first example and demo/main.stet are refused in the same way when they're the caller, and the example fails `stet prove --thorough` too. Running `stet prove deps` first doesn't help. Programs that use only the other calls, `nearest_by_shape` included, are released.

It's new with the last ticket: this program is released with the package at c595cb1, and refused at 6cf5ab4. The package's own `stet release` passes, so it takes a separate program to see it.

### Bug 4: a cost with a longest allowed move takes over a minute for 3,000 bins
A move costs its length, and a large penalty if it's too long, which is the only way that a caller has to forbid one. It's like bug 1, but README.md doesn't warn of it, and it's slow even when no move is free.

```stet
import earthmover { from_counts, plan }

fn within(from: Int, to: Int, reach: Int) -> Int {
  gap = (from - to).abs()
  if gap <= reach { gap } else { 1_000_000 }
}

fn main() {
  ones = List.filled(2000, 1)
  shifted = List.filled(100, 0) + ones
  Console.print("{plan(from_counts(ones), from_counts(shifted), :custom(within(_, _, 2))).distance}")
}
```

**Right:** 98,003,804, as 1,902 units go 2 each and 98 pay the penalty. README.md gives 1 s, or up to 5 s, for 2,000 bins a side.

**Seen:** the right distance, after 20 s. These times are from `stet build`, with one unit in each bin.

| Bins a side | The bins | Reach | Time |
|-|-|-|-|
| 1,000 | shifted by 100 | 2 | 1.5 s |
| 2,000 | shifted by 100 | 2 | 20 s |
| 3,000 | shifted by 100 | 2 | 79 s |
| 2,000 | 0, 2, 4, … to 1, 3, 5, …, so none stays or pays the penalty | 2 | 14 s |
| 3,000 | the same | 2 | 44 s |
| 2,000 | shifted by 100 | 10,000, for comparison | 0.35 s |

A cost with no step in it can be slow too. Moving `:exactly(1000)` between those 2,000 even and odd bins takes 16 s by the relative gap, `1_000_000 * (from - to).abs() / (from + to + 1)`.

### For the owner to decide
- **Should a caller have to wait for the package's proofs?** README.md's example of `nearest_by_shape` takes 35 s to release in a new program, where one that only plans takes 1 s. With both searches on 16 types of bin, `stet prove` hadn't finished when I stopped it at 200 s. README.md doesn't mention this.

### What I tried
- Adding the package to new programs, and running, proving and releasing them.
- Every plan, bound and search on 16 types of bin, among them optionals, arrays, recursive variants, empty records, records that hold a Map or a function, fractions, and histograms whose cost calls `plan` itself. All gave the right answers.
- 20,000 random plans of up to 200 bins a side, many at 62 to 65 and 127 to 129, with repeated bins and the largest totals, positions and circles. With convex costs, distances agreed with matching in sorted order. On lines and circles, whole or partial, the mass in place was the overlap up to the amount, and swapping, mirroring and shuffling the two sides never changed the distance.
- About 2,500 timed plans of 2,000 bins a side, with 12 kinds of histogram and 27 grounds, such as concave, one-way and random costs, and a fixed charge for each move. Of those, 28 took over 5 s, and 20 of the 28 had a longest allowed move.
- Lopsided plans. The slowest took 9 s for 100,000 bins against 256, and 17 s for a million against 24.
- A million bins with strided positions, one far outlier, or all on a circle of 24, and scaling a million strided, tuple or text bins. Each took under a second. Searches of a million tied candidates took 1 to 3 s.

## 2027-01-07, at c427ebd
I found no wrong answer and no panic. There are two bugs, one of time and one of memory.

### Bug 1: a cost with a tolerance takes up to minutes for a few thousand bins
A move is free if it's within a tolerance, and costs 1 otherwise. That asks how many readings have no close match.

```stet
import earthmover { from_counts, plan }

fn beyond(from: Int, to: Int, tolerance: Int) -> Int {
  if (from - to).abs() <= tolerance { 0 } else { 1 }
}

fn main() {
  ones = List.filled(2000, 1)
  shifted = List.filled(5, 0) + ones
  Console.print("{plan(from_counts(ones), from_counts(shifted), :custom(beyond(_, _, 1))).distance}")
}
```

**Right:** 4, in about a second. README.md gives "1 s, or up to 5 s for smooth curves" for 2,000 bins a side with a custom cost.

**Seen:** 4, after 26 s. These times are from `stet build`.

| Bins a side | Tolerance | Shift | Distance | Time |
|-|-|-|-|-|
| 1,000 | 1 | 5 | 4 | 3 s |
| 2,000 | 1 | 5 | 4 | 26 s |
| 3,000 | 1 | 5 | 4 | 125 s |
| 2,000 | 10 | 100 | 90 | 40 s |
| 2,000 | 1 | 0, so against itself | 0 | 10 s |
| 2,000 | 0, for comparison | 5 | 5 | 0.26 s |

Ramps, combs and noisy masses often take 5 to 30 s too, and some take longer. It was as slow at c595cb1, before plans left mass in place.

### Bug 2: a search for one neighbor can take 8 GB, where planning every candidate takes 16 MB
```stet
query = from_counts(List.filled(100_000, 1))
candidates = List.filled_by(2000, i => Histogram<Int>.of([(i, 50_000), (99_999 - i, 50_000)]))
found = nearest(query, candidates, 1, line())
```

**Right:** candidate 1,999, in about the memory of the input and a few plans. Calling `plan` on each candidate and sorting the distances takes 16 MB and 17 s. README.md warns that candidates with the same mean may not be skipped, but not that they cost memory.

**Seen:** the right neighbor, with a peak of 8.0 GB, after 27 s. The first 200 candidates take 0.8 GB, so it's 4 MB for each candidate of two bins, and a larger collection would run out of memory. It's milder on the benchmark's noisy histograms of 256 bins: the 10 nearest of 200,000 by shape peak at 2.0 GB, against 0.9 GB for planning them all.

### For the owner to decide
- **Should moving nothing, or almost nothing, be quick?** On a line, [1, 2, …, 20,000] to 20,000 ones takes 104 s with `:exactly(0)`, and 108 s with `:exactly(1)`. Both distances are 0. It isn't counted as a bug, since README.md says that a partial match of that size takes minutes, and that limit was settled as built.
- **Should a plan ever cost more so that more stays?** This is the open question in NOTES.md. Every plan that I checked was the cheapest, and left as much in place as any cheapest plan. So with a squared cost, someone who carries out a plan may still handle mass that was already where it's wanted.

### What I tried
- 300,000 random small plans, bounds, searches and scalings, plain and by shape, against a separate model in exact arithmetic. They had every ground and amount, one-way costs, many ties, repeated and empty bins, repeated candidates, limits at a distance, and the largest masses, positions, circles and costs. Distances, mass in place, common totals and neighbors all agreed, and so did which calls were refused.
- About 4,100 timed plans, with 13 shapes of mass and 17 grounds, from 2,000 bins a side to 100,000 against 3. Apart from bug 1, the slowest for 2,000 a side took 5.9 s, and the slowest for 20,000 against 10 took 0.15 s.
- The README's two examples, fractions at the ends of their range, and float bins of NaN, infinity and both zeros.
- Each rule that README.md calls proved, against its claims. None says more than they do. In a scratch copy, `stet prove` no longer passed after each of four slips: a cost's arguments swapped, the wrong negative cost named, the wrong candidate blamed, and the check of what stays left out for longer plans.
