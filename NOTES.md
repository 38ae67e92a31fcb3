# Notes

## Open questions
- **Should a partial match on a line or a circle have a shortcut too?** It uses the general solver. Two noisy histograms of 5,000 bins take about 10 s with `:lighter`, and 20,000 bins take minutes, where `:all` takes milliseconds. A shortcut would be a new solver. Scaling to equal totals is quick, but answers another question.
- **Should a comparison add up a repeated bin first?** Each listing is treated as a bin, and gets its own moves. With a custom cost, 15,000 observations a side of 24 hours take 20 s and 1.7 GB, and their tallies take 1 ms. Adding them up would change the moves, and would need bins that can be a Map's keys.
- **Should the bounds see more than a shift?** On a line they only compare the means, so a search of 20,000 histograms with the same mean skips none. With a squared cost, the bound for two bell curves that share their bins can be 0, even if their peaks are far apart. The neighbors are still right. Tighter bounds would take longer for every candidate.

## Rules that must always hold
1. A plan moves exactly the required mass.
2. A plan never takes more from a bin than it holds, or brings a bin more than the target has there.
3. A plan's cost equals the reported distance.
4. No other plan is cheaper, whether or not a shortcut found this one.
5. A lower bound is never above the distance.
6. Skipping by bounds never changes which neighbors are returned, or their order.
7. After scaling, each bin's mass, over all of its listings, is less than 1 from its exact share.
8. A scaled histogram has exactly the total that was asked for.

## Other rules
- A histogram's masses can't be negative, and their total has to fit in an Int. If both are wrong, or several masses are, the first negative one is reported.
- A histogram leaves out its empty bins, and a cost or a position is never asked for one.
- A bin that's listed twice holds both masses, and each listing gets its own moves.
- Mass that stays in its bin is listed as a move too, and is charged whatever the ground says.
- Moves are in the order of their source bins and then their targets, as the histograms list them, and two listings have at most one move between them. If several plans are cheapest, the same input always gives the same one.
- If a comparison has both a bad amount and a negative cost, its refusal names the amount.
- On a circle, positions that are whole laps apart are the same place.
- In a search, mass moves from the query to the candidate, which matters if the cost isn't symmetric.
- A search fails on the first candidate that can't be compared, even one that would have been skipped, and even if the count is 0.
- A search for more neighbors than there are candidates returns them all.
- A scaled histogram lists each bin once, in the order in which the bins first get mass. Each running total in that order is its exact share, rounded to the nearest whole number, and up at a half.
- An empty histogram can only be scaled to a total of 0.
- A negative total for scaling, or a circumference below 1, is the caller's mistake, and causes a panic and not a failure.
