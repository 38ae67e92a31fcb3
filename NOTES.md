# Notes

## Rules that must always hold
1. A plan moves exactly the required mass.
2. A plan never takes more from a bin than it holds, or brings a bin more than the target has there.
3. A plan's cost equals the reported distance.
4. No other plan is cheaper, whether or not a shortcut found this one.
5. A lower bound is never above the distance.
6. Skipping by bounds never changes which neighbors are returned, or their order.
7. After scaling, each bin's mass, over all of its listings, is less than 1 from its exact share.
8. A scaled histogram has exactly the total that was asked for.
9. Size never matters by shape. Multiplying every mass of a histogram by the same positive whole number, if its total still fits, changes no plan, neighbor or refusal.
10. A plan by shape moves exactly the share, takes from or brings to no bin more than its part of the whole, is the cheapest, and costs exactly its distance.
11. A search by shape returns just what planning every candidate, dropping those beyond the limit, sorting exactly and keeping the count would.
12. On a line or a circle, no place both sends mass to another place and receives mass from another place.
13. A program that adds the package can be released, whichever of its calls it uses.
14. A search's memory doesn't grow by a plan for each candidate that it looks at.
15. No plan gets dearer, or leaves less in place, to save time.

## Other rules
- A histogram's masses can't be negative, and their total has to fit in an Int. If both are wrong, or several masses are, the first negative one is reported.
- A histogram leaves out its empty bins, and a cost or a position is never asked for one.
- A bin that's listed twice holds both masses, and each listing gets its own moves.
- Mass stays in place when its move costs nothing, even between different bins. No cheapest plan leaves more in place than the one that's returned. On a line or a circle, that's all that the two histograms have in common at each place, up to the amount or the share.
- Mass that stays in place is listed as a move too. A move from a bin to itself is charged whatever the ground says, and doesn't count as staying unless that's 0.
- Moves are in the order of their source bins and then their targets, as the histograms list them, and two listings have at most one move between them. If several plans are cheapest and leave as much in place, the same input always gives the same one.
- If a comparison has both a bad amount and a negative cost, its refusal names the amount.
- On a circle, positions that are whole laps apart are the same place.
- In a search, mass moves from the query to the candidate, which matters if the cost isn't symmetric.
- A search fails on the first candidate that can't be compared, even one that would have been skipped, and even if the count is 0.
- A search with no candidates never fails, even with a bad share or an empty query.
- A search for more neighbors than there are candidates returns them all, apart from any beyond its limit.
- A candidate counts as skipped if it was never planned. One whose bound is beyond the limit is skipped, and one that's planned and then found to be beyond it isn't.
- A common total is the smallest positive total at which the share and every listing of both histograms are whole. So splitting a bin into two listings can raise it, and a share of 0 is still refused if it's too large.
- A comparison by shape is refused for the first of these: a share outside 0 to 1, an empty source, an empty target, a common total that doesn't fit in an Int, and a negative cost.
- A scaled histogram lists each bin once, in the order in which the bins first get mass. Each running total in that order is its exact share, rounded to the nearest whole number, and up at a half.
- An empty histogram can only be scaled to a total of 0.
- A negative total for scaling, or a circumference or a denominator below 1, is the caller's mistake, and causes a panic and not a failure.
