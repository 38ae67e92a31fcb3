# Notes

## Rules that must always hold
1. A plan is honest and the cheapest, whichever solver found it. It moves exactly the required mass, never takes more from a bin than it holds or brings a bin more than the target has there, and costs exactly its reported distance. No other plan is cheaper, and none that's as cheap leaves more in place. By shape, the required mass is the share, and a bin holds its part of the whole.
2. On a line or a circle, no place both sends mass to another place and receives mass from another place.
3. A lower bound is never above the distance.
4. Skipping by bounds never changes the neighbors or their order. A search returns just what planning every candidate, dropping those beyond any limit, sorting exactly and keeping the count would.
5. A scaled histogram has exactly the total that was asked for, and each bin's mass, over all of its listings, is less than 1 from its exact share.
6. Size never matters by shape. Multiplying every mass of a histogram by the same positive whole number, if its total still fits, changes no plan, neighbor or refusal.
7. A search's memory doesn't grow by a plan for each candidate that it looks at.
8. A program that adds the package can be released, whichever of its calls it uses.

## Other rules
- A histogram leaves out its empty bins.
- Each listing of a repeated bin gets its own moves.
- A move from a bin to itself is charged whatever the ground says, and doesn't count as staying in place unless that's 0.
- On a line or a circle, all that the two histograms have in common at each place stays. In a partial match, that counts toward the amount or the share, and if it's more than was asked for, nothing is carried.
- If several plans are cheapest and leave as much in place, the same input always gives the same one.
- If a comparison has both a bad amount and a negative cost, its refusal names the amount.
- In a search, mass moves from the query to the candidate, which matters if the cost isn't symmetric.
- A candidate that can't be compared makes a search fail even if it would have been skipped, and even if the count is 0. A search with no candidates never fails, even with a bad share or an empty query.
- A candidate counts as skipped if it was never planned. One whose bound is beyond the limit is skipped, and one that's planned and then found to be beyond it isn't.
- A common total makes each listing whole, so splitting a bin into two listings can raise it. A share of 0 is still refused if that total is too large.
- Scaling adds up a bin's listings before it rounds, so it gives the same answer as for their tally.
- An empty histogram can only be scaled to a total of 0.
- A negative total for scaling, or a circumference or a denominator below 1, is the caller's mistake, and causes a panic and not a failure.
