# Notes

## Open questions
- **Should a distance be divided by the mass that moved?** The spec says that a plan's cost equals the distance, so it isn't. When only the lighter histogram's mass has to move, a light candidate therefore tends to rank ahead of a heavy one, and an empty one is at distance 0.
- **Which mass is "required" in a partial match?** The caller chooses: all of the lighter histogram, or an exact amount. By default everything moves, and unequal totals are refused.
- **May a cost be fractional or negative?** Costs are whole numbers from 0 up, so that distances and ties are exact.

## Rules that must always hold
1. A plan moves exactly the required mass.
2. A plan never takes more from a bin than it holds, or brings a bin more than the target has there.
3. A plan's cost equals the reported distance.
4. No other plan is cheaper, whether or not a shortcut found this one.
5. A lower bound is never above the distance.
6. Skipping by bounds never changes which neighbors are returned, or their order.
