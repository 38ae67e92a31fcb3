// This file is only here for its proofs, and users can't import it.
//
// A generic function is proved for the types and stored functions that the package gives it. So
// this gives it grounds that look their answers up in tables, which can hold anything.

import ./earthmover { Amount, Circumference, Ground, Histogram, Ranking, nearest }

pub fn any_cost(rows: List<List<Int>>) -> Ground<Int> { :custom(cost_in(_, _, rows)) }
pub fn any_line(positions: List<Int>) -> Ground<Int> { :line(position_in(_, positions)) }

pub fn any_circle(positions: List<Int>, lap: Circumference) -> Ground<Int> {
  :circle(position_in(_, positions), lap)
}

// A search also calls `plan` and `lower_bound`.
pub fn any_search(
  query: Histogram<Int>,
  candidates: [Histogram<Int>],
  count: Size,
  ground: Ground<Int>,
  amount: Amount,
) -> Ranking<Int> {
  nearest(query, candidates, count, ground, amount)
}

fn cost_in(from: Int, to: Int, rows: [List<Int>]) -> Int { rows[from][to] }
fn position_in(bin: Int, positions: [Int]) -> Int { positions[bin] }
