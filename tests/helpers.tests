// Inputs that several of the tests in this folder use.

import earthmover { Ground, circle, line }
import ./costs { erratic_cost, gap, gap_around, signed_gap }
import ./model { SmallPiles }

pub const most = Int.max_value()

// The product of two totals this large doesn't fit in an Int.
pub const large = 4_294_967_296

// The candidates of a search.
pub type Collection = List<SmallPiles> where it.size <= 8

// One ground of each kind, with its cost for the model. The salt picks the circle and the cost.
pub fn grounds_with_costs(salt: u8) -> List<(Ground<Int>, fn(Int, Int) -> Int)> {
  lap = 1 + Int(salt) % 12
  [
    (line(), gap),
    (circle(lap), gap_around(_, _, lap)),
    (:custom(erratic_cost(_, _, salt)), erratic_cost(_, _, salt)),
  ]
}

pub fn grounds(salt: u8) -> List<Ground<Int>> { grounds_with_costs(salt).map(pair => pair.0) }

// The same, and one that's often refused for a negative cost.
pub fn good_and_bad_grounds(salt: u8) -> List<Ground<Int>> { grounds(salt) + [:custom(signed_gap)] }
