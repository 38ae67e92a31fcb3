// Costs and positions that several tests use. This isn't a .tests file, because the scripts in
// test/ import it too. Nothing here calls the package's code, so the model can judge by these.

pub fn gap(from: Int, to: Int) -> Int { (from - to).abs() }
pub fn squared_gap(from: Int, to: Int) -> Int { (from - to) * (from - to) }

// A move down has a negative cost, which the package refuses.
pub fn signed_gap(from: Int, to: Int) -> Int { to - from }

pub fn gap_around(from: Int, to: Int, lap: Int) -> Int {
  min((from - to).floor_mod(lap), (to - from).floor_mod(lap))
}

pub fn uphill_cost(from: Int, to: Int) -> Int {
  if to > from { 10 * (to - from) } else { from - to }
}

// A move is free if its bins are close enough, and otherwise costs 1.
pub fn tolerance_cost(from: Int, to: Int, tolerance: Int) -> Int {
  if gap(from, to) <= tolerance { 0 } else { 1 }
}

// A move costs its length, or a penalty if that's beyond the reach.
pub fn reach_cost(from: Int, to: Int, reach: Int, penalty: Int) -> Int {
  if gap(from, to) <= reach { gap(from, to) } else { penalty }
}

// A cost with no pattern. It isn't symmetric, and staying put needn't be free.
pub fn erratic_cost(from: Int, to: Int, salt: u8) -> Int {
  (from * from * 7 + from * to * (Int(salt) + 3) + to * 13 + salt).floor_mod(11)
}

// Positions for bins that aren't whole numbers.
pub fn length(word: Text) -> Int { word.size }
pub fn tenths(value: F64) -> Int { (value * 10.0).to_int() else panic("a bin is finite") }
