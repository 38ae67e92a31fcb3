// The search for pivots while they're plentiful.
//
// It goes through the table of all sources and targets, a block at a time. A block is a short
// stretch of one row, and the next is in another row. The moves that save anything are often all in
// a few rows, and a search by whole rows would be slow to get to those.

part of simplex

// A move that isn't in the tree, and the height that it would give its source. Each unit saves as
// much as that's below the source's height now.
type Pivot { to: Size, height: i128 }

type Scan {
  heaviest: Size,         // The column of the target with the most mass.
  turns: List<Size>,      // The row that has each turn of a round.
  favorites: List<Size>,  // For each row, the column that was best on its last turn.
  rng: random.Rng,
}

type ScanEnd = solved | scarce

// Shorter blocks give poorer pivots, and longer ones take more time to find each.
const block_size = 64

// Most problems are solved in this many passes. One that isn't may need hundreds more, so a Chase
// takes over once they make fewer pivots than there are rows.
const passes_before_chase = 10

// Pivots until no move saves anything, or until pivots have become scarce, and says which.
fn scan_for_pivots(padded: Padded, edit tree: Tree) -> ScanEnd {
  var scan = Scan.new(padded), passes = 0
  loop {
    pivots = scan.improve(padded, edit tree)
    if pivots == 0 { return :solved }
    passes += 1
    if passes >= passes_before_chase and pivots < padded.supply.size { return :scarce }
  }
}

// A heavy source needs an edge to many targets, so it gets extra turns in proportion to its mass.
fn Scan.new(padded: Padded) -> Scan {
  Padded { supply, demand, .. } = padded
  total = supply.sum(mass => i128(mass))
  var turns = List<Size>()
  for from, mass in supply {
    turns.grow_by(Size(1 + i128(mass) * supply.size / total), from)
  }

  favorites = List.filled_by(supply.size, from => cheapest_target(padded, from))
  heaviest = demand.find_max_by(mass => mass) else 0  // With no targets, nothing is scanned.

  // The seed is fixed, so that the same problem always gets the same plan.
  Scan { heaviest, turns, favorites, rng: random.new(1) }
}

// The extra target is free for every real source, so it's left out unless there's no other.
fn cheapest_target(padded: Padded, from: Size) -> Size {
  var cheapest: Size = 0, least = u64.max_value()
  for to in 0..padded.real.demand.size {
    cost = padded.cost(from, to)
    if cost < least { (cheapest, least) = (to, cost) }
  }

  cheapest
}

// Goes through the whole table, and makes the best pivot of each block that has one. That takes
// more pivots than finding the best of all would, but far less time. Returns how many it made.
fn Scan.improve(edit self, padded: Padded, edit tree: Tree) -> Int {
  // In any fixed order, pass after pass can make the same few pivots and move almost nothing.
  @rng.shuffle(edit @turns)

  // Each round takes every turn one block further along its row.
  rounds = padded.demand.size.ceil_div(block_size)
  var pivots = 0
  for round in 0..rounds {
    for turn, from in @turns {
      start = (turn + round) % rounds * block_size
      Pivot { to, height } = @best_in_block(padded, tree, from, start)
      @favorites[from] = to
      if height < tree.source_height(from) {
        tree.pivot(from, to, padded.score(from, to))
        pivots += 1
      }
    }
  }

  pivots
}

// Two more columns are tried with each block. The row's favorite came nearest to saving something,
// so it's often the next that does, and the heaviest target needs an edge from many sources. The
// edge to the source's parent is passed over, because it always saves 0 and would stay the
// favorite.
inline fn Scan.best_in_block(self, padded: Padded, tree: Tree, from: Size, start: Size) -> Pivot {
  target_heights = tree.target_heights()
  (favorite, parent) = (@favorites[from], tree.parent_target(from))
  var best = Pivot { to: favorite, height: i128.max_value() }
  for to in [favorite, @heaviest] {
    best.consider(to, target_heights[to] + padded.score(from, to), parent)
  }

  // Most of the time goes here, so a block with no padding in it reads the real costs directly.
  end = min(start + block_size, padded.demand.size)
  if padded.real.costs is :by_table(rows) and rows.get(from) is some(row) and end <= row.size {
    for to in start..end {
      best.consider(to, target_heights[to] + score(row[to], cost_weight), parent)
    }
  } else if padded.real.costs is :by_track(track)
      and track.from.get(from) is some(position)
      and end <= track.to.size {
    for to in start..end {
      cost = track.distance(position, track.to[to])
      best.consider(to, target_heights[to] + score(cost, cost_weight), parent)
    }
  } else {
    for to in start..end {
      best.consider(to, target_heights[to] + padded.score(from, to), parent)
    }
  }

  best
}

inline fn Pivot.consider(edit self, to: Size, height: i128, parent: Size?) {
  if height < @height and to != parent { (@to, @height) = (to, height) }
}
