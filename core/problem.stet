// A transport problem, and what it means to solve one. Bins are known here only by their indexes:
// a source is a bin that mass leaves, and a target is one where it arrives.

import ./histogram { Mass }
import ./track { Stop, Track }

pub data IndexMove { from: Size, to: Size, mass: Mass }

// The cost of moving one unit. A table has a row for each source, and a column for each target.
pub type Costs = by_table(List<List<u64>>) | by_track(Track)

pub data Problem { supply: List<Mass>, demand: List<Mass>, required: Int, costs: Costs }
  where required >= 0, has_size(costs, supply.size, demand.size)

fn has_size(costs: Costs, sources: Size, targets: Size) -> Bool {
  match costs {
    :by_table(rows) => rows.size == sources and rows.all(row => row.size == targets)
    :by_track(track) => track.from.size == sources and track.to.size == targets
  }
}

pub fn Problem.moves_everything(self) -> Bool {
  @required == @supply.sum() and @required == @demand.sum()
}

// A track's stops, which the sweep and the checks share so as to sort only once. A table has none.
pub fn Problem.stops(self) -> List<Stop> {
  claim @has_stops(result)

  if @costs is :by_track(track) { track.stops() } else { [] }
}

pub spec fn Problem.has_stops(self, stops: [Stop]) -> Bool {
  if @costs is :by_track(track) { track.has_stops(stops) } else { true }
}

// A source's mass, or the negative of a target's.
pub fn Problem.surplus_at(self, stop: Stop) -> Int {
  if stop.is_source { @supply[stop.bin] } else { -@demand[stop.bin] }
}

pub inline fn Problem.cost(self, from: Size, to: Size) -> u64 {
  require from < @supply.size, to < @demand.size
  claim result == @unit_cost(from, to)

  match @costs {
    :by_table(rows) => rows[from][to]
    :by_track(track) => track.distance(track.from[from], track.to[to])
  }
}

// A unit's *score* is its cost times a weight, plus 1 if it doesn't stay in place. So of two plans
// with the same work, the one that leaves more in place scores less.
pub inline fn score(cost: u64, weight: u32) -> i128 { i128(cost) * weight + min(cost, 1) }

// Returns what the moves cost, or none if they break a rule.
pub fn Problem.checked_work(self, moves: [IndexMove]) -> i128? {
  claim (result is not none) == @allows(moves)
  claim if result is some(work) { work == @work(moves) }

  var taken = List.filled(@supply.size, 0), brought = List.filled(@demand.size, 0)
  var moved = 0, work: i128 = 0
  for at, move in moves {
    invariant every from in 0..taken.size {
      taken[from] == used_at(moves[..at], each => each.from, from)
        and 0 <= taken[from] <= @supply[from]
    }

    invariant every to in 0..brought.size {
      brought[to] == used_at(moves[..at], each => each.to, to) and 0 <= brought[to] <= @demand[to]
    }

    invariant moved == moves[..at].sum(done => done.mass) and 0 <= moved <= @required

    if move.from >= taken.size or move.to >= brought.size { return none }
    if move.mass > @supply[move.from] - taken[move.from] { return none }
    if move.mass > @demand[move.to] - brought[move.to] { return none }
    if move.mass > @required - moved { return none }
    taken[move.from] += move.mass
    brought[move.to] += move.mass
    moved += move.mass
    work += i128(move.mass) * @cost(move.from, move.to)
  }

  if moved == @required { work } else { none }
}

// The moves carry exactly the required mass, and no bin gives or gets more than its own.
pub spec fn Problem.allows(self, moves: [IndexMove]) -> Bool {
  @has_bins_of(moves)
    and moves.sum(move => move.mass) == @required
    and (every from in 0..@supply.size { used_at(moves, each => each.from, from) <= @supply[from] })
    and (every to in 0..@demand.size { used_at(moves, each => each.to, to) <= @demand[to] })
}

pub spec fn Problem.has_bins_of(self, moves: [IndexMove]) -> Bool {
  every move in moves { move.from < @supply.size and move.to < @demand.size }
}

// The moves are in the order of their sources, and those from one source in that of their targets.
pub spec fn is_in_listing_order(moves: [IndexMove]) -> Bool {
  every at, later in moves {
    every earlier in moves[..at] {
      earlier.from < later.from or (earlier.from == later.from and earlier.to <= later.to)
    }
  }
}

// The mass that the moves take from one source, or bring to one target. `bin_of` picks which end.
pub spec fn used_at(moves: [IndexMove], bin_of: fn(IndexMove) -> Int, bin: Int) -> Int {
  moves.sum(move => if bin_of(move) == bin { move.mass } else { 0 })
}

pub spec fn Problem.work(self, moves: [IndexMove]) -> Int {
  moves.sum(move => move.mass * @unit_cost(move.from, move.to))
}

pub spec fn Problem.mass_in_place(self, moves: [IndexMove]) -> Int {
  moves.sum(move => if @unit_cost(move.from, move.to) == 0 { move.mass } else { 0 })
}

pub spec fn Problem.unit_cost(self, from: Int, to: Int) -> Int {
  claim result >= 0

  if not (0 <= from < @supply.size and 0 <= to < @demand.size) { return 0 }
  match @costs {
    :by_table(rows) => rows[from][to]
    :by_track(track) => track.exact_distance(track.from[from], track.to[to])
  }
}
