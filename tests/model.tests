// The spec's rules, written out as plainly as possible. Nothing here calls the package's code.

import earthmover { Move, Plan }

// A bin and its mass. The ranges are small so that bins repeat, masses are empty and costs tie.
pub type SmallBin = Int where -4 <= it <= 7
pub type SmallMass = Int where 0 <= it <= 3
pub type SmallPiles = List<(SmallBin, SmallMass)> where it.size <= 4

pub fn widened(piles: SmallPiles) -> List<(Int, Int)> {
  piles.map(((bin, mass)) => (Int(bin), Int(mass)))
}

pub fn total(piles: [(Int, Int)]) -> Int { piles.sum(pile => pile.1) }

// Adds whatever mass `piles` lacks to match `other`, at the given bin.
pub fn topped_up(piles: [(Int, Int)], other: [(Int, Int)], bin: Int) -> List<(Int, Int)> {
  piles + [(bin, max(total(other) - total(piles), 0))]
}

// Tries every way to move `required` units, one unit at a time.
pub fn least_work(
  from: [(Int, Int)],
  to: [(Int, Int)],
  required: Int,
  cost: fn(Int, Int) -> Int,
) -> i128 {
  // The least work so far, by the mass that each target has received.
  var best = Map.of_pairs([(List.filled(to.size, 0), i128(0))])
  for (source, mass) in from {
    for _ in 0..mass {
      var next = copy best  // The unit may stay behind.
      for received, work in best {
        for at, (target, room) in to {
          if received[at] == room { continue }
          var more = copy received
          more[at] += 1
          more_work = work + cost(source, target)
          next[more] = min(next.get(more) else more_work, more_work)
        }
      }

      best = next
    }
  }

  works = best.filter_map((received, work) => if received.sum() == required { work } else { none })
  works.min() else panic("there isn't that much mass")
}

// The most that any cheapest plan leaves in place. Here a unit of work outweighs carrying all of
// the mass, so the remainder counts the units that are carried.
pub fn most_in_place(
  from: [(Int, Int)],
  to: [(Int, Int)],
  required: Int,
  cost: fn(Int, Int) -> Int,
) -> i128 {
  weight = required + 1
  least = least_work(from, to, required, (a, b) => if cost(a, b) == 0 {
    0
  } else {
    cost(a, b) * weight + 1
  })

  required - least % weight
}

// The mass that two histograms have in common, place by place.
pub fn overlap(from: [(Int, Int)], to: [(Int, Int)], place_of: fn(Int) -> Int) -> Int {
  sources = from.map(((bin, mass)) => (place_of(bin), mass))
  targets = to.map(((bin, mass)) => (place_of(bin), mass))
  places = Set.of(sources.map(pile => pile.0)).keys()
  places.sum(place => min(mass_at(sources, place), mass_at(targets, place)))
}

pub fn mass_in_place(moves: [Move<Int>]) -> Int {
  moves.filter(move => move.work == 0).sum(move => Int(move.mass))
}

// Whether any place both sends mass to another and receives mass from another.
pub fn has_relay(moves: [Move<Int>], place_of: fn(Int) -> Int) -> Bool {
  carried = moves.filter(move => place_of(move.from) != place_of(move.to))
  carried.any(arrival => carried.any(departure => place_of(arrival.to) == place_of(departure.from)))
}

// Checks that a plan is honest, as rule 1 in NOTES.md puts it. `least_work` finds the cheapest.
pub fn is_honest(
  plan: Plan<Int>,
  from: [(Int, Int)],
  to: [(Int, Int)],
  required: Int,
  cost: fn(Int, Int) -> Int,
) -> Bool {
  taken = plan.moves.map(move => (move.from, Int(move.mass)))
  brought = plan.moves.map(move => (move.to, Int(move.mass)))
  total(taken) == required
    and taken.all(((bin, _)) => mass_at(taken, bin) <= mass_at(from, bin))
    and brought.all(((bin, _)) => mass_at(brought, bin) <= mass_at(to, bin))
    and plan.moves.all(move => move.work == i128(move.mass) * cost(move.from, move.to))
    and plan.distance == plan.moves.sum(move => move.work)
}

fn mass_at(piles: [(Int, Int)], bin: Int) -> Int { total(piles.filter(pile => pile.0 == bin)) }

// Tries each total in turn, until `parts / whole` of it and every listing's part of it are whole.
pub fn common_total(from: [(Int, Int)], to: [(Int, Int)], parts: Int, whole: Int) -> Int {
  var common = 1
  while common * parts % whole != 0
      or not is_whole_at(from, common)
      or not is_whole_at(to, common) {
    common += 1
  }

  common
}

fn is_whole_at(piles: [(Int, Int)], common: Int) -> Bool {
  piles.all(pile => pile.1 * common % total(piles) == 0)
}

pub fn scaled_to(piles: [(Int, Int)], common: Int) -> List<(Int, Int)> {
  piles.map(((bin, mass)) => (bin, Int(i128(mass) * common / total(piles))))
}

// Multiplies every mass by a factor that `choice` picks from all of those that fit.
pub fn enlarged(piles: [(Int, Int)], choice: Int) -> List<(Int, Int)> {
  factor = 1 + choice.floor_mod(Int.max_value() / max(total(piles), 1))
  piles.map(((bin, mass)) => (bin, mass * factor))
}
