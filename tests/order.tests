import earthmover { Amount, Ground, Histogram, Move, circle, line, plan }
import ./helpers { grounds }
import ./model { SmallBin, SmallPiles, topped_up, widened }

test "moves follow the listings, and not the bins' own order" {
  (from, to) = (Histogram<Int>.of([(9, 2), (1, 2)]), Histogram<Int>.of([(8, 1), (2, 1), (5, 2)]))
  found = plan(from, to, each(line(), circle(100)))
  expect found.moves.map(move => (move.from, move.to)) == [(9, 8), (9, 5), (1, 2), (1, 5)]
}

test "each listing of a repeated bin gets its own moves" {
  (from, to) = (Histogram<Int>.of([(4, 1), (0, 5), (4, 2)]), Histogram<Int>.of([(3, 8)]))
  expect plan(from, to, line()).moves == [
    Move { from: 4, to: 3, mass: 1, work: 1 },
    Move { from: 0, to: 3, mass: 5, work: 15 },
    Move { from: 4, to: 3, mass: 2, work: 2 },
  ]
}

// A bin that also says where it was listed, so that a move shows which listings it joins.
data Listing { at: Int, bin: Int }

fn numbered(piles: [(Int, Int)]) -> Histogram<Listing> {
  Histogram.of(List.filled_by(piles.size, at => (Listing { at, bin: piles[at].0 }, piles[at].1)))
}

// The same ground, for bins that are numbered.
fn on_listings(ground: Ground<Int>) -> Ground<Listing> {
  match ground {
    :line(position) => :line(listed_position(_, position))
    :circle(position, lap) => :circle(listed_position(_, position), lap)
    :custom(cost) => :custom(listed_cost(_, _, cost))
  }
}

fn listed_position(listing: Listing, position: fn(Int) -> Int) -> Int { position(listing.bin) }

fn listed_cost(from: Listing, to: Listing, cost: fn(Int, Int) -> Int) -> Int {
  cost(from.bin, to.bin)
}

test "whichever solver finds them, moves are in the order of their listings" (
  a: SmallPiles,
  b: SmallPiles,
  spare: SmallBin,
  salt: u8,
) {
  from = topped_up(widened(a), widened(b), spare)
  to = topped_up(widened(b), widened(a), spare)
  (sources, targets) = (numbered(from), numbered(to))
  for ground in grounds(salt) {
    for required in 0..=sources.total {
      amount: Amount = :exactly(required)
      moves = plan(sources, targets, on_listings(ground), amount).moves
      pairs = moves.map(move => (move.from.at, move.to.at))
      expect every at in 1..pairs.size { pairs[at - 1] < pairs[at] }

      // Without the numbers some bins repeat, and the moves are still the same.
      expect plan(Histogram.of(from), Histogram.of(to), ground, amount).moves
        == moves.map(move => Move {
          from: move.from.bin,
          to: move.to.bin,
          mass: move.mass,
          work: move.work,
        })
    }
  }
}
