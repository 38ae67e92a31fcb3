#!/bin/sh
# Checks that a program whose own claims rely on the package's can be released. That proves most of
# the package again, and keeps every core busy for about a minute. Run it from the package's folder.
set -eu

package=$PWD
scratch=$(mktemp -d)
trap 'rm -r "$scratch"' EXIT

cd "$scratch"
stet new app tool empty
cd app
stet add "$package" local/earthmover
cat > src/main.stet <<'END'
import local/earthmover { Histogram, Move, from_counts, line, nearest, nearest_by_shape, plan }

fn best(query: Histogram<Int>, all: [Histogram<Int>]) -> Size {
  claim if succeeds { result < all.size }
  nearest(query, all, 1, line()).neighbors[0].index
}

fn best_shape(query: Histogram<Int>, all: [Histogram<Int>]) -> Size {
  claim if succeeds { result < all.size }
  nearest_by_shape(query, all, 1, line()).neighbors[0].index
}

fn taken(a: Histogram<Int>, b: Histogram<Int>) -> List<Move<Int>> {
  claim if succeeds {
    result.sum(move => if move.from == 0 { move.mass } else { 0 }) <= a.mass_at(0)
  }

  found = plan(a, b, line())
  prove found.taken_from(0) <= a.mass_at(0)
  found.moves
}

fn main() {
  a = from_counts([1, 2])
  Console.print("{best(a, [a])} {best_shape(a, [a])} {taken(a, a).size}")
}
END
stet release
[ "$(out/main)" = "0 0 2" ]
