#!/bin/sh
# Checks that new, separate programs which add the package can be released. The package's own gate
# can't show that, since a caller's release does its own proving, with only the code that it uses.
set -eu

package=$PWD
scratch=$(mktemp -d)
trap 'rm -r "$scratch"' EXIT

fail() {
  echo "$name: $1"
  cat "$scratch/report.txt"
  exit 1
}

# Releases the program on standard input, given a name for it and what it should print.
release() {
  name=$1
  cd "$scratch"
  stet new "$name" tool empty > report.txt 2>&1 || fail "it should be created"
  cd "$name"
  cat > src/main.stet
  stet add "$package" local/earthmover > ../report.txt 2>&1 || fail "it should add the package"
  stet release > ../report.txt 2>&1 || fail "it should be released"
  stet prove --thorough > ../report.txt 2>&1 || fail "it should pass its thorough proof"
  out/main > ../report.txt 2>&1 || fail "it should run"
  [ "$(cat ../report.txt)" = "$2" ] || fail "it should print $2"
}

release search 1 <<'END'
import local/earthmover { from_counts, line, nearest }

fn main() {
  found = nearest(from_counts([1, 0]), [from_counts([0, 1])], 1, line())
  for neighbor in found.neighbors { Console.print("{neighbor.plan.distance}") }
}
END

# Prints one of README.md's blocks, given its language and its number among those.
block() {
  awk -v fence="\`\`\`$1" -v n="$2" '/^```$/ { on = 0 } on; $0 == fence { on = ++seen == n }' \
    "$package/README.md"
}

# Each example has to print the text that's shown below it.
block stet 1 | release first "$(block text 1)"
block stet 2 | release second "$(block text 2)"
[ -z "$(block stet 3)" ] || fail "README.md has another example, which should be released here too"

# What a release has to prove depends on the calls that it reaches, and on its types of bin.
release everything '3 3 3 3 3 3
1 1 1 1 1 1
2 2 2 2 2 2
5 5 5 5 5 5
4 0.5' <<'END'
import local/earthmover {
  Fraction, Ground, Histogram, circle, from_counts, line, lower_bound, lower_bound_by_shape,
  nearest, nearest_by_shape, plan, plan_by_shape,
}

data Place { name: Text, miles: F64 }

fn miles(place: Place) -> Int { place.miles.to_int() else panic("a distance is finite") }
fn extra_letters(from: Text, to: Text) -> Int { to.size - from.size }

// Every call gives the cost of moving one unit from the first bin to the second.
fn show<Bin: Owned + Copy>(first: Bin, second: Bin, ground: Ground<Bin>) {
  (from, to) = (Histogram<Bin>.of([(first, 1)]), Histogram<Bin>.of([(second, 1)]))
  ranking = nearest(from, [to], 1, ground)
  shape_ranking = nearest_by_shape(from, [to], 1, ground, limit: Fraction(9, 1))
  answers: List<Text> = [
    "{plan(from, to, ground).distance}",
    "{lower_bound(from, to, ground)}",
    "{ranking.neighbors[0].plan.distance}",
    "{plan_by_shape(from, to, ground).distance}",
    "{lower_bound_by_shape(from, to, ground)}",
    "{shape_ranking.neighbors[0].plan.distance}",
  ]

  Console.print(answers.join(" "))
}

fn main() {
  show(0, 3, line())
  show(23, 0, circle(24))
  show<Text>("Oslo", "Bergen", :custom(extra_letters))
  show(Place { name: "dock", miles: 1.0 }, Place { name: "mill", miles: 6.0 }, :line(miles))
  Console.print("{from_counts([1, 1]).scaled_and_rounded(4).total} {Fraction(1, 2).to_float()}")
}
END
