#!/bin/sh
# Checks that new, separate programs which add the package can be released. The package's own gate
# can't show that, since a caller's release does its own proving, with only the code that it uses.
set -eu

package=$PWD
scratch=$(mktemp -d)
trap 'rm -r "$scratch"' EXIT

fail() {
  echo "$name: $1"
  cat "$scratch/report.txt"
  exit 1
}

# Releases the program on standard input, given a name for it and what it should print.
release() {
  name=$1
  cd "$scratch"
  stet new "$name" tool empty > report.txt 2>&1 || fail "it should be created"
  cd "$name"
  cat > src/main.stet
  stet add "$package" local/earthmover > ../report.txt 2>&1 || fail "it should add the package"
  stet release > ../report.txt 2>&1 || fail "it should be released"
  stet prove --thorough > ../report.txt 2>&1 || fail "it should pass its thorough proof"
  "out/$name" > ../report.txt 2>&1 || fail "it should run"
  [ "$(cat ../report.txt)" = "$2" ] || fail "it should print $2"
}

release search 1 <<'END'
import local/earthmover { from_counts, line, nearest }

fn main() {
  found = nearest(from_counts([1, 0]), [from_counts([0, 1])], 1, line())
  for neighbor in found.neighbors { Console.print("{neighbor.plan.distance}") }
}
END
