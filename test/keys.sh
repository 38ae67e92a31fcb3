#!/bin/sh
# Checks that scaling compiles for bins that are Keys, and is refused for floats and records that
# hold one.
set -eu

mkdir -p tmp/keys
trap 'rm -r tmp/keys' EXIT

# Checks a program that scales a histogram with one bin, given that bin's type and value.
check() {
  cat > tmp/keys/main.stet <<END
import earthmover { Histogram }

data Reading { value: $1 }

fn main() {
  _ = Histogram<$1>.of([($2, 1)]).scaled_and_rounded(2)
  _ = Histogram<Reading>.of([(Reading { value: $2 }, 1)]).scaled_and_rounded(2)
}
END
  stet check tmp/keys/main.stet > tmp/keys/report.txt 2>&1
}

fail() {
  echo "$1"
  cat tmp/keys/report.txt
  exit 1
}

check Int 5 || fail "scaling Int bins should compile"
check F64 0.5 && fail "scaling float bins shouldn't compile"
[ "$(grep -c 'error: unmet-trait' tmp/keys/report.txt)" = 2 ] || fail "both calls should need a Key"
