#!/bin/sh
# Splits a very deep nest in a built program, which has less stack than a test or `stet run` has.
set -eu

mkdir -p tmp
scratch=$(mktemp -d tmp/deep.XXXXXX)
trap 'rm -rf "$scratch"' EXIT

cat > "$scratch/main.stet" <<'END'
import symmetry { ring, row }

fn main() {
  maybe = row(1).plus(row(0))
  var deep = maybe
  for _ in 0..60_000 { deep = deep.of(maybe) }

  Console.print("{ring(3).of(deep).count_families_using_all([2])}")
  Console.print("{ring(3).of(deep).big_count_families_using_all([3])}")
}
END

stet build "$scratch/main.stet" -o "$scratch/deep"
"$scratch/deep" > "$scratch/printed"
printf '60002\n1\n' | diff - "$scratch/printed"
