#!/bin/sh
# Runs the built program, $PROGRAM, on a road with 20,000 equations.
set -eu

scratch=$(mktemp -d)
trap 'rm -rf "$scratch"' EXIT
cd "$scratch"

expect_equal() {
  [ "$1" = "$2" ] || { echo "expected '$2', but got '$1'"; exit 1; }
}

# Every region runs from 0+00 to 1+00, so each station names 20,001 points.
equations=$(yes -- -e1+00=0+00 | head -n 20000)
stations() { "$PROGRAM" --start 0+00 --length 2000100 $equations "$@"; }

# What one command prints, the other reads: at both ends, and at and around an equation.
for distance in 0.00 99.99 100.00 100.01 1999999.99 2000000.00 2000100.00; do
  expect_equal "$(stations to-distance $(stations to-station $distance))" $distance
done

code=0
stations to-distance 0+50 > out 2> err || code=$?
expect_equal $code 1
expect_equal "$(cat out)" ""
expect_equal "$(grep -c '^  0+50.00 R' err)" 20001
expect_equal "$(tail -n 1 err)" "  0+50.00 R20001 at 2000050.00 ft"

# Region Rn begins 100 ft after the one before it, and no line is missing, repeated or out of order.
seq 20001 | awk '{ printf "  0+50.00 R%d at %d.00 ft\n", $1, $1 * 100 - 50 }' > listed
tail -n +2 err | cmp - listed

# Every equation spans 0+50, so BK rules out only the last region, and AH only the first.
for side in 'BK $d' 'AH 1d'; do
  set -- $side
  code=0
  stations to-distance 0+50 $1 > out 2> err || code=$?
  expect_equal $code 1
  expect_equal "$(cat out)" ""
  sed $2 listed > marked
  tail -n +2 err | cmp - marked
done

expect_equal "$(stations regions | grep -c '^R')" 20001
