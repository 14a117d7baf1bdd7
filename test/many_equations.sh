#!/bin/sh
# Runs the built program, $PROGRAM, on a road with 20,000 equations.
set -eu

. "$(dirname "$0")/helpers.sh"

expect_equal() {
  [ "$1" = "$2" ] || { echo "expected '$2', but got '$1'"; exit 1; }
}

# What one command prints, the other reads: at both ends, and at and around an equation.
for distance in 0.00 999.99 1000.00 1000.01 19999999.99 20000000.00 20001000.00; do
  expect_equal "$(on_many_equations to-distance $(on_many_equations to-station $distance))" $distance
done

# Every region has 5+00, so it names 20,001 points.
code=0
on_many_equations to-distance 5+00 > out 2> err || code=$?
expect_equal $code 1
expect_equal "$(cat out)" ""
expect_equal "$(grep -c '^  5+00.00 R' err)" 20001
expect_equal "$(tail -n 1 err)" "  5+00.00 R20001 at 20000300.00 ft"

# Each is 999.99 ft after the one before it, and no line is missing, repeated or out of order.
seq 20001 | awk '{ printf "  5+00.00 R%d at %.2f ft\n", $1, 500 + ($1 - 1) * 999.99 }' > listed
tail -n +2 err | cmp - listed

# Every equation spans 5+00, so BK rules out only the last region, and AH only the first.
for side in 'BK $d' 'AH 1d'; do
  set -- $side
  code=0
  on_many_equations to-distance 5+00 $1 > out 2> err || code=$?
  expect_equal $code 1
  expect_equal "$(cat out)" ""
  sed $2 listed > marked
  tail -n +2 err | cmp - marked
done

expect_equal "$(on_many_equations regions | grep -c '^R')" 20001

# A repeat is found however far it is from the equation that it repeats.
code=0
on_many_equations -e 10+00=0+00.01 regions > out 2> err || code=$?
expect_equal $code 2
expect_equal "$(cat out)" ""
expect_equal "$(cat err)" "stations: equation 10+00.00=0+00.01 is given twice"
