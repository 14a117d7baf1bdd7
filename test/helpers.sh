# Shared by the scripts that run the built program, $PROGRAM. It moves them to an empty folder.

scratch=$(mktemp -d)
trap 'rm -rf "$scratch"' EXIT
cd "$scratch"

# Runs a command on a road with 20,000 equations. Every region is 1,000 ft long, and its stations are
# 0.01 ft above those of the one before, so no equation is repeated.
on_many_equations() { "$PROGRAM" --start 0+00 --length 20001000 $equations "$@"; }
equations=$(seq 20000 | awk '
  function station(n) { return sprintf("%d+%02d.%02d", n / 10000, n / 100 % 100, n % 100) }
  { print "-e" station(100000 + $1 - 1) "=" station($1) }
')
