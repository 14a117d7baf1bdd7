#!/bin/sh
# Runs the built program, $PROGRAM, on the longest staking lists and the longest roads.
set -eu

. "$(dirname "$0")/helpers.sh"

heading=station,distance,step,run,equation,name

# The longest list has a million rows.
"$PROGRAM" --start 0+00 --length 9999.99 stake 0.01 > out
seq 0 999999 | awk -v heading=$heading '
  NR == 1 { print heading }
  { feet = sprintf("%d.%02d", $1 / 100, $1 % 100)
    printf "%d+%02d.%02d R1,%s,0.0%d,%s,,\n", $1 / 10000, $1 / 100 % 100, $1 % 100, feet, ($1 > 0), feet }
' | cmp - out

# A longer one is refused. Walking all of the longest road would take years, so each run that's on
# it has a time limit.
for length in 10000 90000000000000; do
  code=0
  timeout 10 "$PROGRAM" --start 0+00 --length $length stake 0.01 > out 2> err || code=$?
  [ $code = 2 ]
  [ ! -s out ]
  echo "stations: the list would have over 1,000,000 rows" | diff - err
done

# A short stretch is quick, at either end of that road.
stake() { timeout 10 "$PROGRAM" --start 0+00 --length 90000000000000 stake "$@"; }
stake 50 --from 5+00 --to 6+00 > out
diff - out <<END
$heading
5+00.00 R1,500.00,0.00,0.00,,
5+50.00 R1,550.00,50.00,50.00,,
6+00.00 R1,600.00,50.00,100.00,,
END

stake 50 --from 899999999999+60 > out
diff - out <<END
$heading
899999999999+60.00 R1,89999999999960.00,0.00,0.00,,
900000000000+00.00 R1,90000000000000.00,40.00,40.00,,
END

# 100,000 points come in reverse order, on a road with 20,000 equations. Each region has five of
# them, and all but the first have 10+00 between their ends.
seq 100000 -1 1 | awk '{ printf "5+%d0 R%d,P%d\n", ($1 - 1) % 5 + 1, ($1 + 4) / 5, $1 }' > points.csv
on_many_equations stake 1000 --points points.csv > out
[ "$(wc -l < out)" = $((1 + 2 * 20001 + 20000 + 100000)) ]
[ "$(tail -n 1 out)" = "12+00.00 R20001,20001000.00,200.00,20001000.00,," ]
seq 100000 | sed 's/^/P/' > names
grep -o 'P.*' out | cmp - names

# A list that's too long exits with 2, even beside a refused station.
echo "-1+00,Sign" > points.csv
code=0
"$PROGRAM" --start 0+00 --length 10000 stake 0.01 --points points.csv > out 2> err || code=$?
[ $code = 2 ]
[ ! -s out ]
diff - err <<END
stations: the list would have over 1,000,000 rows
line 1: -1+00.00 is before the road's start at 0+00.00
END

# A line may be any length.
name=$(head -c 2000000 /dev/zero | tr '\0' x)
echo "0+00,\"$name\"" > points.csv
"$PROGRAM" --start 0+00 --length 0 stake 100 --points points.csv > out
printf '%s\n' $heading "0+00.00 R1,0.00,0.00,0.00,,$name" | cmp - out

# A list that can't be written exits with 101. Here the output is open only for reading.
code=0
"$PROGRAM" --start 0+00 --length 100 stake 100 1< /dev/null 2> err || code=$?
[ $code = 101 ]
[ -s err ]
