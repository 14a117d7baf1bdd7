# Station equation mapper

This is a Stet library, with a small command, for people who survey roads. It converts between a
road's stations and true distances along it, and lists the stakes that a crew has to set.

Surveyors label the points along a road with **stations**, where `12+50` means 1,250 feet. When a
redesign makes part of the road shorter or longer, they don't renumber all the rest of the plans.
They add an **equation**, such as `20+00=25+00`, which says that the point reached as 20+00 is left as
25+00. A jump forward leaves a **gap** of unused stations, and a jump backward makes an **overlap** of
repeated ones. So a station may name no point, or several. This program refuses such a station and
says why, since a guess could send a crew to the wrong place.

## From a road to its staking list
Run these commands in this folder. They build the program, and describe a road that starts at 10+00,
is 4,000 feet long, and has a gap and then an overlap. The stretches between its equations are the
**regions** R1, R2 and R3. The build also prints a few lines of its own, which aren't shown here.

```console
$ stet build src/stations/main.stet -o tmp/stations
$ stations() { tmp/stations --start 10+00 --length 4000 -e 20+00=25+00 -e 40+00=38+00 "$@"; }
$ stations regions
region  first station  last station  from ft    to ft
R1           10+00.00      20+00.00     0.00  1000.00
R2           25+00.00      40+00.00  1000.00  2500.00
R3           38+00.00      53+00.00  2500.00  4000.00
```

Now name the odd points that need a stake, and ask for a stake every 100 feet across the overlap.
R2 and R3 both have these stations, so each is written with its region.

```console
$ printf '%s\n' '38+25 R3,"Culvert, 24"""' '39+10 R2,PC' '39+10 R2,Inlet' > tmp/points.csv
$ stations stake 100 --from "39+00 R2" --to "39+00 R3" --points tmp/points.csv
station,distance,step,run,equation,name
39+00.00 R2,2400.00,0.00,0.00,,
39+10.00 R2,2410.00,10.00,10.00,,PC; Inlet
40+00.00 R2,2500.00,90.00,100.00,BK,
38+00.00 R3,2500.00,0.00,100.00,AH,
38+25.00 R3,2525.00,25.00,125.00,,"Culvert, 24"""
39+00.00 R3,2600.00,75.00,200.00,,
```

In that list, `distance` is measured from the road's start, `step` from the row before, and `run` from
the first row. The `equation` column has `BK` for an equation's back station, which is the one that's
reached, and `AH` for its ahead station, which carries on. It has `AH BK` for one that's both.

## The command
Every command takes the road as `--start`, `--length` and an `-e` for each equation. Give the
equations in the order that they're met along the road.

### Conversions
`to-station` prints the station at a distance, and `to-distance` prints the distance to a station.
These examples use the road above.

```console
$ stations to-station 1000
25+00.00 R2
$ stations to-distance 12+50
250.00
$ stations to-distance 39+00
stations: 39+00.00 names 2 points, so it needs a region:
  39+00.00 R2 at 2400.00 ft
  39+00.00 R3 at 2600.00 ft
$ stations to-distance 39+00 R3
2600.00
$ stations to-distance 39+00 BK
2400.00
$ stations to-distance 12+50 BK
stations: no equation spans 12+50.00, so it can't be marked BK
$ stations to-distance 22+00
stations: 22+00.00 is in the gap left by equation 20+00.00=25+00.00
```

### A staking list
`stake INTERVAL [--from STATION] [--to STATION] [--points FILE]` prints the stakes of a stretch as
CSV. There's a row for each end, each station that's a multiple of INTERVAL feet, both stations of
each equation, and each named point. The ends default to the road's start and its end. If `--from`
is further along than `--to`, the rows come in reverse, for a crew that's walking back.

Cells are quoted where CSV needs it, and nothing else is done to them. So have a spreadsheet import
the `station` and `name` columns as text, or it may take a negative station, or a name that begins
with `=`, for a formula.

A failure prints no list. It reports a refused end as `--from: ` or `--to: ` and the reason, and each
bad line of FILE as `line N: ` and the reason.

### The points file
FILE is CSV, and has to be UTF-8. It has no heading, and each line holds one point's station and then
its name. The points may come in any order. Each LF, CR LF or lone CR ends a line, even inside
quotes. So a name can't have a line break, and a quote that isn't closed on its own line makes that
line unreadable.

Each station has to convert against the whole road, and those outside the stretch are then left out,
even if that's all of them. But a file with no lines, or only blank ones, is reported alone as having
no points.

### Exit codes
| Code | Meaning |
|-|-|
| 0 | The answer was printed. |
| 1 | A station or a distance was refused, because it doesn't name just one point on the road. |
| 2 | The input is bad in one of the ways below, even if a station was refused as well. |
| 101 | The output couldn't be written, as on a full disk. |

The input is bad if:
- An argument, the points file or one of its lines can't be read, or the file has no points.
- A required argument is missing, or an option other than `-e` is repeated.
- The road can't exist.
- Two equations have the same back and ahead stations, wherever they stand and however they're
  written. The command names the first repeat as given twice, in place of any other fault of the
  road. The library accepts such a road, since one can exist.
- INTERVAL isn't above zero, or the list would be too long.

## Notation
- A **distance** is in feet from the road's start. All numbers are exact to 0.01 ft, and a finer one
  is refused, not rounded.
- A **station** is `12+50` (1,250 feet), `12+50.25` or `-0+50`.
- An **equation** is `BACK=AHEAD`, unless it has marks. Give a road's equations in the order that
  they're met.
- The **regions** between equations are R1, R2 and so on, written as in `12+50 R2` or `12+50R2`.
- The point at an equation has both its back and its ahead station. Either converts to its distance,
  and the distance converts to the ahead one.

### BK and AH
Near an equation, a station may have a **mark** in place of its region, as in `39+00 BK` or
`39+00AH`. An equation **spans** its two stations and all those between them.
- `BK` means the station in the region just behind the equation that spans it.
- `AH` means the station in the region just ahead of that equation.

A marked station is refused if no equation spans it, or if the region on that side doesn't have it.
If several equations span it, it's accepted if it names just one point in this way. If it names more,
it's refused with a list of those points, and needs a region.

A mark is in capitals, and a station has one mark or one region at most. Marks work in
`to-distance`, `--from`, `--to`, `-e`, a points file and the library, but not in `--start`.
Answers and staking lists are always written with regions.

In an equation, one station has `BK` and the other `AH`, in either order, and the marks say which is
which. So `25+00 AH = 20+00 BK` is `20+00=25+00`. A lone mark, the same mark twice or a region is
unreadable. An equation always prints back side first, without marks.

## Limits
- **Stations only count up.** Within a region, they can't fall as the road goes on.
- **Regions are renumbered when an equation is added.** A label that was written before then may be
  refused, or may name another point. So in a points file that you keep, use marks rather than
  regions.
- **An equation that's left out, out of order, or reversed without marks may go unnoticed,** since
  the rest can still make a road. So check what `regions` prints against the plans.
- A staking list has at most 1,000,000 rows.
- If a points file isn't UTF-8, a line that really holds the replacement character U+FFFD is reported
  as not UTF-8 too, along with the lines that have the bad bytes.

## The library
stations.stet has the notation, roads.stet the conversions, and staking.stet the staking list. To use
them in your own project, run `stet add DIR survey/stations` there, where DIR is this folder:

```stet
import survey/stations { Label, Station }
import survey/stations/roads { Equation, Road }

fn main() {
  overlap = Equation { back: Station { feet: 2000 }, ahead: Station { feet: 1800 } }
  road = Road(start: Station { feet: 1000 }, length: 3000, equations: [overlap])

  label = road.to_station(1100)
  Console.print("{label} is at {road.to_distance(label)}")  // 19+00.00 R2 is at 1100.00

  typed = Label.read("19+00") else panic("that's a station")
  _ = road.to_distance(typed) catch :ambiguous(_, candidates) {
    for candidate in candidates { Console.print("Did you mean {candidate.label}?") }
  }
}
```

| Call | Gives | Fails with |
|-|-|-|
| `Road(start, length, equations)` | a road, with its `length` and `regions` | `BadRoad` |
| `road.to_station(distance)` | a `Label`, always with its region | `OffRoad` |
| `road.to_distance(label)` | the distance | `Refusal` |
| `road.candidates(station, mark)` | each point that the station names. The mark is optional | |
| `staking.stake(road, interval, from, to, points)` | a list of `Row`s. The last three arguments are optional | `NoList`, with each `Problem` |
| `Station.read`, `Label.read`, `Equation.read` | the value of a text, or none | |

A `Label` may have a `region`, or a `mark` of `:back` or `:ahead`. A marked one prints as
`39+00.00 BK`. If it names several points, its refusal is `:ambiguous_mark`, and not `:ambiguous`.

A printed `NoList` or `Problem` has `from: `, `to: ` or `point N: ` before the reason for each refused
station. N counts the points from 1, though the `index` in a `Problem` counts from 0.

## What's proved, and what's tested
The compiler has checked what's proved for every input. What's only tested has been tried on examples
and on generated inputs. `stet prove` checks the proofs, and `stet test --scripts` runs the tests.

These rules of the notation are proved for every text and value:
- A written station is worth its hundreds of feet, plus its feet and decimals, so `12+50` is 1,250
  feet. A minus sign covers all of that.
- A station is read exactly when it has that form, with two digits of feet, and is neither finer
  than 0.01 ft nor too large to hold (about 9 × 10¹⁶ ft). Nothing is rounded.
- A label, which is a station with any region or mark, is read just as it's written, or is refused.
- An equation is read exactly when it's two stations with no marks, or one with `BK` and one with
  `AH`. Its back station is the one with `BK`, or else the left one, and the other is its ahead one.
  So a marked equation is the same as that equation written back side first without marks.
- A printed station, label or equation follows those same rules, and reads back as itself.

These rules of the conversions are proved for every input to the library:
- A road is accepted exactly when its length isn't negative, it reaches each equation in turn, and
  its last station isn't too large. Its stations then begin at the start, advance a foot for each
  foot, and jump just as the equations say.
- A station converts exactly when it names one point, in its region or on its marked side if it has
  one, and the answer is that point.
- If it names several, the refusal from `to_distance` lists each of them once, with a region. So
  does its message, and each label there converts to the distance that's beside it.
- If just one equation spans a marked station, it gets the same distance or refusal as with the
  region on that side. A mark only ever chooses among the points that the station names without it.
- An equation's back station with `BK`, or its ahead one with `AH`, converts to that equation's
  point, unless it names several points and is refused for that.
- A distance converts exactly when it's on the road, and gets a station of that point.
- A distance comes back unchanged from its labeled station, even exactly at an equation, and even if
  the label is printed and read again.
- A refusal holds a true reason, with the right details, such as the gap that a station is in, or
  the first equation that a road doesn't reach.
- No call of the library's functions panics.

These rules of the library's staking list are proved for every road and request:
- It begins and ends at the points that were asked for. It has every row that "A staking list" above
  calls for, once and in order, and no other. Walking back reverses that order.
- Each row's station, as printed, converts back to that row's distance.
- Each step is the true length from the row before, and each run from the first row. None is
  negative. The steps add up to the last run, which is the true length between the stretch's ends.
- A row says that it's an equation's back or ahead station exactly when it is. It has just the names
  of its point, in the order that they were given.
- A list is made exactly when the interval is above zero, both ends and every named point convert,
  and it has at most 1,000,000 rows. Otherwise each problem that's given is true, and every named
  point that doesn't convert is among them.

Two things are proved about the command. Its function that makes a road accepts just the roads that
the library does, less those with two equal equations. And it keeps as many line numbers as points
from a file, though that they're the right numbers is only tested.

The proofs take the road as you give it, so they can't tell that it differs from the plans. They
cover no more of the command than that. They rely on the claims of Stet's standard library, which
reads and prints plain numbers of feet.

The following are only tested:
- The wording of every message, apart from the list of candidates that `to_distance` gives.
- That a station prints with two decimals and no extra zeros in front, and a label with a space.
- Which region a candidate gets when its station is the same on both sides of an equation.
- That a refused staking list gives all of its problems, in order, with the candidates for each
  station that names several points.
- That a short stretch of a very long road is quick, and so is refusing a list that's too long.
- The command: its arguments, its table of regions, its exit codes, and that it prints the library's
  answers and reasons unchanged. That includes writing a list as CSV.
- That every command refuses a repeated equation ahead of any other fault of the road, and names the
  first repeat.
- That each line of a points file that isn't blank is read as one point or reported as bad, and that
  a file with no such line is refused.
- That another project can add the library, and use each call in the table above.

The tests compare the library and the command with a model that walks the road and stakes every
station. They have to agree on each answer, and on why a station or a road is refused, except
that the command refuses a repeated equation. The library's staking lists are compared with that
walk too.

A few rules are checked at run time. Your program panics if it builds an invalid `Region`, a region
number below 1, a `Label` with both a region and a mark, or an empty `Name`.

AGENTS.md says where to find the code, the proofs and the tests.
