# Reviews

## 2027-01-06, at 3c9ea0d
**No bug was found.** Road A below is `--start 10+00 --length 4000 -e 20+00=25+00 -e 40+00=38+00`.

### What was tried
- The built command against a separate model, on 8,000 random roads with negative stations, stacked
  overlaps and regions of no length. Each had three conversions and a staking list, with marks,
  regions and a points file of awkward names, quoting and line ends. Every distance, candidate's
  distance, row, exit code and `line N` agreed.
- Odd arguments: misspelled stations and marks, repeated options, and the ends of the 64-bit range.
- Odd points files: empty, cut off inside a quote, UTF-16, joined together, with mixed line ends,
  through a link, a slow pipe or a FIFO, and the command's own list piped back in. Output that can't
  be written gives a message and exits with 101.
- A million rows with a million good, bad, ambiguous or coinciding points. None took over 4 s.
- The library from another project: the README's example, marks, and 100,000 equations at one point.

### For the owner to decide
Each of these does what README.md or NOTES.md says, but could hurt a user. The first three give no
warning.
1. **An overlap equation that's given twice is taken as two.** On `--start 0+00 --length 3000
   -e 10+00=8+00`, `to-distance 15+00` prints `1700.00`. With that `-e` pasted twice, it prints
   `1900.00`. Such a road can exist, but it's more likely a slip. A repeated gap equation, `--start`
   or `--length` is refused. Should this be?
2. **Ditto marks in a hand-typed points file lose a stake.** On road A, take `stake 100 --points`
   with the three lines `12+50,Culvert`, `12+60,"` and `12+70,"`. The two quotes make one name with
   a line break, so 12+60 is named `12+70,` and 12+70 has no row. It exits with 0. That's valid CSV,
   and a spreadsheet would have escaped the quotes. Should a name be refused if one of its later
   lines begins with a station and a comma?
3. **An old points file can move its stakes after a redesign.** On the road in 1, `9+00 R2` is at
   `1100.00`. Put `-e 5+00=5+10` first, and it's at `890.00`, on the other side of the overlap. The
   point that was meant is now at `1090.00`, which `9+00 AH` still finds. Renumbering is settled,
   but README.md could advise marks for files that are kept.
4. **A station copied from the plans can still need a region.** On `--start 10+00 --length 4000
   -e 20+00=25+00 -e 30+00=18+00`, `25+00 AH` is the first equation's own station, but is refused as
   naming two points. And `20+00 AH`, a slip for `20+00 BK` that road A refuses, prints `1700.00`,
   which is 700 ft past that equation. Both belong to the open question in NOTES.md.

Also tried, and already settled by the owner: on the road in 4, `22+00` converts although the first
equation skips it, and a name such as `=1+1` goes into the list unchanged.

## 2027-01-06, at 09d43f8
**No bug was found.** This review looked where the one above didn't. Road A is the same.

### What was tried
- 80,000 points files, most with a stray or missing character or cut short, against a separate reader
  written from NOTES.md. About 3,000 were skipped because the damage made another valid station. For
  the rest, every name, exit code and `line N` agreed. A quarter ran on the release build.
- 5,000 roads with values as large as 2³¹, 2⁵³ and 2⁶³ hundredths, each built from known answers.
  Staking in both directions, the table of regions and both conversions were exact.
- Ways to write feet (`1,000`, `1e3`, `.5`, `-0`), negative stations where an option could be, and
  options on either side of the command. Each was read as meant, or refused.
- Odd file names, a pipe that stalls for 100 s, and a reader of the output or errors that stalls for
  40 s. A points file that was replaced during 1,200 runs never gave a mix of two versions.
- Many equations and many points together. 20,000 equations with 100,000 points took 2 to 5 s. A
  50 MB name, and ten million commas, spaces or blank lines, took about a second at most.
- The library from another project, at every hundredth of a foot of road A. A conversion's time grows
  with the equations: 100,000 round trips took 0.04 s with 1,000 of them, and 5.5 s with 100,000.

### For the owner to decide
Each of these follows README.md, but could hurt a user. The first three give no warning.
1. **An equation that's copied ahead side first turns a gap into an overlap.** If the plans say
   `25+00 AH = 20+00 BK`, `-e` refuses that, since it takes no marks. With the marks deleted, it's
   accepted. On road A with `-e 25+00=20+00` for its first equation, `to-distance 30+00` prints
   `2500.00`, and not `1500.00`. Should `-e` take marks after all, or its refusal say which is first?
2. **Equations that are out of order, or left out, can still make a road.** On `--start 10+00
   --length 4000 -e 30+00=18+00 -e 20+00=25+00`, `to-distance 19+00 AH` prints `2100.00`. With the
   two sorted by station, it prints `1600.00`. On road A without its first equation, `30+00` gives
   `2000.00`, and `22+00` is accepted. An optional end station to check against would catch a missing,
   reversed or doubled equation, though not a wrong order.
3. **An empty points file gives a list with no named points, and exits with 0.** A run sees one if
   another program is just saving the file: 75 of 400 did, while it was saved over and over.
   `--points p.csv > p.csv` does too, since the shell empties it first. Should it be reported?
4. **A refusal doesn't always say what it's about.** On road A, `stake 100 --from 39+00R9 --to 40+00R9`
   prints `there's no R9: the road ends in R3` twice, naming neither the option nor the station. A
   printed `NoList` does the same for a named point, though its `Problem` holds the index.

Noticed, and harmless: a no-break space isn't dropped from a cell's ends. So a name of just that is
accepted, and a station that ends in one is refused with a message in which it looks right.
