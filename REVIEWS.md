# Reviews

## 2027-01-06, at 3c9ea0d
**No bug was found.** Road A below is `--start 10+00 --length 4000 -e 20+00=25+00 -e 40+00=38+00`.

### What was tried
- The built command against a separate model, on 8,000 random roads with negative stations, stacked
  overlaps and regions of no length. Each had three conversions and a staking list, with marks,
  regions and a points file of awkward names, quoting and line ends. Every distance, candidate's
  distance, row, exit code and `line N` agreed.
- Odd arguments: misspelled stations and marks, repeated options, and the ends of the 64-bit range.
- Odd points files: empty, cut off inside a quote, UTF-16, joined together, with mixed line ends,
  through a link, a slow pipe or a FIFO, and the command's own list piped back in. Output that can't
  be written gives a message and exits with 101.
- A million rows with a million good, bad, ambiguous or coinciding points. None took over 4 s.
- The library from another project: the README's example, marks, and 100,000 equations at one point.

### For the owner to decide
Each of these does what README.md or NOTES.md says, but could hurt a user. The first three give no
warning.
1. **An overlap equation that's given twice is taken as two.** On `--start 0+00 --length 3000
   -e 10+00=8+00`, `to-distance 15+00` prints `1700.00`. With that `-e` pasted twice, it prints
   `1900.00`. Such a road can exist, but it's more likely a slip. A repeated gap equation, `--start`
   or `--length` is refused. Should this be?
2. **Ditto marks in a hand-typed points file lose a stake.** On road A, take `stake 100 --points`
   with the three lines `12+50,Culvert`, `12+60,"` and `12+70,"`. The two quotes make one name with
   a line break, so 12+60 is named `12+70,` and 12+70 has no row. It exits with 0. That's valid CSV,
   and a spreadsheet would have escaped the quotes. Should a name be refused if one of its later
   lines begins with a station and a comma?
3. **An old points file can move its stakes after a redesign.** On the road in 1, `9+00 R2` is at
   `1100.00`. Put `-e 5+00=5+10` first, and it's at `890.00`, on the other side of the overlap. The
   point that was meant is now at `1090.00`, which `9+00 AH` still finds. Renumbering is settled,
   but README.md could advise marks for files that are kept.
4. **A station copied from the plans can still need a region.** On `--start 10+00 --length 4000
   -e 20+00=25+00 -e 30+00=18+00`, `25+00 AH` is the first equation's own station, but is refused as
   naming two points. And `20+00 AH`, a slip for `20+00 BK` that road A refuses, prints `1700.00`,
   which is 700 ft past that equation. Both belong to the open question in NOTES.md.

Also tried, and already settled by the owner: on the road in 4, `22+00` converts although the first
equation skips it, and a name such as `=1+1` goes into the list unchanged.
