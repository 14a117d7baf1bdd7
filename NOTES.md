# Notes

## Open questions
None.

## Rules that must always hold
1. **A crew is never sent to a guess.** A station that names more than one point is refused unless
   it has a region, or a mark that leaves just one. The refusal lists every point that's left.
2. **A station that isn't on the road is refused,** whether it's in a gap, beyond an end, or outside
   the region that's written with it. So is a marked station that names no point, and a distance
   beyond an end.
3. **A station that names just one point is accepted,** and gives that point.
4. **A distance comes back unchanged** from its labeled station, even exactly at an equation.
5. **The stations are the ones on the plans.** They begin at the starting station, advance a foot
   for each foot of road, and jump only at the equations.
6. **What's written is what's read.** A printed station reads back as itself, and nothing is rounded.
7. **A staking list has every row that's due, once and in order, and no other.** A row is one
   station in one region. Within the stretch, one is due at each end, at each station that's a
   multiple of the interval, at both stations of each equation, and at each named point.
8. **Each row's station, as printed, converts back to that row's distance.**
9. **The steps add up to the last run,** which is the true length between the stretch's ends.
10. **A marked station gives the same answer as that station with the region that its mark stands
    for.** That's the region just behind (`BK`) or just ahead of (`AH`) the equation that spans it.
    An equation spans its two stations and all those between them.
11. **Each line of a points file that isn't blank is read as one point, or reported as bad.**
12. **A marked equation gives the same road as that equation written back side first without marks.**

## Other rules
- A station has exactly two digits of feet after its `+`. `12+5`, `1+250` and a bare `1250` are
  refused, since each could be read in more than one way.
- An equation that the road never reaches is refused. One may be at either end of the road, or at
  the same point as another, which makes a region of no length.
- A station's points are counted over the whole road. So a station that one equation skips
  needs no region if just one other region uses it, and nor does the station of `20+00=20+00`. A
  list of candidates gives that point once, with the region behind it. A staking list has both rows.
- A wrong region or mark is refused, even if the station alone would name just one point. If
  equations span a marked station but it names no point, it's refused just as it would be with the
  region on the marked side of the first of them along the road.
- After a jump backward, a refused station may be in several gaps, or beyond an end as well. The
  refusal names the first such gap along the road, or else the start, or else the end.
- The repeated equation that the command names is the first that matches an earlier one. So of four
  equations A, B, B and A, it names B.
- `stake` reports all that it can in one run: the interval, `--from`, `--to`, a list that's too long
  even without its refused points, and then the bad lines of the points file. An argument, a file or
  a road that can't be read is reported alone. The road comes first, so its fault hides an empty file.
- A line of a points file may be padded. Spaces and tabs are dropped from the ends of a cell and from
  around its quotes, though a no-break space isn't. Empty cells after the name are ignored, and a row
  of empty cells is a blank line. A third cell with text, a quote inside a cell that isn't quoted, or
  bytes that aren't UTF-8 make their own line unreadable. `line N` counts blank lines too, so CR CR LF
  ends two lines.
- A name that's given twice for one point is listed twice.
