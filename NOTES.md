# Notes

## Open questions
- **Should a station need its region if it's in a gap, but another region uses it?** Here it doesn't,
  since it names just one point. With `20+00=25+00` and then `30+00=5+00`, a bare `21+00` goes to R3,
  and so does `6+00` on a road that starts at `10+00`. The spec rejects stations "inside a gap or
  beyond the road's ends", and a crew that meant R1 would get no warning.
- **Is a negative station's sign on the whole number?** Here it is, so `-1+50` is -150 feet. An office
  that reads it as -100 + 50 would be 100 feet off.
- **Do regions need names of the surveyor's own?** Here they're R1, R2 and so on from the start of
  the road. So adding an equation renames the regions after it, and a label that was written down
  earlier has to be read against the equations that it was written for.
- **Can stations count down along a road?** The spec doesn't mention it, so here they always count
  up within a region.

## Rules that must always hold
1. **A crew is never sent to a guess.** A station that names more than one point is refused unless
   it has a region, and the refusal lists every one of those points.
2. **A station that isn't on the road is refused,** whether it's in a gap, beyond an end, or outside
   the region that's written with it. So is a distance beyond an end.
3. **A station that names just one point is accepted,** and gives that point.
4. **A distance comes back unchanged** from its labeled station, even exactly at an equation.
5. **The stations are the ones on the plans.** They begin at the starting station, advance a foot
   for each foot of road, and jump only at the equations.
6. **What's written is what's read.** A printed station reads back as itself, and nothing is rounded.

## Other rules
- A station has exactly two digits of feet after its `+`. `12+5`, `1+250` and a bare `1250` are
  refused, since each could be read in more than one way.
- An equation that the road never reaches is refused. One may be at either end of the road, or at
  the same point as another, which makes a region of no length.
- A station's points are counted over the whole road. So a station that one equation skips is
  accepted if another region uses it, and the station of `20+00=20+00` needs no region. A list of
  candidates gives that point once, with the region behind it.
- A wrong region is refused, even if the station alone would name just one point.
- After a jump backward, a refused station may be in several gaps, or beyond an end as well. The
  refusal names the first such gap along the road, or else the start, or else the end.
- The command refuses a second `--start` or `--length`, even one with the same value.
