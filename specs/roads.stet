// The terms that the claims about roads are written in. Some look like copies of the code. They
// have to stay separate from it, or one slip would change both.

part of roads

// How an equation is written

// Whether `text` is one of the ways to write `equation`.
pub spec fn spells_equation(text: [u8], equation: Equation) -> Bool {
  any at in 0..text.size {
    text[at] == '=' and are_sides(text[..at].trim(), text[at + 1..].trim(), equation)
  }
}

// Without marks, the back station is on the left. With them, it's the one that has BK.
pub spec fn are_sides(left: [u8], right: [u8], equation: Equation) -> Bool {
  back = Label { station: equation.back, mark: :back }
  ahead = Label { station: equation.ahead, mark: :ahead }
  spells_station(left, equation.back) and spells_station(right, equation.ahead)
    or spells_label(left, back) and spells_label(right, ahead)
    or spells_label(left, ahead) and spells_label(right, back)
}

// Which roads exist

// The station that the road has just after its first `count` equations.
spec fn station_after(start: Station, equations: [Equation], count: Int) -> Station {
  if 0 < count <= equations.size { equations[count - 1].ahead } else { start }
}

// How far it is to the last of the first `count` equations, in hundredths of a foot.
spec fn units_through(start: Station, equations: [Equation], count: Int) -> Int {
  if not 0 < count <= equations.size { return 0 }
  first = station_after(start, equations, count - 1)
  units_through(start, equations, count - 1)
    + equations[count - 1].back.feet.units
    - first.feet.units
}

// Whether a road of some length reaches each of its first `count` equations in turn.
spec fn are_reached(start: Station, length: Feet, equations: [Equation], count: Int) -> Bool {
  length >= 0 and every passed in 1..=count {
    units_through(start, equations, passed - 1)
      <= units_through(start, equations, passed)
      <= length.units
  }
}

// Whether the road reaches each equation in turn, and ends at a station that fits in Feet.
pub spec fn is_road(start: Station, length: Feet, equations: [Equation]) -> Bool {
  units_left = length.units - units_through(start, equations, equations.size)
  end = station_after(start, equations, equations.size).feet.units + units_left
  are_reached(start, length, equations, equations.size) and end <= Int.max_value()
}

// Whether a reason is true of a start, length and equations. It can only blame the first equation
// that the road doesn't reach.
pub spec fn is_bad_road_reason(
  start: Station,
  length: Feet,
  equations: [Equation],
  reason: BadRoad,
) -> Bool {
  match reason {
    :negative_length => length < 0
    :equation_too_early(equation, region, first) => are_reached(
      start,
      length,
      equations,
      region - 1,
    )
      and equations.get(region - 1) == equation
      and first == station_after(start, equations, region - 1)
      and equation.back.feet < first.feet
    :equation_past_end(equation) => any i in 0..equations.size {
      are_reached(start, length, equations, i)
        and equations[i] == equation
        and units_through(start, equations, i + 1) > length.units
    }
    :last_station_too_large => are_reached(start, length, equations, equations.size)
      and not is_road(start, length, equations)
  }
}

// Whether each region ends at its equation's back station, and the next begins at the ahead one.
pub spec fn are_divided_by(regions: [Region], equations: [Equation]) -> Bool {
  regions.size == equations.size + 1 and every i, equation in equations {
    regions[i].last == equation.back and regions[i + 1].first == equation.ahead
  }
}

// Which points a label names

// Whether `station` is written at `distance` in a region.
pub spec fn Region.has(self, station: Station, distance: Feet) -> Bool {
  @begins_at <= distance <= @ends_at and station.feet - @first.feet == distance - @begins_at
}

// Whether the equation that begins `regions[index]` spans a station.
pub spec fn Road.spans(self, index: Int, station: Station) -> Bool {
  0 < index < @regions.size
    and (@regions[index - 1].last.feet <= station.feet <= @regions[index].first.feet
      or @regions[index].first.feet <= station.feet <= @regions[index - 1].last.feet)
}

// Whether a mark on a station stands for `regions[index]`: the region just behind an equation that
// spans the station, or the one just ahead.
pub spec fn Road.stands_for(self, station: Station, mark: Mark, index: Int) -> Bool {
  match mark {
    :back => @spans(index + 1, station)
    :ahead => @spans(index, station)
  }
}

// Whether a label names the point at `distance`. One with no region may name several.
pub spec fn Road.names(self, label: Label, distance: Feet) -> Bool {
  any i in 0..@regions.size {
    (label.region is none or label.region == i + 1)
      and (if label.mark is some(mark) { @stands_for(label.station, mark, i) } else { true })
      and @regions[i].has(label.station, distance)
  }
}

// What a refusal has to say

// Whether the equation that begins `regions[index]` jumps forward over a station.
pub spec fn Road.skips(self, index: Int, station: Station) -> Bool {
  0 < index < @regions.size
    and @regions[index - 1].last.feet < station.feet < @regions[index].first.feet
}

// Whether a region is the one that's written in a label, or the first that its mark stands for.
pub spec fn Road.is_first_region_of(self, label: Label, number: Int) -> Bool {
  mark = label.mark else return label.region is some(written) and written == number
  @stands_for(label.station, mark, number - 1)
    and every earlier in 0..number - 1 { not @stands_for(label.station, mark, earlier) }
}

// Whether a refusal is true of a label on this road, in each detail that it gives. If several
// reasons are true, it has to be the first gap along the road, or else the start, or else the end.
pub spec fn Road.is_reason(self, label: Label, refusal: Refusal) -> Bool {
  is_in_no_gap = every i in 1..@regions.size { not @skips(i, label.station) }

  match refusal {
    :ambiguous(station, listed) =>
      label == Label { station } and listed.size > 1 and listed == @candidates(station)
    :in_gap(station, equation) => label == Label { station } and any i in 1..@regions.size {
      equation == Equation { back: @regions[i - 1].last, ahead: @regions[i].first }
        and @skips(i, station)
        and every earlier in 1..i { not @skips(earlier, station) }
    }
    :before_start(station, start) => label == Label { station }
      and start == @regions[0].first
      and station.feet < start.feet
      and is_in_no_gap
    :past_end(station, end) => label == Label { station }
      and end == @regions[@regions.size - 1].last
      and station.feet > end.feet
      and station.feet >= @regions[0].first.feet
      and is_in_no_gap
    :outside_region(station, number, region) => label.station == station
      and @is_first_region_of(label, number)
      and @regions.get(number - 1) == region
      and not region.first.feet <= station.feet <= region.last.feet
    :no_such_region(number, last) =>
      label.region == number and last == @regions.size and number > last
    :not_spanned(station, mark) => label == Label { station, mark }
      and every i in 1..@regions.size { not @spans(i, station) }
    :ambiguous_mark(station, mark, listed) =>
      label == Label { station, mark } and listed.size > 1 and listed == @candidates(station, mark)
  }
}

// Whether a message has a heading, then a line for each candidate in order, and nothing else.
pub spec fn lists(message: [u8], label: Label, candidates: [Candidate]) -> Bool {
  lines = message.parts('\n')
  lines.size == candidates.size + 1
    and lines[0] == "{label} names {candidates.size} points, so it needs a region:"
    and every i, candidate in candidates {
      lines[i + 1] == "  {candidate.label} at {candidate.distance} ft"
    }
}
