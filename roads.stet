// A road's stationing, and the conversions between its stations and true distances.

pub module

must not panic

part specs/roads, laws/roads, lemmas/roads

import ./stations { Feet, Label, Mark, RegionNumber, Station, spells_label, spells_station }

// One point, which is reached as station `back` and is left as station `ahead`.
pub data Equation { back: Station, ahead: Station }

pub Equation is Shown {
  fn text(self) -> Text { "{@back}={@ahead}" }
}

pub Equation is FromText {
  misfit = "must be two stations, BACK=AHEAD, such as 20+00=25+00"

  fn read(text: Str) -> Equation? {
    (before, after) = text.cut('=')
    left = try Label.read(before.trim())
    right = try Label.read((try after).trim())
    if left.region is not none or right.region is not none { return none }

    match (left.mark, right.mark) {
      (none, none) | (some(:back), some(:ahead)) => Equation {
        back: left.station,
        ahead: right.station,
      }
      (some(:ahead), some(:back)) => Equation { back: right.station, ahead: left.station }
      else => none
    }
  }
}

// A stretch of road with no equation inside it. It includes both of its ends, so the point at an
// equation is in the region behind it and in the one ahead.
pub data Region { begins_at: Feet, ends_at: Feet, first: Station, last: Station }
  where 0 <= begins_at <= ends_at and last.feet - first.feet == ends_at - begins_at

// Region Rn is `regions[n - 1]`.
pub type Road { pub readonly length: Feet, pub readonly regions: List<Region> }
  // The regions cover the whole road, end to end.
  claim @regions.size > 0
  claim @regions[0].begins_at == 0 and @regions[@regions.size - 1].ends_at == @length
  claim every i in 1..@regions.size { @regions[i].begins_at == @regions[i - 1].ends_at }

// Why there's no road with some start, length and equations.
pub type BadRoad =
  | negative_length
  | equation_too_early(equation: Equation, region: RegionNumber, first: Station)
  | equation_past_end(equation: Equation)
  | last_station_too_large

pub BadRoad is Shown {
  fn text(self) -> Text {
    match self {
      :negative_length => "a road's length can't be negative"
      :equation_too_early(equation, region, first) =>
        "equation {equation} is never reached: it has to end R{region}, which begins at {first}"
      :equation_past_end(equation) => "equation {equation} is never reached: the road ends first"
      :last_station_too_large => "the station at the road's end is too large to hold"
    }
  }
}

// Takes the equations in the order that they're met along the road. They can't be sorted here,
// because after an overlap a later equation may have a lower station.
pub fn Road.new(start: Station, length: Feet, equations: [Equation]) -> Road fails BadRoad {
  claim succeeds == is_road(start, length, equations)
  claim if succeeds { result.length == length and result.regions[0].first == start }
  claim if succeeds { are_divided_by(result.regions, equations) }
  claim if fails BadRoad(reason) { is_bad_road_reason(start, length, equations, reason) }

  if length < 0 { fail BadRoad.negative_length }

  var regions = List<Region>(), begins_at = Feet(0), first = start
  for index, equation in equations {
    // The region that's being built begins just after the equations that have been passed.
    invariant first == station_after(start, equations, index)
    invariant begins_at.units == units_through(start, equations, index)

    if equation.back.feet < first.feet {
      fail BadRoad.equation_too_early(equation, index + 1, first)
    }

    // A region that's too long for Feet is longer than any road.
    region_length =
      equation.back.feet.checked_sub(first.feet) else fail BadRoad.equation_past_end(equation)
    if region_length > length - begins_at { fail BadRoad.equation_past_end(equation) }

    ends_at = begins_at + region_length
    regions.push(Region { begins_at, ends_at, first, last: equation.back })
    begins_at = ends_at
    first = equation.ahead
  }

  last_feet = first.feet.checked_add(length - begins_at) else fail BadRoad.last_station_too_large
  regions.push(Region { begins_at, ends_at: length, first, last: Station { feet: last_feet } })
  Road { length, regions }
}

// A distance that's negative, or more than the road's length.
pub data OffRoad { distance: Feet, length: Feet }

pub OffRoad is Shown {
  fn text(self) -> Text {
    "{@distance} ft is off the road, which runs from 0.00 to {@length} ft"
  }
}

// Returns the station at a true distance from the road's start, always with its region. Exactly at
// an equation, that's the ahead station.
pub fn Road.to_station(self, distance: Feet) -> Label fails OffRoad {
  claim fails == not 0 <= distance <= @length
  claim if fails OffRoad(off_road) { off_road == OffRoad { distance, length: @length } }
  claim if succeeds { result.region is not none and @names(result, distance) }

  // It never gives the back station of an equation.
  claim if succeeds and result.region is some(number) and number < @regions.size {
    distance < @regions[number - 1].ends_at
  }

  if not 0 <= distance <= @length { fail OffRoad { distance, length: @length } }

  index = @regions.find_last_where(region => region.begins_at <= distance)
    else panic("the first region begins at 0")
  Label { station: @regions[index].station_at(distance), region: index + 1 }
}

internal fn Region.station_at(self, distance: Feet) -> Station {
  proved require @begins_at <= distance <= @ends_at

  Station { feet: @first.feet + (distance - @begins_at) }
}

// One of the points that a station names, with a label that names only that point.
pub data Candidate { label: Label, distance: Feet }

// Why a label doesn't name exactly one point.
pub type Refusal =
  | ambiguous(station: Station, candidates: List<Candidate>)
  | in_gap(station: Station, equation: Equation)
  | before_start(station: Station, start: Station)
  | past_end(station: Station, end: Station)
  | outside_region(station: Station, number: RegionNumber, region: Region)
  | no_such_region(number: RegionNumber, last: RegionNumber)
  | not_spanned(station: Station, mark: Mark)
  | ambiguous_mark(station: Station, mark: Mark, candidates: List<Candidate>)

pub Refusal is Shown {
  fn text(self) -> Text {
    match self {
      :ambiguous(station, candidates) => list_candidates(Label { station }, candidates)
      :in_gap(station, equation) => "{station} is in the gap left by equation {equation}"
      :before_start(station, start) => "{station} is before the road's start at {start}"
      :past_end(station, end) => "{station} is past the road's end at {end}"
      :outside_region(station, number, region) =>
        "{station} isn't in R{number}, which runs from {region.first} to {region.last}"
      :no_such_region(number, last) => "there's no R{number}: the road ends in R{last}"
      :not_spanned(station, mark) => "no equation spans {station}, so it can't be marked {mark}"
      :ambiguous_mark(station, mark, candidates) =>
        list_candidates(Label { station, mark }, candidates)
    }
  }
}

fn list_candidates(label: Label, candidates: [Candidate]) -> Text {
  claim lists(result, label, candidates)

  heading = "{label} names {candidates.size} points, so it needs a region:"
  lines = candidates.map(candidate => "\n  {candidate.label} at {candidate.distance} ft")
  proof {
    prove every i, candidate in candidates {
      lines[i].bytes == "\n" + "  {candidate.label} at {candidate.distance} ft"
        and not "  {candidate.label} at {candidate.distance} ft".has('\n')
    } by {
      candidate_is_one_line(candidate)
    }

    joined_lines_split(heading, lines)
  }

  heading + lines.join("")
}

// Returns the true distance from the road's start to the one point that a label names.
pub fn Road.to_distance(self, label: Label) -> Feet fails Refusal {
  // The answer is a point that the label names, and the label names no other.
  claim if succeeds { @names(label, result) }
  claim if succeeds {
    every distance: Feet {
      if @names(label, distance) { distance == result }
    }
  }

  // A label that names some point is refused only if it names several, which are all listed.
  claim if fails Refusal.ambiguous(_, listed) {
    label.region is none and listed.size > 1 and listed == @candidates(label.station)
  } else if fails Refusal.ambiguous_mark(_, mark, listed) {
    label.mark == mark and listed.size > 1 and listed == @candidates(label.station, mark)
  } else if fails {
    every distance: Feet { not @names(label, distance) }
  }

  // The reason that it gives is the true one.
  claim if fails Refusal(refusal) { @is_reason(label, refusal) }

  station = label.station
  if label.region is some(number) {
    region = @regions.get(number - 1) else fail Refusal.no_such_region(number, @regions.size)
    return region.distance_to(station) else fail Refusal.outside_region(station, number, region)
  }

  candidates = @candidates(station, label.mark)
  if candidates.size == 1 { return candidates[0].distance }

  if label.mark is some(mark) {
    if candidates.is_empty() { fail @why_mark_is_wrong(station, mark) }
    fail Refusal.ambiguous_mark(station, mark, candidates)
  }

  if candidates.is_empty() { fail @why_missing(station) }
  fail Refusal.ambiguous(station, candidates)
}

// Returns each point that a station names, once, in order along the road. A mark leaves just those
// that are on its side of an equation that spans the station.
// It's inline because a long points file took 40% longer on a road with many equations otherwise.
pub inline fn Road.candidates(self, station: Station, mark: Mark? = none) -> List<Candidate> {
  claim every candidate in result {
    candidate.label.station == station
      and candidate.label.region is not none
      and @names(candidate.label, candidate.distance)
      and @names(Label { station, mark }, candidate.distance)
  }

  claim every distance: Feet {
    if @names(Label { station, mark }, distance) { result.any(it => it.distance == distance) }
  }

  claim every i in 1..result.size { result[i - 1].distance < result[i].distance }

  var found = List<Candidate>()
  for index, region in @regions {
    invariant found.size == 0
      or index > 0 and found[found.size - 1].distance <= @regions[index - 1].ends_at

    distance = region.distance_to(station) else continue
    if mark is some(side) and not @is_marked_region(index, station, side) { continue }

    // An equation such as 20+00=20+00 puts a station in two regions, but at just one point.
    if found.last()?.distance == distance { continue }
    found.push(Candidate { label: Label { station, region: index + 1 }, distance })
  }

  found
}

fn Region.distance_to(self, station: Station) -> Feet? {
  if not @first.feet <= station.feet <= @last.feet { return none }
  @begins_at + (station.feet - @first.feet)
}

// Whether `regions[index]` is on the marked side of an equation that spans a station.
fn Road.is_marked_region(self, index: Int, station: Station, mark: Mark) -> Bool {
  proved require 0 <= index < @regions.size

  claim result == @stands_for(station, mark, index)

  match mark {
    :back => index + 1 < @regions.size and @equation_before(index + 1).spans(station)
    :ahead => index > 0 and @equation_before(index).spans(station)
  }
}

fn Road.equation_before(self, index: Int) -> Equation {
  proved require 0 < index < @regions.size

  Equation { back: @regions[index - 1].last, ahead: @regions[index].first }
}

fn Equation.spans(self, station: Station) -> Bool {
  min(@back.feet, @ahead.feet) <= station.feet <= max(@back.feet, @ahead.feet)
}

// Explains a station that's in no region. Gaps come first, because after a long jump backward a
// gap's stations may also be above the road's last one.
fn Road.why_missing(self, station: Station) -> Refusal {
  proved require @regions.all(region => region.distance_to(station) is none)

  claim @is_reason(Label { station }, result)

  for index in 1..@regions.size {
    // No region has the station, so the numbering can only get above it by a gap.
    invariant station.feet < @regions[0].first.feet or station.feet > @regions[index - 1].last.feet

    equation = @equation_before(index)
    if equation.back.feet < station.feet < equation.ahead.feet { return :in_gap(station, equation) }
  }

  start = @regions[0].first
  if station.feet < start.feet { return :before_start(station, start) }
  :past_end(station, @regions[@regions.size - 1].last)
}

// Explains a marked station that names no point.
fn Road.why_mark_is_wrong(self, station: Station, mark: Mark) -> Refusal {
  proved require every index, region in @regions {
    if @stands_for(station, mark, index) { region.distance_to(station) is none }
  }

  claim @is_reason(Label { station, mark }, result)

  for index, region in @regions {
    if @is_marked_region(index, station, mark) {
      return :outside_region(station, index + 1, region)
    }
  }

  :not_spanned(station, mark)
}
