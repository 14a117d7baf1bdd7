// Converts a true distance to its station, and a station to its distance.

part of roads

// A distance that's negative, or more than the road's length.
pub data OffRoad { distance: Feet, length: Feet }

// Returns the station at a true distance from the road's start, always with its region. Exactly at
// an equation, that's the ahead station.
pub fn Road.to_station(self, distance: Feet) -> Label fails OffRoad {
  claim fails == not 0 <= distance <= @length
  claim if fails OffRoad(off_road) { off_road == OffRoad { distance, length: @length } }
  claim if succeeds { result.region is not none and @names(result, distance) }

  // It never gives the back station of an equation.
  claim if succeeds and result.region is some(number) and number < @regions.size {
    distance < @regions[number - 1].ends_at
  }

  if not 0 <= distance <= @length { fail OffRoad { distance, length: @length } }

  index = @regions.find_last_where(region => region.begins_at <= distance)
    else panic("the first region begins at 0")
  Label { station: @regions[index].station_at(distance), region: index + 1 }
}

internal fn Region.station_at(self, distance: Feet) -> Station {
  proved require @begins_at <= distance <= @ends_at

  Station { feet: @first.feet + (distance - @begins_at) }
}

// One of the points that a station names, with a label that names only that point.
pub data Candidate { label: Label, distance: Feet }

// Why a label doesn't name exactly one point.
pub type Refusal =
  | ambiguous(station: Station, candidates: List<Candidate>)
  | in_gap(station: Station, equation: Equation)
  | before_start(station: Station, start: Station)
  | past_end(station: Station, end: Station)
  | outside_region(station: Station, number: RegionNumber, region: Region)
  | no_such_region(number: RegionNumber, last: RegionNumber)
  | not_spanned(station: Station, mark: Mark)
  | ambiguous_mark(station: Station, mark: Mark, candidates: List<Candidate>)

// Returns the true distance from the road's start to the one point that a label names.
pub fn Road.to_distance(self, label: Label) -> Feet fails Refusal {
  // The answer is a point that the label names, and the label names no other.
  claim if succeeds { @names(label, result) }
  claim if succeeds {
    every distance: Feet {
      if @names(label, distance) { distance == result }
    }
  }

  // A label that names some point is refused only for naming several.
  claim if fails Refusal(refusal) {
    refusal is :ambiguous(_, _) | :ambiguous_mark(_, _, _)
      or every distance: Feet { not @names(label, distance) }
  }

  // The reason that it gives is the true one, so an ambiguous label has all of its points listed.
  claim if fails Refusal(refusal) { @is_reason(label, refusal) }

  station = label.station
  if label.region is some(number) {
    region = @regions.get(number - 1) else fail Refusal.no_such_region(number, @regions.size)
    return region.distance_to(station) else fail Refusal.outside_region(station, number, region)
  }

  candidates = @candidates(station, label.mark)
  if candidates.size == 1 { return candidates[0].distance }

  if label.mark is some(mark) {
    if candidates.is_empty() { fail @why_mark_is_wrong(station, mark) }
    fail Refusal.ambiguous_mark(station, mark, candidates)
  }

  if candidates.is_empty() { fail @why_missing(station) }
  fail Refusal.ambiguous(station, candidates)
}

// Returns each point that a station names, once, in order along the road. A mark leaves just those
// that are on its side of an equation that spans the station.
// It's inline because a long points file took 40% longer on a road with many equations otherwise.
pub inline fn Road.candidates(self, station: Station, mark: Mark? = none) -> List<Candidate> {
  claim every candidate in result {
    candidate.label.station == station
      and candidate.label.region is not none
      and @names(candidate.label, candidate.distance)
      and @names(Label { station, mark }, candidate.distance)
  }

  claim every distance: Feet {
    if @names(Label { station, mark }, distance) { result.any(it => it.distance == distance) }
  }

  claim every i in 1..result.size { result[i - 1].distance < result[i].distance }

  var found = List<Candidate>()
  for index, region in @regions {
    invariant found.size == 0
      or index > 0 and found[found.size - 1].distance <= @regions[index - 1].ends_at

    distance = region.distance_to(station) else continue
    if mark is some(side) and not @is_marked_region(index, station, side) { continue }

    // An equation such as 20+00=20+00 puts a station in two regions, but at just one point.
    if found.last()?.distance == distance { continue }
    found.push(Candidate { label: Label { station, region: index + 1 }, distance })
  }

  found
}

fn Region.distance_to(self, station: Station) -> Feet? {
  if not @first.feet <= station.feet <= @last.feet { return none }
  @begins_at + (station.feet - @first.feet)
}

// Whether `regions[index]` is on the marked side of an equation that spans a station.
fn Road.is_marked_region(self, index: Int, station: Station, mark: Mark) -> Bool {
  proved require 0 <= index < @regions.size

  claim result == @stands_for(station, mark, index)

  match mark {
    :back => index + 1 < @regions.size and @equation_before(index + 1).spans(station)
    :ahead => index > 0 and @equation_before(index).spans(station)
  }
}

fn Road.equation_before(self, index: Int) -> Equation {
  proved require 0 < index < @regions.size

  Equation { back: @regions[index - 1].last, ahead: @regions[index].first }
}

fn Equation.spans(self, station: Station) -> Bool {
  min(@back.feet, @ahead.feet) <= station.feet <= max(@back.feet, @ahead.feet)
}

// Explains a station that's in no region. Gaps come first, because after a long jump backward a
// gap's stations may also be above the road's last one.
fn Road.why_missing(self, station: Station) -> Refusal {
  proved require @regions.all(region => region.distance_to(station) is none)

  claim @is_reason(Label { station }, result)

  for index in 1..@regions.size {
    // No region has the station, so the numbering can only get above it by a gap.
    invariant station.feet < @regions[0].first.feet or station.feet > @regions[index - 1].last.feet

    equation = @equation_before(index)
    if equation.back.feet < station.feet < equation.ahead.feet { return :in_gap(station, equation) }
  }

  start = @regions[0].first
  if station.feet < start.feet { return :before_start(station, start) }
  :past_end(station, @regions[@regions.size - 1].last)
}

// Explains a marked station that names no point.
fn Road.why_mark_is_wrong(self, station: Station, mark: Mark) -> Refusal {
  proved require every index, region in @regions {
    if @stands_for(station, mark, index) { region.distance_to(station) is none }
  }

  claim @is_reason(Label { station, mark }, result)

  for index, region in @regions {
    if @is_marked_region(index, station, mark) {
      return :outside_region(station, index + 1, region)
    }
  }

  :not_spanned(station, mark)
}
