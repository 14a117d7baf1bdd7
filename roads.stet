// A road's stationing, and the conversions between its stations and true distances.

pub module

must not panic

part lemmas/roads

import ./stations { Feet, Label, Mark, RegionNumber, Station, spells_label, spells_station }

// One point, which is reached as station `back` and is left as station `ahead`.
pub data Equation { back: Station, ahead: Station }

pub Equation is Shown {
  fn text(self) -> Text { "{@back}={@ahead}" }
}

pub Equation is FromText {
  misfit = "must be two stations, BACK=AHEAD, such as 20+00=25+00"

  fn read(text: Str) -> Equation? {
    (before, after) = text.cut('=')
    left = try Label.read(before.trim())
    right = try Label.read((try after).trim())
    if left.region is not none or right.region is not none { return none }

    match (left.mark, right.mark) {
      (none, none) | (some(:back), some(:ahead)) => Equation {
        back: left.station,
        ahead: right.station,
      }
      (some(:ahead), some(:back)) => Equation { back: right.station, ahead: left.station }
      else => none
    }
  }
}

// Whether `text` is one of the ways to write `equation`.
pub spec fn spells_equation(text: [u8], equation: Equation) -> Bool {
  any at in 0..text.size {
    text[at] == '=' and are_sides(text[..at].trim(), text[at + 1..].trim(), equation)
  }
}

// Without marks, the back station is on the left. With them, it's the one that has BK.
pub spec fn are_sides(left: [u8], right: [u8], equation: Equation) -> Bool {
  back = Label { station: equation.back, mark: :back }
  ahead = Label { station: equation.ahead, mark: :ahead }
  spells_station(left, equation.back) and spells_station(right, equation.ahead)
    or spells_label(left, back) and spells_label(right, ahead)
    or spells_label(left, ahead) and spells_label(right, back)
}

// A text is read as the equation that it spells, and is refused if it spells none.
pub proof fn equation_is_read_as_spelled(text: Str, equation: Equation) {
  claim (Equation.read(text) == equation) == spells_equation(text, equation)

  if text.find('=') is some(at) { sides_are_read_as_spelled(text, at, equation) }

  // The reader cuts at the first =, and no later one could divide the sides.
  prove every at in 0..text.size {
    if are_sides(text.bytes[..at].trim(), text.bytes[at + 1..].trim(), equation) {
      not text.bytes[..at].has('=')
    }
  } by {
    left_side_has_no_equals(text.bytes[..at].trim(), text.bytes[at + 1..].trim(), equation)
  }
}

// A printed equation has its back station on the left, and reads back as itself.
pub proof fn equation_is_printed_as_spelled(equation: Equation) {
  claim spells_equation("{equation}", equation)
  claim Equation.read("{equation}") == equation

  back = "{equation.back}"
  ahead = "{equation.ahead}"

  stations.station_is_printed_as_spelled(equation.back)   // The left side spells the back station,
  stations.station_is_printed_as_spelled(equation.ahead)  // and the right side the ahead one.
  station_is_trimmed(back, equation.back)
  station_is_trimmed(ahead, equation.ahead)
  equation_is_read_as_spelled("{equation}", equation)
}

// A stretch of road with no equation inside it. It includes both of its ends, so the point at an
// equation is in the region behind it and in the one ahead.
pub data Region { begins_at: Feet, ends_at: Feet, first: Station, last: Station }
  where 0 <= begins_at <= ends_at and last.feet - first.feet == ends_at - begins_at

// Region Rn is `regions[n - 1]`.
pub type Road { pub readonly length: Feet, pub readonly regions: List<Region> }
  // The regions cover the whole road, end to end.
  claim @regions.size > 0
  claim @regions[0].begins_at == 0 and @regions[@regions.size - 1].ends_at == @length
  claim every i in 1..@regions.size { @regions[i].begins_at == @regions[i - 1].ends_at }

// Whether `station` is written at `distance` in a region.
pub spec fn Region.has(self, station: Station, distance: Feet) -> Bool {
  @begins_at <= distance <= @ends_at and station.feet - @first.feet == distance - @begins_at
}

// Whether the equation that begins `regions[index]` spans a station.
pub spec fn Road.spans(self, index: Int, station: Station) -> Bool {
  0 < index < @regions.size
    and (@regions[index - 1].last.feet <= station.feet <= @regions[index].first.feet
      or @regions[index].first.feet <= station.feet <= @regions[index - 1].last.feet)
}

// Whether a mark on a station stands for `regions[index]`: the region just behind an equation that
// spans the station, or the one just ahead.
pub spec fn Road.stands_for(self, station: Station, mark: Mark, index: Int) -> Bool {
  match mark {
    :back => @spans(index + 1, station)
    :ahead => @spans(index, station)
  }
}

// Whether a label names the point at `distance`. One with no region may name several.
pub spec fn Road.names(self, label: Label, distance: Feet) -> Bool {
  any i in 0..@regions.size {
    (label.region is none or label.region == i + 1)
      and (if label.mark is some(mark) { @stands_for(label.station, mark, i) } else { true })
      and @regions[i].has(label.station, distance)
  }
}

// Why there's no road with some start, length and equations.
pub type BadRoad =
  | negative_length
  | equation_too_early(equation: Equation, region: RegionNumber, first: Station)
  | equation_past_end(equation: Equation)
  | last_station_too_large

pub BadRoad is Shown {
  fn text(self) -> Text {
    match self {
      :negative_length => "a road's length can't be negative"
      :equation_too_early(equation, region, first) =>
        "equation {equation} is never reached: it has to end R{region}, which begins at {first}"
      :equation_past_end(equation) => "equation {equation} is never reached: the road ends first"
      :last_station_too_large => "the station at the road's end is too large to hold"
    }
  }
}

// The station that the road has just after its first `count` equations.
spec fn station_after(start: Station, equations: [Equation], count: Int) -> Station {
  if 0 < count <= equations.size { equations[count - 1].ahead } else { start }
}

// How far it is to the last of the first `count` equations, in hundredths of a foot.
spec fn units_through(start: Station, equations: [Equation], count: Int) -> Int {
  if not 0 < count <= equations.size { return 0 }
  first = station_after(start, equations, count - 1)
  units_through(start, equations, count - 1)
    + equations[count - 1].back.feet.units
    - first.feet.units
}

// Whether a road of some length reaches each of its first `count` equations in turn.
spec fn are_reached(start: Station, length: Feet, equations: [Equation], count: Int) -> Bool {
  length >= 0 and every passed in 1..=count {
    units_through(start, equations, passed - 1)
      <= units_through(start, equations, passed)
      <= length.units
  }
}

// Whether the road reaches each equation in turn, and ends at a station that fits in Feet.
pub spec fn is_road(start: Station, length: Feet, equations: [Equation]) -> Bool {
  units_left = length.units - units_through(start, equations, equations.size)
  end = station_after(start, equations, equations.size).feet.units + units_left
  are_reached(start, length, equations, equations.size) and end <= Int.max_value()
}

// Whether a reason is true of a start, length and equations. It can only blame the first equation
// that the road doesn't reach.
pub spec fn is_bad_road_reason(
  start: Station,
  length: Feet,
  equations: [Equation],
  reason: BadRoad,
) -> Bool {
  match reason {
    :negative_length => length < 0
    :equation_too_early(equation, region, first) => are_reached(
      start,
      length,
      equations,
      region - 1,
    )
      and equations.get(region - 1) == equation
      and first == station_after(start, equations, region - 1)
      and equation.back.feet < first.feet
    :equation_past_end(equation) => any i in 0..equations.size {
      are_reached(start, length, equations, i)
        and equations[i] == equation
        and units_through(start, equations, i + 1) > length.units
    }
    :last_station_too_large => are_reached(start, length, equations, equations.size)
      and not is_road(start, length, equations)
  }
}

// Whether each region ends at its equation's back station, and the next begins at the ahead one.
pub spec fn are_divided_by(regions: [Region], equations: [Equation]) -> Bool {
  regions.size == equations.size + 1 and every i, equation in equations {
    regions[i].last == equation.back and regions[i + 1].first == equation.ahead
  }
}

// Takes the equations in the order that they're met along the road. They can't be sorted here,
// because after an overlap a later equation may have a lower station.
pub fn Road.new(start: Station, length: Feet, equations: [Equation]) -> Road fails BadRoad {
  claim succeeds == is_road(start, length, equations)
  claim if succeeds { result.length == length and result.regions[0].first == start }
  claim if succeeds { are_divided_by(result.regions, equations) }
  claim if fails BadRoad(reason) { is_bad_road_reason(start, length, equations, reason) }

  if length < 0 { fail BadRoad.negative_length }

  var regions = List<Region>(), begins_at = Feet(0), first = start
  for index, equation in equations {
    // The region that's being built begins just after the equations that have been passed.
    invariant first == station_after(start, equations, index)
    invariant begins_at.units == units_through(start, equations, index)

    if equation.back.feet < first.feet {
      fail BadRoad.equation_too_early(equation, index + 1, first)
    }

    // A region that's too long for Feet is longer than any road.
    region_length =
      equation.back.feet.checked_sub(first.feet) else fail BadRoad.equation_past_end(equation)
    if region_length > length - begins_at { fail BadRoad.equation_past_end(equation) }

    ends_at = begins_at + region_length
    regions.push(Region { begins_at, ends_at, first, last: equation.back })
    begins_at = ends_at
    first = equation.ahead
  }

  last_feet = first.feet.checked_add(length - begins_at) else fail BadRoad.last_station_too_large
  regions.push(Region { begins_at, ends_at: length, first, last: Station { feet: last_feet } })
  Road { length, regions }
}

// A distance that's negative, or more than the road's length.
pub data OffRoad { distance: Feet, length: Feet }

pub OffRoad is Shown {
  fn text(self) -> Text {
    "{@distance} ft is off the road, which runs from 0.00 to {@length} ft"
  }
}

// Returns the station at a true distance from the road's start, always with its region. Exactly at
// an equation, that's the ahead station.
pub fn Road.to_station(self, distance: Feet) -> Label fails OffRoad {
  claim fails == not 0 <= distance <= @length
  claim if fails OffRoad(off_road) { off_road == OffRoad { distance, length: @length } }
  claim if succeeds { result.region is not none and @names(result, distance) }

  // It never gives the back station of an equation.
  claim if succeeds and result.region is some(number) and number < @regions.size {
    distance < @regions[number - 1].ends_at
  }

  if not 0 <= distance <= @length { fail OffRoad { distance, length: @length } }

  index = @regions.find_last_where(region => region.begins_at <= distance)
    else panic("the first region begins at 0")
  Label { station: @regions[index].station_at(distance), region: index + 1 }
}

internal fn Region.station_at(self, distance: Feet) -> Station {
  proved require @begins_at <= distance <= @ends_at

  Station { feet: @first.feet + (distance - @begins_at) }
}

// One of the points that a station names, with a label that names only that point.
pub data Candidate { label: Label, distance: Feet }

// Why a label doesn't name exactly one point.
pub type Refusal =
  | ambiguous(station: Station, candidates: List<Candidate>)
  | in_gap(station: Station, equation: Equation)
  | before_start(station: Station, start: Station)
  | past_end(station: Station, end: Station)
  | outside_region(station: Station, number: RegionNumber, region: Region)
  | no_such_region(number: RegionNumber, last: RegionNumber)
  | not_spanned(station: Station, mark: Mark)
  | ambiguous_mark(station: Station, mark: Mark, candidates: List<Candidate>)

pub Refusal is Shown {
  fn text(self) -> Text {
    match self {
      :ambiguous(station, candidates) => list_candidates(Label { station }, candidates)
      :in_gap(station, equation) => "{station} is in the gap left by equation {equation}"
      :before_start(station, start) => "{station} is before the road's start at {start}"
      :past_end(station, end) => "{station} is past the road's end at {end}"
      :outside_region(station, number, region) =>
        "{station} isn't in R{number}, which runs from {region.first} to {region.last}"
      :no_such_region(number, last) => "there's no R{number}: the road ends in R{last}"
      :not_spanned(station, mark) => "no equation spans {station}, so it can't be marked {mark}"
      :ambiguous_mark(station, mark, candidates) =>
        list_candidates(Label { station, mark }, candidates)
    }
  }
}

// Whether a message has a heading, then a line for each candidate in order, and nothing else.
pub spec fn lists(message: [u8], label: Label, candidates: [Candidate]) -> Bool {
  lines = message.parts('\n')
  lines.size == candidates.size + 1
    and lines[0] == "{label} names {candidates.size} points, so it needs a region:"
    and every i, candidate in candidates {
      lines[i + 1] == "  {candidate.label} at {candidate.distance} ft"
    }
}

fn list_candidates(label: Label, candidates: [Candidate]) -> Text {
  claim lists(result, label, candidates)

  heading = "{label} names {candidates.size} points, so it needs a region:"
  lines = candidates.map(candidate => "\n  {candidate.label} at {candidate.distance} ft")
  proof {
    prove every i, candidate in candidates {
      lines[i].bytes == "\n" + "  {candidate.label} at {candidate.distance} ft"
        and not "  {candidate.label} at {candidate.distance} ft".has('\n')
    } by {
      candidate_is_one_line(candidate)
    }

    joined_lines_split(heading, lines)
  }

  heading + lines.join("")
}

// Whether the equation that begins `regions[index]` jumps forward over a station.
pub spec fn Road.skips(self, index: Int, station: Station) -> Bool {
  0 < index < @regions.size
    and @regions[index - 1].last.feet < station.feet < @regions[index].first.feet
}

// Whether a region is the one that's written in a label, or the first that its mark stands for.
pub spec fn Road.is_first_region_of(self, label: Label, number: Int) -> Bool {
  mark = label.mark else return label.region is some(written) and written == number
  @stands_for(label.station, mark, number - 1)
    and every earlier in 0..number - 1 { not @stands_for(label.station, mark, earlier) }
}

// Whether a refusal is true of a label on this road, in each detail that it gives. If several
// reasons are true, it has to be the first gap along the road, or else the start, or else the end.
pub spec fn Road.is_reason(self, label: Label, refusal: Refusal) -> Bool {
  is_in_no_gap = every i in 1..@regions.size { not @skips(i, label.station) }

  match refusal {
    :ambiguous(station, listed) =>
      label == Label { station } and listed.size > 1 and listed == @candidates(station)
    :in_gap(station, equation) => label == Label { station } and any i in 1..@regions.size {
      equation == Equation { back: @regions[i - 1].last, ahead: @regions[i].first }
        and @skips(i, station)
        and every earlier in 1..i { not @skips(earlier, station) }
    }
    :before_start(station, start) => label == Label { station }
      and start == @regions[0].first
      and station.feet < start.feet
      and is_in_no_gap
    :past_end(station, end) => label == Label { station }
      and end == @regions[@regions.size - 1].last
      and station.feet > end.feet
      and station.feet >= @regions[0].first.feet
      and is_in_no_gap
    :outside_region(station, number, region) => label.station == station
      and @is_first_region_of(label, number)
      and @regions.get(number - 1) == region
      and not region.first.feet <= station.feet <= region.last.feet
    :no_such_region(number, last) =>
      label.region == number and last == @regions.size and number > last
    :not_spanned(station, mark) => label == Label { station, mark }
      and every i in 1..@regions.size { not @spans(i, station) }
    :ambiguous_mark(station, mark, listed) =>
      label == Label { station, mark } and listed.size > 1 and listed == @candidates(station, mark)
  }
}

// Returns the true distance from the road's start to the one point that a label names.
pub fn Road.to_distance(self, label: Label) -> Feet fails Refusal {
  // The answer is a point that the label names, and the label names no other.
  claim if succeeds { @names(label, result) }
  claim if succeeds {
    every distance: Feet {
      if @names(label, distance) { distance == result }
    }
  }

  // A label that names some point is refused only if it names several, which are all listed.
  claim if fails Refusal.ambiguous(_, listed) {
    label.region is none and listed.size > 1 and listed == @candidates(label.station)
  } else if fails Refusal.ambiguous_mark(_, mark, listed) {
    label.mark == mark and listed.size > 1 and listed == @candidates(label.station, mark)
  } else if fails {
    every distance: Feet { not @names(label, distance) }
  }

  // The reason that it gives is the true one.
  claim if fails Refusal(refusal) { @is_reason(label, refusal) }

  station = label.station
  if label.region is some(number) {
    region = @regions.get(number - 1) else fail Refusal.no_such_region(number, @regions.size)
    return region.distance_to(station) else fail Refusal.outside_region(station, number, region)
  }

  candidates = @candidates(station, label.mark)
  if candidates.size == 1 { return candidates[0].distance }

  if label.mark is some(mark) {
    if candidates.is_empty() { fail @why_mark_is_wrong(station, mark) }
    fail Refusal.ambiguous_mark(station, mark, candidates)
  }

  if candidates.is_empty() { fail @why_missing(station) }
  fail Refusal.ambiguous(station, candidates)
}

// Returns each point that a station names, once, in order along the road. A mark leaves just those
// that are on its side of an equation that spans the station.
// It's inline because a long points file took 40% longer on a road with many equations otherwise.
pub inline fn Road.candidates(self, station: Station, mark: Mark? = none) -> List<Candidate> {
  claim every candidate in result {
    candidate.label.station == station
      and candidate.label.region is not none
      and @names(candidate.label, candidate.distance)
      and @names(Label { station, mark }, candidate.distance)
  }

  claim every distance: Feet {
    if @names(Label { station, mark }, distance) { result.any(it => it.distance == distance) }
  }

  claim every i in 1..result.size { result[i - 1].distance < result[i].distance }

  var found = List<Candidate>()
  for index, region in @regions {
    invariant found.size == 0
      or index > 0 and found[found.size - 1].distance <= @regions[index - 1].ends_at

    distance = region.distance_to(station) else continue
    if mark is some(side) and not @is_marked_region(index, station, side) { continue }

    // An equation such as 20+00=20+00 puts a station in two regions, but at just one point.
    if found.last()?.distance == distance { continue }
    found.push(Candidate { label: Label { station, region: index + 1 }, distance })
  }

  found
}

fn Region.distance_to(self, station: Station) -> Feet? {
  if not @first.feet <= station.feet <= @last.feet { return none }
  @begins_at + (station.feet - @first.feet)
}

// Whether `regions[index]` is on the marked side of an equation that spans a station.
fn Road.is_marked_region(self, index: Int, station: Station, mark: Mark) -> Bool {
  proved require 0 <= index < @regions.size

  claim result == @stands_for(station, mark, index)

  match mark {
    :back => index + 1 < @regions.size and @equation_before(index + 1).spans(station)
    :ahead => index > 0 and @equation_before(index).spans(station)
  }
}

fn Road.equation_before(self, index: Int) -> Equation {
  proved require 0 < index < @regions.size

  Equation { back: @regions[index - 1].last, ahead: @regions[index].first }
}

fn Equation.spans(self, station: Station) -> Bool {
  min(@back.feet, @ahead.feet) <= station.feet <= max(@back.feet, @ahead.feet)
}

// Explains a station that's in no region. Gaps come first, because after a long jump backward a
// gap's stations may also be above the road's last one.
fn Road.why_missing(self, station: Station) -> Refusal {
  proved require @regions.all(region => region.distance_to(station) is none)

  claim @is_reason(Label { station }, result)

  for index in 1..@regions.size {
    // No region has the station, so the numbering can only get above it by a gap.
    invariant station.feet < @regions[0].first.feet or station.feet > @regions[index - 1].last.feet

    equation = @equation_before(index)
    if equation.back.feet < station.feet < equation.ahead.feet { return :in_gap(station, equation) }
  }

  start = @regions[0].first
  if station.feet < start.feet { return :before_start(station, start) }
  :past_end(station, @regions[@regions.size - 1].last)
}

// Explains a marked station that names no point.
fn Road.why_mark_is_wrong(self, station: Station, mark: Mark) -> Refusal {
  proved require every index, region in @regions {
    if @stands_for(station, mark, index) { region.distance_to(station) is none }
  }

  claim @is_reason(Label { station, mark }, result)

  for index, region in @regions {
    if @is_marked_region(index, station, mark) {
      return :outside_region(station, index + 1, region)
    }
  }

  :not_spanned(station, mark)
}

// A distance comes back unchanged from its labeled station, even exactly at an equation.
pub proof fn distance_comes_back(road: Road, distance: Feet) {
  require 0 <= distance <= road.length

  claim road.to_distance(road.to_station(distance)) == distance
}

// It also comes back if its label is written down and read again.
pub proof fn written_distance_comes_back(road: Road, distance: Feet) {
  require 0 <= distance <= road.length

  claim Label.read("{road.to_station(distance)}") is some(label)
    and road.to_distance(label) == distance

  stations.label_reads_back(road.to_station(distance))
}

// A marked station gets the same distance or refusal as it does with the region that its mark
// stands for, if that's just one region.
pub proof fn mark_is_as_its_region(road: Road, station: Station, mark: Mark, region: RegionNumber) {
  require every index: Int {
    road.stands_for(station, mark, index) == (index == region - 1)
  }

  claim if road.to_distance(Label { station, region }) fails Refusal(expected) {
    road.to_distance(Label { station, mark }) fails Refusal(refusal) and refusal == expected
  } else {
    road.to_distance(Label { station, mark }) == road.to_distance(Label { station, region })
  }
}

// A mark only chooses among a station's points, so it never sends a crew to one with another
// number.
pub proof fn mark_adds_no_point(road: Road, station: Station, mark: Mark, distance: Feet) {
  require road.to_distance(Label { station, mark }) == distance

  claim road.candidates(station).any(candidate => candidate.distance == distance)
}

// A crew that copies either station of an equation from the plans, with its mark, is sent to that
// equation or else is asked for a region.
pub proof fn marked_equation_is_found(road: Road, index: Int, label: Label) {
  require 0 < index < road.regions.size
  require label == Label { station: road.regions[index - 1].last, mark: :back }
    or label == Label { station: road.regions[index].first, mark: :ahead }

  claim if road.to_distance(label) fails Refusal(refusal) {
    refusal is :ambiguous_mark(_, _, _)
  } else {
    road.to_distance(label) == road.regions[index].begins_at
  }

  // An equation spans its own stations, and each is in the region on its side.
  prove road.names(label, road.regions[index].begins_at)
}

// The message for an ambiguous station has a line for each point that the station names.
pub proof fn message_lists_every_point(road: Road, label: Label) {
  claim if road.to_distance(label) fails Refusal(refusal) and refusal is :ambiguous(_, _) {
    lists("{refusal}", label, road.candidates(label.station))
  }

  claim if road.to_distance(label) fails Refusal(refusal) and refusal is :ambiguous_mark(_, _, _) {
    lists("{refusal}", label, road.candidates(label.station, label.mark))
  }
}

// A crew that copies a label from that message is sent to the distance that's printed beside it.
pub proof fn printed_candidate_converts(road: Road, label: Label, candidate: Candidate) {
  require road.candidates(label.station, label.mark).has(candidate)

  claim Label.read("{candidate.label}") is some(copied)
    and Feet.read("{candidate.distance}") == road.to_distance(copied)

  stations.label_reads_back(candidate.label)
}
