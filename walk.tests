// Compares the library with a surveyor who walks the road a hundredth of a foot at a time, and
// drives a stake for each station. All of the model's numbers are in hundredths.
import ./roads { BadRoad, Equation, OffRoad, Road }
import ./stations { Feet, Label, Mark, Station }

pub data Plan { start: Int, length: Int, equations: List<(Int, Int)> }
pub data Stake { distance: Int, station: Int, region: Int }

pub fn walk(plan: Plan) -> List<Stake> {
  var stakes = List<Stake>(), station = plan.start, passed = 0
  for distance in 0..=plan.length {
    stakes.push(Stake { distance, station, region: passed + 1 })
    while plan.equations.get(passed) is some((back, ahead)) and back == station {
      station = ahead
      passed += 1
      stakes.push(Stake { distance, station, region: passed + 1 })
    }

    station += 1
  }

  stakes
}

// What the surveyor says if the walk ends without meeting every equation.
fn complaint(plan: Plan, stakes: [Stake]) -> Text? {
  region = stakes[stakes.size - 1].region
  (back, ahead) = try plan.equations.get(region - 1)
  first = stakes.filter(stake => stake.region == region)[0].station
  unmet = "equation {station_of(back)}={station_of(ahead)} is never reached"
  if back < first {
    "{unmet}: it has to end R{region}, which begins at {station_of(first)}"
  } else {
    "{unmet}: the road ends first"
  }
}

pub fn station_of(units: Int) -> Station { Station { feet: Feet.units(units) } }

pub fn road_of(plan: Plan) -> Road {
  equations = plan.equations.map(((back, ahead)) => {
    Equation { back: station_of(back), ahead: station_of(ahead) }
  })

  Road(station_of(plan.start), Feet.units(plan.length), equations)
}

pub fn label_of(stake: Stake) -> Label {
  Label { station: station_of(stake.station), region: stake.region }
}

fn expect_same_stations(road: Road, stakes: [Stake], length: Int) {
  for distance in -1..=length + 1 {
    feet = Feet.units(distance)
    if stakes.last_where(stake => stake.distance == distance) is some(stake) {
      expect road.to_station(feet) == label_of(stake)
    } else {
      expect road.to_station(feet) fails OffRoad(off_road)
        and off_road == OffRoad { distance: feet, length: Feet.units(length) }
    }
  }
}

// The regions that a mark stands for. The surveyor meets an equation wherever two stakes share a
// point, and notes the region of the one on the marked side.
fn marked_regions(stakes: [Stake], station: Station, mark: Mark) -> List<Int> {
  var regions = List<Int>()
  for i in 1..stakes.size {
    (back, ahead) = (stakes[i - 1], stakes[i])
    is_spanned = (back.station - station.feet.units) * (ahead.station - station.feet.units) <= 0
    if back.distance == ahead.distance and is_spanned {
      regions.push(if mark is :back { back.region } else { ahead.region })
    }
  }

  regions
}

// What the surveyor says of a label that's on no stake.
pub fn excuse(stakes: [Stake], label: Label) -> Text {
  station = label.station
  (start, end) = (stakes[0], stakes[stakes.size - 1])

  if label.mark is some(mark) {
    region = marked_regions(stakes, station, mark).first()
      else return "no equation spans {station}, so it can't be marked {mark}"
    return excuse(stakes, Label { station, region })
  }

  if label.region is some(region) {
    inside = stakes.filter(stake => stake.region == region).map(stake => station_of(stake.station))
    if inside.is_empty() {
      return "there's no R{region}: the road ends in R{end.region}"
    }

    return "{station} isn't in R{region}, which runs from {inside[0]} to {inside[inside.size - 1]}"
  }

  units = station.feet.units
  for i in 1..stakes.size {
    (back, ahead) = (stakes[i - 1].station, stakes[i].station)
    if back < units < ahead {
      return "{station} is in the gap left by equation {station_of(back)}={station_of(ahead)}"
    }
  }

  if units < start.station {
    "{station} is before the road's start at {station_of(start.station)}"
  } else {
    "{station} is past the road's end at {station_of(end.station)}"
  }
}

// Reads a message as a crew would, and converts the label on each line below its heading.
fn expect_listed(road: Road, message: Str, named: [Stake]) {
  lines = message.lines()
  expect lines.size == named.size + 1
  for i, stake in named {
    (label, distance) = lines[i + 1].trim().trim_suffix(" ft").cut_text(" at ")
    expect Feet.read(distance else "") == Feet.units(stake.distance)
    expect Label.read(label) is some(copied) and road.to_distance(copied).units == stake.distance
  }
}

// The first stake at each point that a label names.
pub fn named_by(stakes: [Stake], label: Label) -> List<Stake> {
  var named = stakes.filter(stake => {
    station_of(stake.station) == label.station
      and (label.region is none or label == label_of(stake))
  })

  if label.mark is some(mark) {
    regions = marked_regions(stakes, label.station, mark)
    named.retain(stake => regions.has(stake.region))
  }

  named.dedup_by(stake => stake.distance)
  named
}

fn expect_same_distance(road: Road, stakes: [Stake], label: Label) {
  named = named_by(stakes, label)
  distance = road.to_distance(label) catch refusal {
    if refusal is :ambiguous(_, candidates) | :ambiguous_mark(_, _, candidates) {
      expect named.size > 1
      expect (refusal is :ambiguous(_, _)) == (label.mark is none)
      expect candidates.map(it => (it.label, it.distance.units))
        == named.map(stake => (label_of(stake), stake.distance))
      expect_listed(road, "{refusal}", named)
    } else {
      expect named.is_empty()
      expect "{refusal}" == excuse(stakes, label)
    }

    return
  }

  expect named.map(stake => stake.distance) == [distance.units]
}

// Tries every distance and every label on the road, and those just outside it.
fn expect_same_answers(plan: Plan) {
  stakes = walk(plan)
  if complaint(plan, stakes) is some(message) {
    expect road_of(plan) fails BadRoad(reason) and "{reason}" == message
    return
  }

  road = road_of(plan)
  expect_same_stations(road, stakes, plan.length)

  staked = stakes.map(stake => stake.station).sorted()
  for units in staked[0] - 1..=staked[staked.size - 1] + 1 {
    station = station_of(units)
    expect_same_distance(road, stakes, Label { station })
    for mark in Mark.all { expect_same_distance(road, stakes, Label { station, mark }) }
    for region in 1..=plan.equations.size + 2 {
      expect_same_distance(road, stakes, Label { station, region })
    }
  }
}

test "every tiny plan matches the walk, including those that aren't roads" {
  for length in 0..=3 {
    for first_back in -1..=2 {
      for first_ahead in -1..=2 {
        for second_back in -1..=2 {
          for second_ahead in -1..=2 {
            equations = [(first_back, first_ahead), (second_back, second_ahead)]
            expect_same_answers(Plan { start: 0, length, equations })
          }
        }
      }
    }
  }
}

// The ranges are small, so that regions often overlap, touch or have no length.
pub type NearZero = Int where -8 <= it <= 8
pub type Short = Int where 0 <= it <= 6
pub data Leg { first: NearZero, length: Short }
pub type Legs = List<Leg> where 1 <= it.size <= 10

pub fn plan_of(legs: Legs) -> Plan {
  var equations = List<(Int, Int)>()
  for i in 1..legs.size {
    equations.push((legs[i - 1].first + legs[i - 1].length, legs[i].first))
  }

  Plan { start: legs[0].first, length: legs.sum(leg => leg.length), equations }
}

test "a road with many equations matches the walk" (legs: Legs) {
  plan = plan_of(legs)
  expect complaint(plan, walk(plan)) is none
  expect_same_answers(plan)
}
