import ./roads { Equation }
import ./tests/samples { gap, label, station }
import ./walk { Legs, NearZero, Stake, label_of, station_of }

// The model picks its rows from a walk that has a stake at every hundredth of a foot. `from` and
// `to` are distances, as is the number beside each name, and all of them are in hundredths.
fn model_rows(
  stakes: [Stake],
  interval: Int,
  from: Int,
  to: Int,
  named: [(Int, Name)] = [],
) -> List<Row> {
  var rows = List<Row>(), run = 0, previous = from
  positions = List.filled_by(stakes.size, at => if from > to { stakes.size - 1 - at } else { at })
  for at in positions {
    here = stakes[at]
    if not (from <= here.distance <= to or to <= here.distance <= from) { continue }

    is_back = at + 1 < stakes.size and stakes[at + 1].region != here.region
    is_ahead = at > 0 and stakes[at - 1].region != here.region
    is_end = here.distance == from or here.distance == to
    names = named.filter(it => it.0 == here.distance).map(it => it.1)
    is_multiple = here.station % interval == 0
    if not (is_end or is_multiple or is_back or is_ahead or names.size > 0) { continue }

    step = (here.distance - previous).abs()
    run += step
    previous = here.distance
    rows.push(Row {
      label: label_of(here),
      distance: Feet.units(here.distance),
      step: Feet.units(step),
      run: Feet.units(run),
      is_back,
      is_ahead,
      names,
    })
  }

  rows
}

type Interval = Int where 1 <= it <= 9

fn pick(stakes: [Stake], number: Int) -> Stake { stakes[number % stakes.size] }

test "a list has the rows that the walk picks" (legs: Legs, interval: Interval, a: u8, b: u8) {
  plan = walk.plan_of(legs)
  (road, stakes, feet) = (walk.road_of(plan), walk.walk(plan), Feet.units(interval))
  (from, to) = (pick(stakes, a), pick(stakes, b))

  expect stake(road, feet, label_of(from), label_of(to))
    == model_rows(stakes, interval, from.distance, to.distance)
  expect stake(road, feet, label_of(from))
    == model_rows(stakes, interval, from.distance, plan.length)
  expect stake(road, feet, to: label_of(to)) == model_rows(stakes, interval, 0, to.distance)
  expect stake(road, feet) == model_rows(stakes, interval, 0, plan.length)
}

test "named points add the rows that the walk picks" (
  legs: Legs,
  interval: Interval,
  ends: (u8, u8),
  picks: List<(u8, Name)>,
) {
  plan = walk.plan_of(legs)
  stakes = walk.walk(plan)
  (from, to) = (pick(stakes, ends.0), pick(stakes, ends.1))
  points = picks.map(((number, name)) => NamedPoint { label: label_of(pick(stakes, number)), name })
  named = picks.map(((number, name)) => (pick(stakes, number).distance, name))

  expect stake(walk.road_of(plan), Feet.units(interval), label_of(from), label_of(to), points)
    == model_rows(stakes, interval, from.distance, to.distance, named)
}

// A label with any region or mark, and a station to put in it that may well be on a drawn road.
data Drawn { label: Label, units: NearZero }

fn near_road(drawn: Drawn) -> Label { Label { ..drawn.label, station: station_of(drawn.units) } }

test "a printed refusal has each reason after the name of what it's about" (
  legs: Legs,
  ends: (Drawn, Drawn),
  drawn_points: List<Drawn>,
) {
  road = walk.road_of(walk.plan_of(legs))
  (from, to) = (near_road(ends.0), near_road(ends.1))
  points = drawn_points.map(drawn => NamedPoint { label: near_road(drawn), name: "Sign" })

  var subjects: List<(Text, Label)> = [("from", from), ("to", to)], reports = List<Text>()
  for index, point in points { subjects.push(("point {index + 1}", point.label)) }
  for (subject, label) in subjects {
    _ = road.to_distance(label) catch refusal { reports.push("{subject}: {refusal}") }
  }

  var printed: Text = ""
  _ = stake(road, 1, from, to, points) catch no_list { printed = "{no_list}" }
  expect printed == reports.join("\n")
}

test "each problem with a request is given" {
  road = Road(station(1000), 4000, [gap()])
  points = [2300, 1250, 5600].map(feet => NamedPoint { label: label(Feet(feet)), name: "Sign" })
  expect stake(road, each(Feet(0), Feet(-50)), label(2200), label(900), points) fails NoList(
    no_list
  )
    and no_list.problems == [
      :interval_not_above_zero,
      :refused_from(:in_gap(station(2200), gap())),
      :refused_to(:before_start(station(900), station(1000))),
      :refused_point(0, :in_gap(station(2300), gap())),
      :refused_point(2, :past_end(station(5600), station(5500))),
    ]
}

test "a refused point stops the list, even if it's outside the stretch" {
  road = Road(station(1000), 4000, [gap()])
  points = [NamedPoint { label: label(2300), name: "Inlet" }]
  expect stake(road, 50, label(1000), label(1100), points) fails NoList(no_list)
    and no_list.problems == [:refused_point(0, :in_gap(station(2300), gap()))]
}

fn staked_units(start: Int, length: Int, interval: Int) -> List<Int> {
  road = Road(station_of(start), Feet.units(length), [])
  stake(road, Feet.units(interval)).map(row => row.label.station.feet.units)
}

test "stations and intervals may be as large as Feet can hold" {
  (lowest, highest) = (Int.min_value(), Int.max_value())
  expect staked_units(highest - 5, 5, interval: 10) == [highest - 5, highest]
  expect staked_units(highest - 5, 5, interval: highest - 1) == [highest - 5, highest - 1, highest]
  expect staked_units(lowest, highest, interval: highest) == [lowest, lowest + 1, -1]
  expect staked_units(0, highest, interval: highest) == [0, highest]
}

test "a list may have a million rows, and an equation's rows count toward that" {
  expect stake(Road(station(0), 9999.99, []), 0.01).size == 1_000_000

  same = Equation { back: station(1), ahead: station(1) }
  expect stake(Road(station(0), 9999.99, [same]), 0.01) fails NoList(no_list)
    and no_list.problems == [:too_many_rows]
}

test "a list that's too long is reported ahead of a refused point" {
  points = [NamedPoint { label: label(-100), name: "Sign" }]
  message = """
    the list would have over 1,000,000 rows
    point 1: -1+00.00 is before the road's start at 0+00.00
    """
  expect stake(Road(station(0), 10_000, []), 0.01, points: points) fails NoList(no_list)
    and "{no_list}" == message
}
