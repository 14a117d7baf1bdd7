import ./roads { Equation }
import ./stations { Station }
import ./walk { Legs, Stake, label_of, station_of }

// The model picks its rows from a walk that has a stake at every hundredth of a foot. `from` and
// `to` are distances, and all of its numbers are in hundredths.
fn model_rows(stakes: [Stake], interval: Int, from: Int, to: Int) -> List<Row> {
  var rows = List<Row>(), run = 0, previous = from
  positions = List.filled_by(stakes.size, at => if from > to { stakes.size - 1 - at } else { at })
  for at in positions {
    here = stakes[at]
    if not (from <= here.distance <= to or to <= here.distance <= from) { continue }

    is_back = at + 1 < stakes.size and stakes[at + 1].region != here.region
    is_ahead = at > 0 and stakes[at - 1].region != here.region
    is_end = here.distance == from or here.distance == to
    if not (is_end or here.station % interval == 0 or is_back or is_ahead) { continue }

    step = (here.distance - previous).abs()
    run += step
    previous = here.distance
    rows.push(Row {
      label: label_of(here),
      distance: Feet.units(here.distance),
      step: Feet.units(step),
      run: Feet.units(run),
      is_back,
      is_ahead,
    })
  }

  rows
}

type Interval = Int where 1 <= it <= 9

test "a list has the rows that the walk picks" (legs: Legs, interval: Interval, a: u8, b: u8) {
  plan = walk.plan_of(legs)
  (road, stakes, feet) = (walk.road_of(plan), walk.walk(plan), Feet.units(interval))
  (from, to) = (stakes[Int(a) % stakes.size], stakes[Int(b) % stakes.size])

  expect stake(road, feet, label_of(from), label_of(to))
    == model_rows(stakes, interval, from.distance, to.distance)
  expect stake(road, feet, label_of(from))
    == model_rows(stakes, interval, from.distance, plan.length)
  expect stake(road, feet, to: label_of(to)) == model_rows(stakes, interval, 0, to.distance)
  expect stake(road, feet) == model_rows(stakes, interval, 0, plan.length)
}

fn station(feet: Feet) -> Station { Station { feet } }

fn bare(feet: Feet) -> Label { Label { station: station(feet) } }

fn gap() -> Equation { Equation { back: station(2000), ahead: station(2500) } }

test "each problem with a request is given" {
  road = Road(station(1000), 4000, [gap()])
  expect stake(road, each(Feet(0), Feet(-50)), bare(2200), bare(900)) fails NoList(no_list)
    and no_list.problems == [
      :interval_not_above_zero,
      :refused_from(:in_gap(station(2200), gap())),
      :refused_to(:before_start(station(900), station(1000))),
    ]
}

fn staked_units(start: Int, length: Int, interval: Int) -> List<Int> {
  road = Road(station_of(start), Feet.units(length), [])
  stake(road, Feet.units(interval)).map(row => row.label.station.feet.units)
}

test "stations and intervals may be as large as Feet can hold" {
  (lowest, highest) = (Int.min_value(), Int.max_value())
  expect staked_units(highest - 5, 5, interval: 10) == [highest - 5, highest]
  expect staked_units(highest - 5, 5, interval: highest - 1) == [highest - 5, highest - 1, highest]
  expect staked_units(lowest, highest, interval: highest) == [lowest, lowest + 1, -1]
  expect staked_units(0, highest, interval: highest) == [0, highest]
}

test "a list may have a million rows, and an equation's rows count toward that" {
  expect stake(Road(station(0), 9999.99, []), 0.01).size == 1_000_000

  same = Equation { back: station(1), ahead: station(1) }
  expect stake(Road(station(0), 9999.99, [same]), 0.01) fails NoList(no_list)
    and no_list.problems == [:too_many_rows]
}
