// The list of stakes that a crew sets along a stretch of road.

pub module

must not panic

part specs/staking, laws/staking, lemmas/staking

import ./roads { Refusal, Region, Road }
import ./stations { Feet, Label }

// The claims write this number out on purpose. If they used the constant, a slip in it would change
// them too, and they'd still be proved.
pub const max_rows = 1_000_000

pub type Name = Text where it.size > 0

// An odd point that needs a stake, such as a culvert.
pub data NamedPoint { label: Label, name: Name }

// One station in one region, so the point at an equation has a row for each of its stations.
pub data Row {
  label: Label,       // It always has its region.
  distance: Feet,     // from the road's start
  step: Feet,         // from the row before
  run: Feet,          // from the first row
  is_back: Bool,      // whether it's an equation's back station
  is_ahead: Bool,     // whether it's an equation's ahead station
  names: List<Name>,  // its point's names, in the order that they were given
}

// One thing that keeps a list from being made.
pub type Problem =
  | interval_not_above_zero
  | refused_from(Refusal)
  | refused_to(Refusal)
  | too_many_rows
  | refused_point(index: Int, refusal: Refusal)

pub Problem is Shown {
  fn text(self) -> Text {
    match self {
      :interval_not_above_zero => "the interval has to be above zero"
      :refused_from(refusal) => "from: {refusal}"
      :refused_to(refusal) => "to: {refusal}"
      // A caller can build a Problem with any Int for its index, so the sum needs a wider type.
      :refused_point(index, refusal) => "point {i128(index) + 1}: {refusal}"
      :too_many_rows => "the list would have over {max_rows.with_commas()} rows"
    }
  }
}

// Every problem with a request, in the order of Problem's cases and then of the points.
pub data NoList { problems: List<Problem> }

pub NoList is Shown {
  fn text(self) -> Text { @problems.map(problem => "{problem}").join("\n") }
}

// Returns the rows in the order that a crew meets them, walking from `from` to `to`. Those default
// to the road's start and its end. Each of `points` has to convert, even if it's outside the
// stretch.
pub fn stake(
  road: Road,
  interval: Feet,
  from: Label? = none,
  to: Label? = none,
  points: [NamedPoint] = [],
) -> List<Row> fails NoList {
  // The list begins and ends where it was asked to.
  claim if succeeds {
    result.size > 0
      and is_end(road, from, 0, result[0].distance)
      and is_end(road, to, road.length, result[result.size - 1].distance)
  }

  claim if succeeds { has_due_rows(road, interval, points, result) }
  claim if succeeds { are_in_order(result) }
  claim if succeeds {
    every row in result { row.is_true(road) }
  }

  claim if succeeds {
    every row in result { row.names == names_at(road, points, row.distance) }
  }

  claim if succeeds { are_measured(result) }

  // No list rests on a guess, and none is refused without a true reason. The limit is written out
  // to keep it independent of `max_rows`.
  claim if succeeds { interval > 0 and result.size <= 1_000_000 }
  claim if succeeds and from is some(label) { converts(road, label) }
  claim if succeeds and to is some(label) { converts(road, label) }
  claim if succeeds {
    every point in points { converts(road, point.label) }
  }

  claim if fails NoList(no_list) {
    no_list.problems.size > 0
      and has_bad_points(road, points, no_list.problems)
      and every problem in no_list.problems { problem.is_true(road, interval, from, to, points) }
  }

  // Whatever else stops the list, the refused points are reported after it.
  located = locate_points(road, points)
  (from_at, to_at) = check_request(road, interval, from, to) catch no_list {
    fail NoList { problems: no_list.problems + located.problems }
  }

  point_distances = located.names.keys().sorted()
  (low, high) = (min(from_at, to_at), max(from_at, to_at))
  var places = find_places(road, interval, point_distances, low, high)
  if places.size > max_rows {
    proof wanted_are_too_many(road, interval, points, point_distances, from_at, to_at, places)
    fail NoList { problems: [Problem.too_many_rows] + located.problems }
  }

  if not located.problems.is_empty() { fail NoList { problems: located.problems } }

  proof {
    wanted_is_due(road, interval, points, point_distances, from_at, to_at)
    places_reach_both_ends(road, interval, point_distances, low, high, places)
  }

  if from_at > to_at { places.reverse() }
  prove every place: Place {
    place.is_due(road, interval, points, from_at, to_at) == places.has(place)
  }

  make_rows(road, places, located.names)
}

// Returns the distances of `from` and `to`, or fails with each problem of the interval and the
// ends.
fn check_request(road: Road, interval: Feet, from: Label?, to: Label?) -> (Feet, Feet)
    fails NoList {
  var problems = List<Problem>()
  if interval <= 0 { problems.push(:interval_not_above_zero) }

  from_at: Feet? = locate_end(road, from, 0) catch refusal {
    problems.push(:refused_from(refusal))
    none
  }

  to_at: Feet? = locate_end(road, to, road.length) catch refusal {
    problems.push(:refused_to(refusal))
    none
  }

  if not problems.is_empty() { fail NoList { problems } }
  (from_at else panic("from wasn't refused"), to_at else panic("to wasn't refused"))
}

fn locate_end(road: Road, label: Label?, otherwise: Feet) -> Feet fails Refusal {
  proved require 0 <= otherwise <= road.length

  claim if succeeds {
    is_end(road, label, otherwise, result) and 0 <= result <= road.length
  }

  claim if succeeds and label is some(given) { converts(road, given) }
  claim if fails Refusal(refusal) { is_refused(road, label, refusal) }

  // The point is in some region, and no region ends beyond the road.
  proof regions_end_within_road(road, 0)
  road.to_distance(label else return otherwise)
}

// The names at each distance, and a problem for each point that has no distance.
data Located { names: Map<Feet, List<Name>>, problems: List<Problem> }

fn locate_points(road: Road, points: [NamedPoint]) -> Located {
  claim has_bad_points(road, points, result.problems)
  claim every problem in result.problems {
    problem is :refused_point(index, refusal)
      and 0 <= index < points.size
      and is_refused(road, points[index].label, refusal)
  }

  claim every distance, _ in result.names {
    any point in points { road.names(point.label, distance) }
  }

  claim if result.problems.is_empty() {
    every distance: Feet {
      (result.names.get(distance) else []) == names_at(road, points, distance)
        and result.names.has(distance) == any point in points { road.names(point.label, distance) }
    }
  }

  var names = Map<Feet, List<Name>>(), problems = List<Problem>()
  for index, point in points {
    // Each point so far has converted, or has its problem.
    invariant has_bad_points(road, points[..index], problems)
    invariant if problems.is_empty() {
      every at: Feet {
        (names.get(at) else []) == names_at(road, points[..index], at)
          and names.has(at) == any done in points[..index] { road.names(done.label, at) }
      }
    }

    distance = road.to_distance(point.label) catch refusal {
      prove is_refused(road, point.label, refusal)
      problems.push(:refused_point(index, refusal))
      continue
    }

    names.get_or_insert(distance, []).push(point.name)
  }

  Located { names, problems }
}

// Where a row is: at a distance along the road, in `regions[index]`.
pub data Place { index: Int, distance: Feet }

// Returns the places that are due from `low` to `high`, in order along the road. It stops once it
// has one too many, so that a huge list is refused quickly.
fn find_places(
  road: Road,
  interval: Feet,
  point_distances: [Feet],
  low: Feet,
  high: Feet,
) -> List<Place> {
  proved require interval > 0 and point_distances.is_sorted() and low <= high

  claim every place in result { is_wanted(road, interval, point_distances, low, high, place) }
  claim are_ascending(result)
  claim if result.size <= max_rows {
    every place: Place {
      if is_wanted(road, interval, point_distances, low, high, place) { result.has(place) }
    }
  }

  var places = List<Place>()
  for index, region in road.regions {
    invariant places.size <= max_rows and are_ascending(places)
    invariant every place in places {
      is_wanted(road, interval, point_distances, low, high, place)
        and place.index < index
        and place.distance <= road.regions[index - 1].ends_at
    }

    // No place in an earlier region was missed.
    invariant every place: Place {
      if place.index < index and is_wanted(road, interval, point_distances, low, high, place) {
        places.has(place)
      }
    }

    if region.ends_at < low or region.begins_at > high { continue }

    // Each end of this part of the region is an end of the stretch, or else is at an equation.
    var distance = max(region.begins_at, low)
    end = min(region.ends_at, high)
    loop {
      // The place that's about to be added is due.
      invariant is_wanted(road, interval, point_distances, low, high, Place { index, distance })

      // So is each one that's been added, and they all come before it.
      invariant every place in places {
        is_wanted(road, interval, point_distances, low, high, place)
          and place.index <= index
          and place.is_before(Place { index, distance })
      }

      invariant every place: Place {
        if (place.index < index or place.index == index and place.distance < distance)
            and is_wanted(road, interval, point_distances, low, high, place) {
          places.has(place)
        }
      }

      places.push(Place { index, distance })
      if places.size > max_rows { return places }
      if distance == end { break }
      distance = next_stop(region, interval, point_distances, distance, end)
    }
  }

  places
}

// Returns the first distance after `distance` that's due a row, going no further than `end`.
fn next_stop(
  region: Region,
  interval: Feet,
  point_distances: [Feet],
  distance: Feet,
  end: Feet,
) -> Feet {
  proved require interval > 0 and point_distances.is_sorted()
  proved require region.begins_at <= distance < end <= region.ends_at

  claim distance < result <= end
  claim result == end or is_stop(region, interval, point_distances, result)
  claim every passed: Feet {
    if distance < passed < result { not is_stop(region, interval, point_distances, passed) }
  }

  // This compares lengths, since the next multiple itself may be too large for Feet.
  past_multiple = Feet.units(region.station_at(distance).feet.units.floor_mod(interval.units))
  stop = distance + min(interval - past_multiple, end - distance)

  next_named =
    point_distances.get(point_distances.partition_point(it => it <= distance)) else return stop
  min(stop, next_named)
}

fn make_rows(road: Road, places: [Place], names: Map<Feet, List<Name>>) -> List<Row> {
  proved require every place in places { place.is_on(road) }

  claim result.size == places.size and are_measured(result)
  claim every place: Place {
    places.has(place) == any row in result { row.place() == place }
  }

  claim every i, row in result {
    row.place() == places[i]
      and row.is_true(road)
      and row.names == (names.get(row.distance) else [])
  }

  var rows = List<Row>()
  for at, place in places {
    (index, distance) = (place.index, place.distance)
    region = road.regions[index]
    rows.push(Row {
      label: Label { station: region.station_at(distance), region: index + 1 },
      distance,
      step: if at == 0 { 0 } else { length_between(places[at - 1].distance, distance) },
      run: length_between(places[0].distance, distance),
      is_back: distance == region.ends_at and index < road.regions.size - 1,
      is_ahead: distance == region.begins_at and index > 0,
      names: names.get(distance) else [],
    })
  }

  rows
}

fn length_between(one: Feet, other: Feet) -> Feet {
  proved require one >= 0 and other >= 0

  max(one, other) - min(one, other)
}
