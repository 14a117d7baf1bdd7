// The lemmas behind the claims about a staking list.

part of staking

proof fn regions_end_within_road(road: Road, index: Int) {
  require 0 <= index < road.regions.size

  decreases road.regions.size - index

  claim every i in index..road.regions.size { road.regions[i].ends_at <= road.length }

  if index + 1 < road.regions.size { regions_end_within_road(road, index + 1) }
}

// The index of a region that has `distance`, looking back from `regions[index]`.
spec fn region_with(road: Road, distance: Feet, index: Int) -> Int {
  claim if 0 <= index < road.regions.size and 0 <= distance <= road.regions[index].ends_at {
    Place { index: result, distance }.is_on(road)
  }

  if not 0 < index < road.regions.size or road.regions[index].begins_at <= distance { return index }
  region_with(road, distance, index - 1)
}

// Each end of the stretch is in some region, so the places begin at one end and finish at the
// other.
proof fn places_reach_both_ends(
  road: Road,
  interval: Feet,
  point_distances: [Feet],
  low: Feet,
  high: Feet,
  places: [Place],
) {
  require 0 <= low <= high <= road.length and are_ascending(places)
  require every place in places { is_wanted(road, interval, point_distances, low, high, place) }
  require every place: Place {
    if is_wanted(road, interval, point_distances, low, high, place) { places.has(place) }
  }

  claim places.size > 0 and places[0].distance == low and places[places.size - 1].distance == high

  prove places.has(Place { index: region_with(road, low, road.regions.size - 1), distance: low })
  prove places.has(Place { index: region_with(road, high, road.regions.size - 1), distance: high })
}

proof fn wanted_is_due(
  road: Road,
  interval: Feet,
  points: [NamedPoint],
  point_distances: [Feet],
  from_at: Feet,
  to_at: Feet,
) {
  require 0 <= from_at <= road.length and 0 <= to_at <= road.length
  require every distance: Feet {
    point_distances.has(distance) == any point in points { road.names(point.label, distance) }
  }

  claim every place: Place {
    is_wanted(road, interval, point_distances, min(from_at, to_at), max(from_at, to_at), place)
      == place.is_due(road, interval, points, from_at, to_at)
  }
}

proof fn run_is_sum_of_steps(rows: [Row], count: Int) {
  require are_measured(rows) and are_in_order(rows) and 0 < count <= rows.size

  decreases count

  claim rows[..count].sum(row => row.step.units) == rows[count - 1].run.units

  if count > 1 { run_is_sum_of_steps(rows, count - 1) }
}

proof fn wanted_are_too_many(
  road: Road,
  interval: Feet,
  points: [NamedPoint],
  point_distances: [Feet],
  from_at: Feet,
  to_at: Feet,
  places: [Place],
) {
  require 0 <= from_at <= road.length and 0 <= to_at <= road.length
  require every distance in point_distances {
    any point in points { road.names(point.label, distance) }
  }

  require places.size > 1_000_000 and are_ascending(places)
  require every place in places {
    is_wanted(road, interval, point_distances, min(from_at, to_at), max(from_at, to_at), place)
  }

  claim is_too_long(road, interval, points, from_at, to_at)
}
