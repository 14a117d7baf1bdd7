// The terms that the claims about a staking list are written in. Some look like copies of the code.
// They have to stay separate from it, or one slip would change both.

part of staking

// Which rows a list has

// Whether an end of the stretch is at `distance`, if it's given as `label` or left to `otherwise`.
pub spec fn is_end(road: Road, label: Label?, otherwise: Feet, distance: Feet) -> Bool {
  if label is some(given) { road.names(given, distance) } else { distance == otherwise }
}

pub spec fn Place.is_on(self, road: Road) -> Bool {
  0 <= @index < road.regions.size
    and road.regions[@index].begins_at <= @distance <= road.regions[@index].ends_at
}

pub spec fn Place.is_back(self, road: Road) -> Bool {
  0 <= @index < road.regions.size - 1 and @distance == road.regions[@index].ends_at
}

pub spec fn Place.is_ahead(self, road: Road) -> Bool {
  0 < @index < road.regions.size and @distance == road.regions[@index].begins_at
}

// Whether the station that a region has at `distance` is a whole multiple of `interval`.
pub spec fn is_even(region: Region, interval: Feet, distance: Feet) -> Bool {
  interval > 0
    and (region.first.feet.units + distance.units - region.begins_at.units).floor_mod(
      interval.units
    ) == 0
}

// Whether a place is due a row, in the stretch between the distances `from_at` and `to_at`.
pub spec fn Place.is_due(
  self,
  road: Road,
  interval: Feet,
  points: [NamedPoint],
  from_at: Feet,
  to_at: Feet,
) -> Bool {
  @is_on(road)
    and (from_at <= @distance <= to_at or to_at <= @distance <= from_at)
    and (@distance == from_at
      or @distance == to_at
      or is_even(road.regions[@index], interval, @distance)
      or @is_back(road)
      or @is_ahead(road)
      or any point in points { road.names(point.label, @distance) })
}

// The order along the road, which goes by region at one point. No place is before itself.
pub spec fn Place.is_before(self, other: Place) -> Bool {
  @distance < other.distance or @distance == other.distance and @index < other.index
}

pub spec fn are_ascending(places: [Place]) -> Bool {
  every i in 0..places.size {
    every j in i + 1..places.size { places[i].is_before(places[j]) }
  }
}

pub spec fn Row.place(self) -> Place {
  Place { index: (@label.region else 0) - 1, distance: @distance }
}

// Whether the rows are just those that are due between the first and the last of them.
pub spec fn has_due_rows(road: Road, interval: Feet, points: [NamedPoint], rows: [Row]) -> Bool {
  rows.size > 0 and every place: Place {
    place.is_due(road, interval, points, rows[0].distance, rows[rows.size - 1].distance)
      == any row in rows { row.place() == place }
  }
}

// Whether the rows go along the road, or in just the reverse order if they end further back.
pub spec fn are_in_order(rows: [Row]) -> Bool {
  every i in 0..rows.size {
    every j in i + 1..rows.size {
      if rows[0].distance <= rows[rows.size - 1].distance {
        rows[i].place().is_before(rows[j].place())
      } else {
        rows[j].place().is_before(rows[i].place())
      }
    }
  }
}

// Whether a row has the station and the equation marks of its place.
pub spec fn Row.is_true(self, road: Road) -> Bool {
  @label.region is not none
    and road.names(@label, @distance)
    and @is_back == @place().is_back(road)
    and @is_ahead == @place().is_ahead(road)
}

pub spec fn names_at(road: Road, points: [NamedPoint], distance: Feet) -> [Name] {
  points.filter(point => road.names(point.label, distance)).map(point => point.name)
}

// Whether each step is the length from the row before, and each run the length from the first.
pub spec fn are_measured(rows: [Row]) -> Bool {
  every i, row in rows {
    row.step.units == (row.distance.units - rows[max(i - 1, 0)].distance.units).abs()
      and row.run.units == (row.distance.units - rows[0].distance.units).abs()
  }
}

// Why a list may be refused

// Whether a label names just one point, so that `to_distance` accepts it.
pub spec fn converts(road: Road, label: Label) -> Bool {
  any distance: Feet {
    road.names(label, distance) and every other: Feet {
      if road.names(label, other) { other == distance }
    }
  }
}

pub spec fn is_refused(road: Road, label: Label?, refusal: Refusal) -> Bool {
  label is some(given) and not converts(road, given) and road.is_reason(given, refusal)
}

// Whether over a million different places are due between the distances `from_at` and `to_at`. The
// limit is written out to keep it independent of `max_rows`.
pub spec fn is_too_long(
  road: Road,
  interval: Feet,
  points: [NamedPoint],
  from_at: Feet,
  to_at: Feet,
) -> Bool {
  any places: [Place] {
    places.size > 1_000_000
      and are_ascending(places)
      and every place in places { place.is_due(road, interval, points, from_at, to_at) }
  }
}

pub spec fn Problem.is_true(
  self,
  road: Road,
  interval: Feet,
  from: Label?,
  to: Label?,
  points: [NamedPoint],
) -> Bool {
  match self {
    :interval_not_above_zero => interval <= 0
    :refused_from(refusal) => is_refused(road, from, refusal)
    :refused_to(refusal) => is_refused(road, to, refusal)
    :refused_point(index, refusal) =>
      0 <= index < points.size and is_refused(road, points[index].label, refusal)
    :too_many_rows => any from_at: Feet, to_at: Feet {
      is_end(road, from, 0, from_at)
        and is_end(road, to, road.length, to_at)
        and is_too_long(road, interval, points, from_at, to_at)
    }
  }
}

// Whether each point that doesn't convert is among the problems.
pub spec fn has_bad_points(road: Road, points: [NamedPoint], problems: [Problem]) -> Bool {
  every i, point in points {
    converts(road, point.label)
      or any problem in problems { problem is :refused_point(index, _) and index == i }
  }
}

// What the search for places has to find

spec fn is_stop(region: Region, interval: Feet, point_distances: [Feet], distance: Feet) -> Bool {
  is_even(region, interval, distance) or point_distances.has(distance)
}

// `Place.is_due`, in the terms that `find_places` has.
spec fn is_wanted(
  road: Road,
  interval: Feet,
  point_distances: [Feet],
  low: Feet,
  high: Feet,
  place: Place,
) -> Bool {
  place.is_on(road)
    and low <= place.distance <= high
    and (place.distance == max(road.regions[place.index].begins_at, low)
      or place.distance == min(road.regions[place.index].ends_at, high)
      or is_stop(road.regions[place.index], interval, point_distances, place.distance))
}
