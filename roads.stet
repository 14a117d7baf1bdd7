// A road, and how one is made from its start, length and equations. The rest of this module's code
// is in roads/.

pub module

must not panic

part roads/equations, roads/conversions, roads/messages
part specs/roads, laws/roads, lemmas/roads

import ./stations { Feet, Label, Mark, RegionNumber, Station, spells_label, spells_station }

// A stretch of road with no equation inside it. It includes both of its ends, so the point at an
// equation is in the region behind it and in the one ahead.
pub data Region { begins_at: Feet, ends_at: Feet, first: Station, last: Station }
  where 0 <= begins_at <= ends_at and last.feet - first.feet == ends_at - begins_at

// Region Rn is `regions[n - 1]`.
pub type Road { pub readonly length: Feet, pub readonly regions: List<Region> }
  // The regions cover the whole road, end to end.
  claim @regions.size > 0
  claim @regions[0].begins_at == 0 and @regions[@regions.size - 1].ends_at == @length
  claim every i in 1..@regions.size { @regions[i].begins_at == @regions[i - 1].ends_at }

// Why there's no road with some start, length and equations.
pub type BadRoad =
  | negative_length
  | equation_too_early(equation: Equation, region: RegionNumber, first: Station)
  | equation_past_end(equation: Equation)
  | last_station_too_large

// Takes the equations in the order that they're met along the road. They can't be sorted here,
// because after an overlap a later equation may have a lower station.
pub fn Road.new(start: Station, length: Feet, equations: [Equation]) -> Road fails BadRoad {
  claim succeeds == is_road(start, length, equations)
  claim if succeeds { result.length == length and result.regions[0].first == start }
  claim if succeeds { are_divided_by(result.regions, equations) }
  claim if fails BadRoad(reason) { is_bad_road_reason(start, length, equations, reason) }

  if length < 0 { fail BadRoad.negative_length }

  var regions = List<Region>(), begins_at = Feet(0), first = start
  for index, equation in equations {
    // The region that's being built begins just after the equations that have been passed.
    invariant first == station_after(start, equations, index)
    invariant begins_at.units == units_through(start, equations, index)

    if equation.back.feet < first.feet {
      fail BadRoad.equation_too_early(equation, index + 1, first)
    }

    // A region that's too long for Feet is longer than any road.
    region_length =
      equation.back.feet.checked_sub(first.feet) else fail BadRoad.equation_past_end(equation)
    if region_length > length - begins_at { fail BadRoad.equation_past_end(equation) }

    ends_at = begins_at + region_length
    regions.push(Region { begins_at, ends_at, first, last: equation.back })
    begins_at = ends_at
    first = equation.ahead
  }

  last_feet = first.feet.checked_add(length - begins_at) else fail BadRoad.last_station_too_large
  regions.push(Region { begins_at, ends_at: length, first, last: Station { feet: last_feet } })
  Road { length, regions }
}
