fn station(text: Str) -> Station { Station.read(text) else panic("{text} isn't a station") }

fn road_of(start: Str, length: Feet, equations: Str) -> Road {
  parsed = equations.words().map(text => Equation.read(text) else panic("{text} isn't an equation"))
  Road(station(start), length, parsed)
}

// It has a gap from 20+00 to 25+00, and then an overlap from 38+00 to 40+00.
fn sample_road() -> Road { road_of("10+00", 4000, "20+00=25+00 40+00=38+00") }

fn outline(road: Road) -> List<Text> {
  road.regions.map(region => "{region.first} to {region.last} at {region.begins_at}")
}

test "an equation is written as its back and ahead stations" {
  expect Equation.read(each("20+00=25+00", "20+00 = 25+00"))
    == Equation { back: station("20+00"), ahead: station("25+00") }
  expect Equation.read(each("20+00", "20+00=", "=25+00", "1+00=2+00=3+00", "2000=2500")) is none
}

test "a printed equation reads back as itself" (equation: Equation) {
  expect Equation.read("{equation}") == equation
}

test "a road with no equations is one region" {
  expect outline(road_of("-0+50", 200.25, "")) == ["-0+50.00 to 1+50.25 at 0.00"]
}

test "each equation ends one region and begins the next" {
  expect outline(sample_road()) == [
    "10+00.00 to 20+00.00 at 0.00",
    "25+00.00 to 40+00.00 at 1000.00",
    "38+00.00 to 53+00.00 at 2500.00",
  ]
}

test "equations may be at the road's ends, or share a point" {
  expect outline(road_of("1+00", 100, "1+00=5+00 5+00=7+00 8+00=0+00")) == [
    "1+00.00 to 1+00.00 at 0.00",
    "5+00.00 to 5+00.00 at 0.00",
    "7+00.00 to 8+00.00 at 0.00",
    "0+00.00 to 0+00.00 at 100.00",
  ]
}

test "an equation that the road never reaches is refused" {
  expect road_of("10+00", 4000, "9+99.99=25+00") fails :equation_too_early(_, 1, _)
  expect road_of("10+00", 4000, "20+00=25+00 22+00=30+00") fails :equation_too_early(_, 2, _)
  expect road_of("10+00", 4000, "50+00.01=25+00") fails :equation_past_end(_)
  expect road_of("10+00", 4000, "20+00=0+00 30+00.01=0+00") fails :equation_past_end(_)
}

test "a negative length is refused" { expect road_of("0+00", -0.01, "") fails :negative_length }

test "numbers that are too large are refused, and don't wrap" {
  largest = Feet.units(Int.max_value())
  expect road_of("0+00", largest, "").regions[0].last.feet == largest
  expect road_of("0+00.01", largest, "") fails :last_station_too_large
  expect road_of("-0+01", largest, "922337203685477+58.07=0+00") fails :equation_past_end(_)
}

fn label_at(road: Road, distance: Feet) -> Text { "{road.to_station(distance)}" }

test "a distance becomes a station and its region" {
  road = sample_road()
  expect label_at(road, 0) == "10+00.00 R1"
  expect label_at(road, 250.5) == "12+50.50 R1"
  expect label_at(road, 2400) == "39+00.00 R2"
  expect label_at(road, 2600) == "39+00.00 R3"
  expect label_at(road, 4000) == "53+00.00 R3"
}

test "the point at an equation gets the ahead station" {
  road = sample_road()
  expect label_at(road, 999.99) == "19+99.99 R1"
  expect label_at(road, 1000) == "25+00.00 R2"
  expect label_at(road, 2499.99) == "39+99.99 R2"
  expect label_at(road, 2500) == "38+00.00 R3"
  expect label_at(road_of("1+00", 100, "1+00=5+00 5+00=7+00"), 0) == "7+00.00 R3"
}

test "a distance beyond either end is refused" {
  expect sample_road().to_station(each(-0.01, 4000.01)) fails OffRoad { .. }
}
