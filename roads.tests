import ./tests/samples { gap, label, sample_road, station }

fn read_road(start: Str, length: Feet, equations: Str) -> Road {
  parsed = equations.words().map(text => Equation.read(text) else panic("{text} isn't an equation"))
  Road(Station.read(start) else panic("{start} isn't a station"), length, parsed)
}

fn outline(road: Road) -> List<Text> {
  road.regions.map(region => "{region.first} to {region.last} at {region.begins_at}")
}

test "an equation is written as its back and ahead stations" {
  expect Equation.read(each("20+00=25+00", "20+00 = 25+00")) == gap()
  expect Equation.read(each("20+00", "20+00=", "=25+00", "1+00=2+00=3+00", "2000=2500")) is none
  expect Equation.read(each("20+00 BK=25+00", "20+00=25+00AH")) is none
}

test "the back station is on the left" (back: Station, ahead: Station) {
  expect Equation.read("{back}{each("=", " = ", "\t=")}{ahead}") == Equation { back, ahead }
  expect "{Equation { back, ahead }}" == "{back}={ahead}"
}

test "a marked equation is the same as one that's back side first without marks" (
  back: Station,
  ahead: Station,
) {
  (space, equals) = (each(" ", ""), each("=", " = ", "\t="))
  expect Equation.read("{back}{space}BK{equals}{ahead}{space}AH") == Equation { back, ahead }
  expect Equation.read("{ahead}{space}AH{equals}{back}{space}BK") == Equation { back, ahead }
}

test "an equation has both marks or neither, and no region" {
  endings = ["", " BK", " AH", " bk", " ah", " R1", " R1 BK", " AH BK"]
  (left, right) = (each(endings), each(endings))
  is_readable = [("", ""), (" BK", " AH"), (" AH", " BK")].has((left, right))
  expect (Equation.read("20+00{left}=25+00{right}") is not none) == is_readable
}

test "a printed equation reads back as itself" (equation: Equation) {
  expect Equation.read("{equation}") == equation
}

test "a road with no equations is one region" {
  expect outline(read_road("-0+50", 200.25, "")) == ["-0+50.00 to 1+50.25 at 0.00"]
}

test "each equation ends one region and begins the next" {
  expect outline(sample_road()) == [
    "10+00.00 to 20+00.00 at 0.00",
    "25+00.00 to 40+00.00 at 1000.00",
    "38+00.00 to 53+00.00 at 2500.00",
  ]
}

test "equations may be at the road's ends, or share a point" {
  expect outline(read_road("1+00", 100, "1+00=5+00 5+00=7+00 8+00=0+00")) == [
    "1+00.00 to 1+00.00 at 0.00",
    "5+00.00 to 5+00.00 at 0.00",
    "7+00.00 to 8+00.00 at 0.00",
    "0+00.00 to 0+00.00 at 100.00",
  ]
}

test "an equation that the road never reaches is refused" {
  expect read_road("10+00", 4000, "9+99.99=25+00") fails :equation_too_early(_, 1, _)
  expect read_road("10+00", 4000, "20+00=25+00 22+00=30+00") fails :equation_too_early(_, 2, _)
  expect read_road("10+00", 4000, "50+00.01=25+00") fails :equation_past_end(_)
  expect read_road("10+00", 4000, "20+00=0+00 30+00.01=0+00") fails :equation_past_end(_)
}

test "a negative length is refused" { expect read_road("0+00", -0.01, "") fails :negative_length }

test "numbers that are too large are refused, and don't wrap" {
  largest = Feet.units(Int.max_value())
  expect read_road("0+00", largest, "").regions[0].last.feet == largest
  expect read_road("0+00.01", largest, "") fails :last_station_too_large
  expect read_road("-0+01", largest, "922337203685477+58.07=0+00") fails :equation_past_end(_)
}

fn label_at(road: Road, distance: Feet) -> Text { "{road.to_station(distance)}" }

test "a distance becomes a station and its region" {
  road = sample_road()
  expect label_at(road, 0) == "10+00.00 R1"
  expect label_at(road, 250.5) == "12+50.50 R1"
  expect label_at(road, 2400) == "39+00.00 R2"
  expect label_at(road, 2600) == "39+00.00 R3"
  expect label_at(road, 4000) == "53+00.00 R3"
}

test "the point at an equation gets the ahead station" {
  road = sample_road()
  expect label_at(road, 999.99) == "19+99.99 R1"
  expect label_at(road, 1000) == "25+00.00 R2"
  expect label_at(road, 2499.99) == "39+99.99 R2"
  expect label_at(road, 2500) == "38+00.00 R3"
  expect label_at(read_road("1+00", 100, "1+00=5+00 5+00=7+00"), 0) == "7+00.00 R3"
}

test "a distance beyond either end is refused" {
  expect sample_road().to_station(each(-0.01, 4000.01)) fails OffRoad { .. }
}

// Returns the distance, or the message that refuses it.
fn answer(road: Road, text: Str) -> Text {
  asked = Label.read(text) else panic("{text} isn't a label")
  distance = road.to_distance(asked) catch refusal { return "{refusal}" }
  "{distance}"
}

test "a station that names one point needs no region" {
  road = sample_road()
  expect answer(road, each("10+00", "10+00 R1")) == "0.00"
  expect answer(road, "37+99.99") == "2299.99"
  expect answer(road, "40+00.01") == "2700.01"
  expect answer(road, "53+00") == "4000.00"
}

test "both edges of a gap name the equation's point" {
  expect answer(sample_road(), each("20+00", "20+00 R1", "25+00", "25+00 R2")) == "1000.00"
}

test "a station in an overlap needs its region" {
  road = sample_road()
  expect answer(road, "39+00") == """
    39+00.00 names 2 points, so it needs a region:
      39+00.00 R2 at 2400.00 ft
      39+00.00 R3 at 2600.00 ft
    """
  expect answer(road, "39+00 R2") == "2400.00"
  expect answer(road, "39+00 R3") == "2600.00"
}

test "the edges of an overlap are repeated too" {
  road = sample_road()
  expect road.to_distance(each(label(3800), label(4000))) fails :ambiguous(_, _)
  expect answer(road, each("40+00 R2", "38+00 R3")) == "2500.00"
}

test "an equation that changes nothing doesn't make its station ambiguous" {
  expect answer(read_road("0+00", 300, "1+00=1+00"), each("1+00", "1+00 R1", "1+00 R2")) == "100.00"
}

test "every point is listed once, however far apart its regions are" {
  road = read_road("0+00", 900, "1+00=1+00 2+00=9+00 10+00=0+00 2+00=0+50")
  expect answer(road, "1+00") == """
    1+00.00 names 3 points, so it needs a region:
      1+00.00 R1 at 100.00 ft
      1+00.00 R4 at 400.00 ft
      1+00.00 R5 at 550.00 ft
    """
}

test "a station in a gap or beyond an end is refused" {
  road = sample_road()
  expect answer(road, "20+00.01") == "20+00.01 is in the gap left by equation 20+00.00=25+00.00"
  expect answer(road, "24+99.99") == "24+99.99 is in the gap left by equation 20+00.00=25+00.00"
  expect answer(road, "9+99.99") == "9+99.99 is before the road's start at 10+00.00"
  expect answer(road, "53+00.01") == "53+00.01 is past the road's end at 53+00.00"
}

test "a wrong region is refused, even if another region has the station" {
  road = sample_road()
  expect answer(road, "12+00 R2") == "12+00.00 isn't in R2, which runs from 25+00.00 to 40+00.00"
  expect answer(road, "22+00 R1") == "22+00.00 isn't in R1, which runs from 10+00.00 to 20+00.00"
  expect answer(road, "12+00 R4") == "there's no R4: the road ends in R3"
}

test "a later region can use stations from a gap, or from below the start" {
  road = read_road("10+00", 3200, "20+00=25+00 30+00=5+00")
  expect answer(road, "6+00") == "1600.00"
  expect answer(road, "21+00") == "3100.00"
  expect answer(road, "23+00") == "23+00.00 is in the gap left by equation 20+00.00=25+00.00"
}

test "a refusal names the station's own gap, on a road that has several" {
  road = read_road("0+00", 400, "1+00=2+00 3+00=4+00 5+00=6+00")
  expect answer(road, "1+50") == "1+50.00 is in the gap left by equation 1+00.00=2+00.00"
  expect answer(road, "3+50") == "3+50.00 is in the gap left by equation 3+00.00=4+00.00"
  expect answer(road, "5+50") == "5+50.00 is in the gap left by equation 5+00.00=6+00.00"
}

test "of several true reasons, the first gap is given, and then the start" {
  two_gaps = read_road("0+00", 400, "1+00=5+00 6+00=1+00 2+00=4+00")
  expect answer(two_gaps, "3+00") == "3+00.00 is in the gap left by equation 1+00.00=5+00.00"

  // This road ends at 4+00, below its start. So 4+00.01 is beyond both ends, and 2+00 is both
  // before the start and in a gap.
  backward = read_road("10+00", 300, "11+00=0+00 1+00=3+00")
  expect answer(backward, "4+00.01") == "4+00.01 is before the road's start at 10+00.00"
  expect answer(backward, "2+00") == "2+00.00 is in the gap left by equation 1+00.00=3+00.00"
}

// Three regions have 9+00, and both equations span it.
fn twice_overlapped() -> Road { read_road("0+00", 1600, "10+00=8+00 11+00=8+50") }

fn points_of(road: Road, feet: Feet, mark: Mark) -> List<Text> {
  road.candidates(station(feet), mark).map(it => "{it.label} at {it.distance}")
}

test "a mark leaves the point on its side of the equation that spans the station" {
  road = sample_road()
  expect points_of(road, 3900, :back) == ["39+00.00 R2 at 2400.00"]
  expect points_of(road, 3900, :ahead) == ["39+00.00 R3 at 2600.00"]
  expect points_of(road, 2000, :back) == ["20+00.00 R1 at 1000.00"]
  expect points_of(road, each(2000, 2200, 1250, 4000.01), :ahead).is_empty()
}

test "a mark leaves a point for each equation that spans the station" {
  road = twice_overlapped()
  expect points_of(road, 900, :back) == ["9+00.00 R1 at 900.00", "9+00.00 R2 at 1100.00"]
  expect points_of(road, 900, :ahead) == ["9+00.00 R2 at 1100.00", "9+00.00 R3 at 1350.00"]
}

test "a marked station at an equation names that equation's point" {
  road = sample_road()
  expect answer(road, each("20+00 BK", "25+00 AH")) == "1000.00"
  expect answer(road, each("40+00 BK", "38+00AH")) == "2500.00"
}

test "a mark picks one side of an overlap" {
  road = sample_road()
  expect answer(road, "39+00 BK") == "2400.00"
  expect answer(road, "39+00 AH") == "2600.00"
  expect answer(road, "38+00 BK") == "2300.00"
  expect answer(road, "40+00 AH") == "2700.00"
}

test "a mark is refused where no equation spans its station" {
  road = sample_road()
  expect answer(road, "12+50 BK") == "no equation spans 12+50.00, so it can't be marked BK"
  expect answer(road, "37+99.99 BK") == "no equation spans 37+99.99, so it can't be marked BK"
  expect answer(road, "40+00.01 AH") == "no equation spans 40+00.01, so it can't be marked AH"
  expect answer(read_road("0+00", 100, ""), "0+00 AH")
    == "no equation spans 0+00.00, so it can't be marked AH"
}

test "a mark is refused if the region on its side doesn't have the station" {
  road = sample_road()
  expect answer(road, "22+00 BK") == "22+00.00 isn't in R1, which runs from 10+00.00 to 20+00.00"
  expect answer(road, "25+00 BK") == "25+00.00 isn't in R1, which runs from 10+00.00 to 20+00.00"
  expect answer(road, "20+00 AH") == "20+00.00 isn't in R2, which runs from 25+00.00 to 40+00.00"
}

test "a road may end inside an overlap" {
  road = read_road("0+00", 1050, "10+00=8+00")
  expect answer(road, "9+00 BK") == "900.00"
  expect answer(road, "8+50 AH") == "1050.00"
  expect answer(road, "9+00 AH") == "9+00.00 isn't in R2, which runs from 8+00.00 to 8+50.00"
}

test "a mark that leaves several points is refused, and lists just those" {
  expect answer(twice_overlapped(), "9+00 AH") == """
    9+00.00 AH names 2 points, so it needs a region:
      9+00.00 R2 at 1100.00 ft
      9+00.00 R3 at 1350.00 ft
    """

  // Even an equation's own station isn't taken for that equation's point, if another spans it too.
  expect answer(twice_overlapped(), "10+00 BK") == """
    10+00.00 BK names 2 points, so it needs a region:
      10+00.00 R1 at 1000.00 ft
      10+00.00 R2 at 1200.00 ft
    """
}

test "a mark that leaves one point is accepted, however many equations span its station" {
  expect answer(read_road("0+00", 300, "1+00=1+00 1+00=1+00"), each("1+00 BK", "1+00 AH"))
    == "100.00"

  // The first equation skips 23+00, and the second goes back over it.
  road = read_road("10+00", 2000, "20+00=25+00 30+00=22+00")
  expect answer(road, "23+00 AH") == "1600.00"
  expect answer(road, "23+00 BK") == "23+00.00 isn't in R1, which runs from 10+00.00 to 20+00.00"
}
