// Uses each call, field and failure that the library offers. These imports are by name, so this
// file sees only what another project would, and stops compiling if any of it is out of reach.
import roads { BadRoad, Candidate, Equation, OffRoad, Refusal, Region, Road }
import staking { NamedPoint, NoList, Problem, Row }
import stations { Label, Mark, Station }
import ./samples { gap, label, overlap, sample_road, station }

// Returns the whole refusal, so that a test can compare each of its details.
fn refusal_of(asked: Label) -> Refusal? {
  road = sample_road()
  _ = road.to_distance(asked) catch refusal { return refusal }
  none
}

fn second_region() -> Region {
  Region { begins_at: 1000, ends_at: 2500, first: station(2500), last: station(4000) }
}

test "a caller can read and print the notation" {
  expect Station.read("12+50") == station(1250)
  expect Label.read("12+50 R2") == label(1250, 2)
  expect Equation.read("20+00=25+00") == gap()
  expect "{station(1250)}, {label(1250, 2)}, {gap()}" == "12+50.00, 12+50.00 R2, 20+00.00=25+00.00"
}

test "a caller can look at a road, and convert both ways" {
  road = sample_road()
  expect road.length == 4000 and road.regions[1] == second_region()
  expect road.to_station(2600) == label(3900, 3)
  expect road.to_distance(label(3900, 3)) == 2600
}

test "a caller's road may have the same equation twice" {
  twice = Equation { back: station(1000), ahead: station(800) }
  expect Road(station(0), 3000, [twice, twice]).to_distance(label(1500)) == 1900
}

test "a caller gets the candidates, with or without a refusal" {
  candidates: List<Candidate> = [
    Candidate { label: label(3900, 2), distance: 2400 },
    Candidate { label: label(3900, 3), distance: 2600 },
  ]

  expect sample_road().candidates(station(3900)) == candidates
  expect refusal_of(label(3900)) == :ambiguous(station(3900), candidates)
}

test "a caller gets the details of each other refusal" {
  expect refusal_of(label(2200)) == :in_gap(station(2200), gap())
  expect refusal_of(label(900)) == :before_start(station(900), station(1000))
  expect refusal_of(label(5400)) == :past_end(station(5400), station(5300))
  expect refusal_of(label(1200, 2)) == :outside_region(station(1200), 2, second_region())
  expect refusal_of(label(1200, 4)) == :no_such_region(4, 3)
  expect sample_road().to_station(4001) fails OffRoad { distance: 4001, length: 4000 }
  expect Road(station(1000), 999, [gap()]) fails BadRoad(reason)
    and reason == :equation_past_end(gap())
}

test "a caller can read, print and convert a marked station" {
  marked = Label { station: station(3900), mark: Mark.back }
  expect Label.read("39+00BK") == marked
  expect "{marked}" == "39+00.00 BK"
  expect Label.read("39+00.00 BK") == marked
  expect sample_road().to_distance(marked) == 2400
}

test "a caller can read a marked equation, which prints back side first" {
  written = each("25+00 AH = 20+00 BK", "20+00 BK = 25+00 AH", "25+00AH=20+00BK")
  expect Equation.read(written) is some(equation) and "{equation}" == "20+00.00=25+00.00"
}

test "a caller gets the details of a marked station's refusal" {
  expect refusal_of(Label { station: station(1250), mark: :back })
    == :not_spanned(station(1250), :back)
  expect refusal_of(Label { station: station(2000), mark: :ahead })
    == :outside_region(station(2000), 2, second_region())

  road = Road(station(1000), 4000, [gap(), overlap(), overlap()])
  candidates = road.candidates(station(3900), :ahead)
  expect candidates.map(it => it.label) == [label(3900, 3), label(3900, 4)]
  expect road.to_distance(Label { station: station(3900), mark: :ahead }) fails Refusal(refusal)
    and refusal == :ambiguous_mark(station(3900), :ahead, candidates)
}

test "a caller gets a staking list, from values in place of a file" {
  points = [NamedPoint { label: label(3800, 3), name: "Nail" }]
  rows = staking.stake(sample_road(), 100, from: label(3950, 2), to: label(3850, 3), points: points)

  expect rows.map(row => row.label)
    == [label(3950, 2), label(4000, 2), label(3800, 3), label(3850, 3)]
  expect rows[2] == Row {
    label: label(3800, 3),
    distance: 2500,
    step: 0,
    run: 50,
    is_back: false,
    is_ahead: true,
    names: ["Nail"],
  }
}

test "a caller gets each problem that stops a staking list" {
  points = [NamedPoint { label: label(2200), name: "Inlet" }]
  problems: List<Problem> = [
    :interval_not_above_zero,
    :refused_point(0, :in_gap(station(2200), gap())),
  ]

  message = """
    the interval has to be above zero
    point 1: 22+00.00 is in the gap left by equation 20+00.00=25+00.00
    """
  expect staking.stake(sample_road(), 0, points: points) fails NoList(no_list)
    and no_list.problems == problems
    and "{no_list}" == message
}

test "a printed staking refusal says what each reason is about" {
  points = [
    NamedPoint { label: label(1250), name: "Culvert" },
    NamedPoint { label: label(3900, 9), name: "Inlet" },
  ]

  message = """
    from: 22+00.00 is in the gap left by equation 20+00.00=25+00.00
    to: there's no R9: the road ends in R3
    point 2: there's no R9: the road ends in R3
    """
  expect staking.stake(sample_road(), 100, label(2200), label(4000, 9), points) fails NoList(
    no_list
  ) and "{no_list}" == message
}
