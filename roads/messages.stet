// The wording of each reason for refusing a road, a distance or a station.

part of roads

pub BadRoad is Shown {
  fn text(self) -> Text {
    match self {
      :negative_length => "a road's length can't be negative"
      :equation_too_early(equation, region, first) =>
        "equation {equation} is never reached: it has to end R{region}, which begins at {first}"
      :equation_past_end(equation) => "equation {equation} is never reached: the road ends first"
      :last_station_too_large => "the station at the road's end is too large to hold"
    }
  }
}

pub OffRoad is Shown {
  fn text(self) -> Text {
    "{@distance} ft is off the road, which runs from 0.00 to {@length} ft"
  }
}

pub Refusal is Shown {
  fn text(self) -> Text {
    match self {
      :ambiguous(station, candidates) => list_candidates(Label { station }, candidates)
      :in_gap(station, equation) => "{station} is in the gap left by equation {equation}"
      :before_start(station, start) => "{station} is before the road's start at {start}"
      :past_end(station, end) => "{station} is past the road's end at {end}"
      :outside_region(station, number, region) =>
        "{station} isn't in R{number}, which runs from {region.first} to {region.last}"
      :no_such_region(number, last) => "there's no R{number}: the road ends in R{last}"
      :not_spanned(station, mark) => "no equation spans {station}, so it can't be marked {mark}"
      :ambiguous_mark(station, mark, candidates) =>
        list_candidates(Label { station, mark }, candidates)
    }
  }
}

fn list_candidates(label: Label, candidates: [Candidate]) -> Text {
  claim lists(result, label, candidates)

  heading = "{label} names {candidates.size} points, so it needs a region:"
  lines = candidates.map(candidate => "\n  {candidate.label} at {candidate.distance} ft")
  proof {
    prove every i, candidate in candidates {
      lines[i].bytes == "\n" + "  {candidate.label} at {candidate.distance} ft"
        and not "  {candidate.label} at {candidate.distance} ft".has('\n')
    } by {
      candidate_is_one_line(candidate)
    }

    joined_lines_split(heading, lines)
  }

  heading + lines.join("")
}
