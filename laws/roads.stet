// What's proved about several calls together, such as a round trip. A claim about one call is at
// the top of its function.

part of roads

// A text is read as the equation that it spells, and is refused if it spells none.
pub proof fn equation_is_read_as_spelled(text: Str, equation: Equation) {
  claim (Equation.read(text) == equation) == spells_equation(text, equation)

  if text.find('=') is some(at) { sides_are_read_as_spelled(text, at, equation) }

  // The reader cuts at the first =, and no later one could divide the sides.
  prove every at in 0..text.size {
    if are_sides(text.bytes[..at].trim(), text.bytes[at + 1..].trim(), equation) {
      not text.bytes[..at].has('=')
    }
  } by {
    left_side_has_no_equals(text.bytes[..at].trim(), text.bytes[at + 1..].trim(), equation)
  }
}

// A printed equation has its back station on the left, and reads back as itself.
pub proof fn equation_is_printed_as_spelled(equation: Equation) {
  claim spells_equation("{equation}", equation)
  claim Equation.read("{equation}") == equation

  back = "{equation.back}"
  ahead = "{equation.ahead}"

  stations.station_is_printed_as_spelled(equation.back)   // The left side spells the back station,
  stations.station_is_printed_as_spelled(equation.ahead)  // and the right side the ahead one.
  station_is_trimmed(back, equation.back)
  station_is_trimmed(ahead, equation.ahead)
  equation_is_read_as_spelled("{equation}", equation)
}

// A distance comes back unchanged from its labeled station, even exactly at an equation.
pub proof fn distance_comes_back(road: Road, distance: Feet) {
  require 0 <= distance <= road.length

  claim road.to_distance(road.to_station(distance)) == distance
}

// It also comes back if its label is written down and read again.
pub proof fn written_distance_comes_back(road: Road, distance: Feet) {
  require 0 <= distance <= road.length

  claim Label.read("{road.to_station(distance)}") is some(label)
    and road.to_distance(label) == distance

  stations.label_reads_back(road.to_station(distance))
}

// A marked station gets the same distance or refusal as it does with the region that its mark
// stands for, if that's just one region.
pub proof fn mark_is_as_its_region(road: Road, station: Station, mark: Mark, region: RegionNumber) {
  require every index: Int {
    road.stands_for(station, mark, index) == (index == region - 1)
  }

  claim if road.to_distance(Label { station, region }) fails Refusal(expected) {
    road.to_distance(Label { station, mark }) fails Refusal(refusal) and refusal == expected
  } else {
    road.to_distance(Label { station, mark }) == road.to_distance(Label { station, region })
  }
}

// A mark only chooses among a station's points, so it never sends a crew to one with another
// number.
pub proof fn mark_adds_no_point(road: Road, station: Station, mark: Mark, distance: Feet) {
  require road.to_distance(Label { station, mark }) == distance

  claim road.candidates(station).any(candidate => candidate.distance == distance)
}

// A crew that copies either station of an equation from the plans, with its mark, is sent to that
// equation or else is asked for a region.
pub proof fn marked_equation_is_found(road: Road, index: Int, label: Label) {
  require 0 < index < road.regions.size
  require label == Label { station: road.regions[index - 1].last, mark: :back }
    or label == Label { station: road.regions[index].first, mark: :ahead }

  claim if road.to_distance(label) fails Refusal(refusal) {
    refusal is :ambiguous_mark(_, _, _)
  } else {
    road.to_distance(label) == road.regions[index].begins_at
  }

  // An equation spans its own stations, and each is in the region on its side.
  prove road.names(label, road.regions[index].begins_at)
}

// The message for an ambiguous station has a line for each point that the station names.
pub proof fn message_lists_every_point(road: Road, label: Label) {
  claim if road.to_distance(label) fails Refusal(refusal) and refusal is :ambiguous(_, _) {
    lists("{refusal}", label, road.candidates(label.station))
  }

  claim if road.to_distance(label) fails Refusal(refusal) and refusal is :ambiguous_mark(_, _, _) {
    lists("{refusal}", label, road.candidates(label.station, label.mark))
  }
}

// A crew that copies a label from that message is sent to the distance that's printed beside it.
pub proof fn printed_candidate_converts(road: Road, label: Label, candidate: Candidate) {
  require road.candidates(label.station, label.mark).has(candidate)

  claim Label.read("{candidate.label}") is some(copied)
    and Feet.read("{candidate.distance}") == road.to_distance(copied)

  stations.label_reads_back(candidate.label)
}
