// The lemmas behind the claims about roads.

part of roads

proof fn station_is_trimmed(text: [u8], station: Station) {
  require spells_station(text, station)

  claim text.trim() == text
}

proof fn sides_are_read_as_spelled(text: Str, at: Int, equation: Equation) {
  require text.find('=') == at

  claim (Equation.read(text) == equation)
    == are_sides(text[..at].trim(), text[at + 1..].trim(), equation)

  (left, right) = (text[..at].trim(), text[at + 1..].trim())
  side_is_read_as_spelled(left, equation.back)
  side_is_read_as_spelled(left, equation.ahead)
  side_is_read_as_spelled(right, equation.back)
  side_is_read_as_spelled(right, equation.ahead)
}

proof fn side_is_read_as_spelled(side: Str, station: Station) {
  spec back = Label { station, mark: :back }
  spec ahead = Label { station, mark: :ahead }
  claim (Label.read(side) == Label { station }) == spells_station(side, station)
  claim (Label.read(side) == back) == spells_label(side, back)
  claim (Label.read(side) == ahead) == spells_label(side, ahead)

  stations.label_is_read_as_spelled(side, Label { station })  // A side is a label with no mark,
  stations.label_is_read_as_spelled(side, back)               // or with BK,
  stations.label_is_read_as_spelled(side, ahead)              // or with AH.
}

proof fn left_side_has_no_equals(left: [u8], right: [u8], equation: Equation) {
  require are_sides(left, right, equation)

  claim not left.has('=')
}

proof fn candidate_is_one_line(candidate: Candidate) {
  claim not "  {candidate.label} at {candidate.distance} ft".has('\n')
}

// Each of `lines` begins with its line break, and has no other.
proof fn joined_lines_split(heading: [u8], lines: [[u8]]) {
  require not heading.has('\n')
  require every line in lines {
    line.size > 0 and line[0] == '\n' and not line[1..].has('\n')
  }

  decreases lines.size

  spec parts = (heading + lines.join("")).parts('\n')
  claim parts.size == lines.size + 1 and parts[0] == heading
  claim every i, line in lines { parts[i + 1] == line[1..] }

  if lines.last() is some(last) {
    earlier = lines[..lines.size - 1]
    joined_lines_split(heading, earlier)
    parts_join(heading + earlier.join(""), '\n', last[1..])
  }
}
