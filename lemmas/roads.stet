// The lemmas behind the claims in roads.stet.

part of roads

proof fn station_is_trimmed(text: [u8], station: Station) {
  require spells_station(text, station)

  claim text.trim() == text
}

proof fn candidate_is_one_line(candidate: Candidate) {
  claim not "  {candidate.label} at {candidate.distance} ft".has('\n')
}

// Each of `lines` begins with its line break, and has no other.
proof fn joined_lines_split(heading: [u8], lines: [[u8]]) {
  require not heading.has('\n')
  require every line in lines {
    line.size > 0 and line[0] == '\n' and not line[1..].has('\n')
  }

  decreases lines.size

  spec parts = (heading + lines.join("")).parts('\n')
  claim parts.size == lines.size + 1 and parts[0] == heading
  claim every i, line in lines { parts[i + 1] == line[1..] }

  if lines.last() is some(last) {
    earlier = lines[..lines.size - 1]
    joined_lines_split(heading, earlier)
    parts_join(heading + earlier.join(""), '\n', last[1..])
  }
}
