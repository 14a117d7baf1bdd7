// What's proved about reading and printing stations and labels.

part of stations

// A text is read as the station that it spells, and is refused if it spells none.
pub proof fn station_is_read_as_spelled(text: Str, station: Station) {
  claim (Station.read(text) == station) == spells_station(text, station)

  if Station.read(text) == station { read_station_is_spelled(text, station) }
  prove every spelling: Spelling {
    if spelling.is_valid() and spelling.written() == text and spelling.is_worth(station.feet) {
      Station.read(text) == station
    }
  } by {
    spelling_is_read(text, spelling, station)
  }
}

// A printed station reads back as itself.
pub proof fn station_reads_back(station: Station) {
  claim Station.read("{station}") == station

  hundreds = (station.feet.units / 10_000).abs()
  plus = (station.feet.units % 10_000).abs()
  after = zero_padded(plus / 100, 2) + "." + zero_padded(plus % 100, 2)
  number_reads_back(hundreds, 0)
  number_reads_back(plus / 100, 2)
  number_reads_back(plus % 100, 2)
  prove "{station}" == (if station.feet < 0 { "-" } else { "" }) + decimal(hundreds) + "+" + after
  cut_join(decimal(hundreds), '+', after)
  plus_reads_back(after, plus / 100, plus % 100)
}

// A printed station is worth exactly the station, to anyone who reads it by the notation.
pub proof fn station_is_printed_as_spelled(station: Station) {
  claim spells_station("{station}", station)

  station_reads_back(station)
  station_is_read_as_spelled("{station}", station)
}

// A station is written with nothing that could be taken for a separator.
pub proof fn spelled_station_is_plain(text: [u8], station: Station) {
  require spells_station(text, station)

  claim text.size > 0 and every byte in text { byte is '0'..='9' | '-' | '+' | '.' }
}

// A printed label reads back as itself.
pub proof fn label_reads_back(label: Label) {
  claim Label.read("{label}") == label

  station = "{label.station}"
  station_reads_back(label.station)
  station_has_no_region(label.station)
  if label.region is some(region) {
    number_reads_back(region, 0)
    prove "{label}" == station + " " + ['R'] + decimal(region)
  }
}

// A text is read as the label that it spells, and is refused if it spells none. So a region or a
// mark is never dropped, added or taken for another.
pub proof fn label_is_read_as_spelled(text: Str, label: Label) {
  claim (Label.read(text) == label) == spells_label(text, label)

  if Label.read(text) == label { read_label_is_spelled(text, label) }
  prove every spelling: LabelSpelling {
    if spelling.written() == text and spelling.means(label) { Label.read(text) == label }
  } by {
    label_spelling_is_read(text, spelling, label)
  }
}

// A printed label has just the label's station, and its region or mark.
pub proof fn label_is_printed_as_spelled(label: Label) {
  claim spells_label("{label}", label)

  label_reads_back(label)
  label_is_read_as_spelled("{label}", label)
}
