// The lemmas behind the claims in roads.stet.

part of roads

proof fn side_has_no_equals_sign(side: [u8], station: Station) {
  require spells_station(side.trim(), station)

  claim not side.has('=')

  stations.spelled_station_is_plain(side.trim(), station)
}

proof fn station_is_trimmed(text: [u8], station: Station) {
  require spells_station(text, station)

  claim text.trim() == text

  stations.spelled_station_is_plain(text, station)
}
