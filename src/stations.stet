// How stations are written: 12+50.00 for a station, and 12+50.00 R2 for one with its region.

must not panic

// A length, exact to a hundredth of a foot.
pub type Feet = Decimal(2)

// A number in the road's stationing, so 12+50 has `feet` of 1250. It has a type of its own because
// it isn't a distance along the road, though it looks like one.
pub data Station { feet: Feet }

// A region's place along the road, counted from 1. The second region is named R2.
pub type RegionNumber = Int where it >= 1

// A station as it's written, with or without the region that it's in.
pub data Label { station: Station, region: RegionNumber? = none }

// The part before the + counts hundreds of feet, and Feet counts hundredths.
const units_per_hundred_feet = 10_000

pub Station is Shown {
  fn text(self) -> Text {
    sign = if @feet < 0 { "-" } else { "" }
    hundreds = (@feet.units / units_per_hundred_feet).abs()
    plus = (@feet.units % units_per_hundred_feet).abs()
    "{sign}{hundreds}+{(plus / 100).zero_pad(2)}.{(plus % 100).zero_pad(2)}"
  }
}

pub Station is FromText {
  misfit = "must be a station, such as 12+50 or 12+50.25"

  fn read(text: Str) -> Station? {
    unsigned = text.strip_prefix("-")
    (before, after) = (unsigned else text).cut('+')
    hundreds = try before.parse_digits(10)
    size = i128(hundreds) * units_per_hundred_feet + try read_plus(try after)
    Station { feet: Feet.units(try Int.of(if unsigned is none { size } else { -size })) }
  }
}

// Reads what follows a station's +, in hundredths of a foot. The feet need exactly two digits,
// since 12+5 could be a slip for 12+05 or 12+50, and 1+250 is a metric station.
fn read_plus(text: Str) -> Int? {
  (whole, fraction) = text.cut('.')
  feet = try read_two_digits(whole)
  digits = fraction else return feet * 100
  feet * 100 + try read_hundredths(digits)
}

// Reads the digits after a decimal point. Returns none if they would have to be rounded.
fn read_hundredths(digits: [u8]) -> Int? {
  if digits.size < 2 { return 10 * try digits.parse_digits(10) }
  if digits[2..].any(digit => digit != '0') { return none }
  read_two_digits(digits[..2])
}

fn read_two_digits(digits: [u8]) -> Int? {
  if digits.size == 2 { digits.parse_digits(10) } else { none }
}

pub Label is Shown {
  fn text(self) -> Text {
    if @region is some(region) { "{@station} R{region}" } else { "{@station}" }
  }
}

pub Label is FromText {
  misfit = "must be a station with or without its region, such as 12+50 or 12+50 R2"

  fn read(text: Str) -> Label? {
    (before, after) = text.cut('R')
    digits = after else return Label { station: try Station.read(text) }
    station = try Station.read(before.trim_suffix(" "))
    Label { station, region: try RegionNumber.of(try digits.parse_digits(10)) }
  }
}

proof fn plus_reads_back(text: Str, feet: Int, hundredths: Int) {
  require 0 <= feet < 100, 0 <= hundredths < 100
  require text == zero_padded(feet, 2) + "." + zero_padded(hundredths, 2)

  claim read_plus(text) == feet * 100 + hundredths

  number_reads_back(feet, 2)
  number_reads_back(hundredths, 2)
}

// A printed station reads back as itself.
pub proof fn station_reads_back(station: Station) {
  claim Station.read("{station}") == station

  hundreds = (station.feet.units / 10_000).abs()
  plus = (station.feet.units % 10_000).abs()
  after = zero_padded(plus / 100, 2) + "." + zero_padded(plus % 100, 2)
  number_reads_back(hundreds, 0)
  number_reads_back(plus / 100, 2)
  number_reads_back(plus % 100, 2)
  prove "{station}" == (if station.feet < 0 { "-" } else { "" }) + decimal(hundreds) + "+" + after
  cut_join(decimal(hundreds), '+', after)
  plus_reads_back(after, plus / 100, plus % 100)
}

proof fn station_has_no_region(station: Station) { claim not "{station}".has('R') }

// A printed label reads back as itself.
pub proof fn label_reads_back(label: Label) {
  claim Label.read("{label}") == label

  station = "{label.station}"
  station_reads_back(label.station)
  station_has_no_region(label.station)
  cut_join(station, 'R', [])
  if label.region is some(region) {
    number_reads_back(region, 0)
    prove "{label}" == station + " " + ['R'] + decimal(region)
  }
}
