// How stations are written: 12+50.00 for a station, 12+50.00 R2 for one with its region, and
// 12+50.00 BK for one with a mark.

pub module

must not panic

part specs/stations, laws/stations, lemmas/stations

// A length, exact to a hundredth of a foot.
pub type Feet = Decimal(2)

// A number in the road's stationing, so 12+50 has `feet` of 1250. It has a type of its own because
// it isn't a distance along the road, though it looks like one.
pub data Station { feet: Feet }

// A region's place along the road, counted from 1. The second region is named R2.
pub type RegionNumber = Int where it >= 1

// The side of an equation that a station is on, which plans write in place of its region.
pub type Mark = back | ahead

// A station as it's written: alone, with the region that it's in, or with a mark.
pub data Label { station: Station, region: RegionNumber? = none, mark: Mark? = none }
  where region is none or mark is none

// The part before the + counts hundreds of feet, and Feet counts hundredths.
const units_per_hundred_feet = 10_000

pub Station is Shown {
  fn text(self) -> Text {
    sign = if @feet < 0 { "-" } else { "" }
    hundreds = (@feet.units / units_per_hundred_feet).abs()
    plus = (@feet.units % units_per_hundred_feet).abs()
    "{sign}{hundreds}+{(plus / 100).zero_pad(2)}.{(plus % 100).zero_pad(2)}"
  }
}

pub Station is FromText {
  misfit = "must be a station, such as 12+50 or 12+50.25"

  fn read(text: Str) -> Station? {
    unsigned = text.strip_prefix("-")
    (before, after) = (unsigned else text).cut('+')
    hundreds = try before.parse_digits(10)
    size = i128(hundreds) * units_per_hundred_feet + try read_plus(try after)
    Station { feet: Feet.units(try Int.of(if unsigned is none { size } else { -size })) }
  }
}

// Reads what follows a station's +, in hundredths of a foot. The feet need exactly two digits,
// since 12+5 could be a slip for 12+05 or 12+50, and 1+250 is a metric station.
fn read_plus(text: Str) -> Int? {
  (whole, fraction) = text.cut('.')
  feet = try read_two_digits(whole)
  digits = fraction else return feet * 100
  feet * 100 + try read_hundredths(digits)
}

// Reads the digits after a decimal point. Returns none if they would have to be rounded.
fn read_hundredths(digits: [u8]) -> Int? {
  if digits.size < 2 { return 10 * try digits.parse_digits(10) }
  if digits[2..].any(digit => digit != '0') { return none }
  read_two_digits(digits[..2])
}

fn read_two_digits(digits: [u8]) -> Int? {
  if digits.size == 2 { digits.parse_digits(10) } else { none }
}

pub Mark is Shown {
  fn text(self) -> Text {
    match self {
      :back => "BK"
      :ahead => "AH"
    }
  }
}

pub Label is Shown {
  fn text(self) -> Text {
    if @mark is some(mark) { return "{@station} {mark}" }
    if @region is some(region) { "{@station} R{region}" } else { "{@station}" }
  }
}

pub Label is FromText {
  misfit = "must be a station with or without its region, such as 12+50 or 12+50 R2"

  fn read(text: Str) -> Label? {
    if text.strip_suffix("BK") is some(rest) { return read_marked(rest, :back) }
    if text.strip_suffix("AH") is some(rest) { return read_marked(rest, :ahead) }

    (before, after) = text.cut('R')
    digits = after else return Label { station: try Station.read(text) }
    station = try Station.read(before.trim_suffix(" "))
    Label { station, region: try RegionNumber.of(try digits.parse_digits(10)) }
  }
}

fn read_marked(before_mark: Str, mark: Mark) -> Label? {
  Label { station: try Station.read(before_mark.trim_suffix(" ")), mark }
}
