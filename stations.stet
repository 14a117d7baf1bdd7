// How stations are written: 12+50.00 for a station, 12+50.00 R2 for one with its region, and
// 12+50.00 BK for one with a mark.

pub module

must not panic

part lemmas/stations

// A length, exact to a hundredth of a foot.
pub type Feet = Decimal(2)

// A number in the road's stationing, so 12+50 has `feet` of 1250. It has a type of its own because
// it isn't a distance along the road, though it looks like one.
pub data Station { feet: Feet }

// A region's place along the road, counted from 1. The second region is named R2.
pub type RegionNumber = Int where it >= 1

// The side of an equation that a station is on, which plans write in place of its region.
pub type Mark = back | ahead

// A station as it's written: alone, with the region that it's in, or with a mark.
pub data Label { station: Station, region: RegionNumber? = none, mark: Mark? = none }
  where region is none or mark is none

// The pieces of a written station. Those of -12+50.25 are a minus sign, "12", "50" and "25".
// Reading and printing are both held to this, so it mustn't share any code or constant with them.
pub spec data Spelling { is_negative: Bool, hundreds: [u8], feet: [u8], decimals: [u8] }

pub spec fn are_digits(text: [u8]) -> Bool {
  every byte in text { '0' <= byte <= '9' }
}

pub spec fn Spelling.is_valid(self) -> Bool {
  are_all_digits = are_digits(@hundreds) and are_digits(@feet) and are_digits(@decimals)
  are_all_digits and @hundreds.size > 0 and @feet.size == 2
}

pub spec fn Spelling.written(self) -> [u8] {
  sign: [u8] = if @is_negative { "-" } else { "" }
  fraction: [u8] = if @decimals.size > 0 { "." + @decimals } else { "" }
  sign + @hundreds + "+" + @feet + fraction
}

// Whether it's worth exactly `amount`. This counts in its last decimal place and never divides, so
// a spelling that's finer than a hundredth isn't worth any amount.
pub spec fn Spelling.is_worth(self, amount: Feet) -> Bool {
  places_per_foot = Int(10).power(@decimals.size)
  whole_feet = value_of_digits(@hundreds, 10) * 100 + value_of_digits(@feet, 10)
  places = whole_feet * places_per_foot + value_of_digits(@decimals, 10)
  amount.units * places_per_foot == 100 * (if @is_negative { -places } else { places })
}

// Whether `text` is one of the ways to write `station`.
pub spec fn spells_station(text: [u8], station: Station) -> Bool {
  any spelling: Spelling {
    spelling.is_valid() and spelling.written() == text and spelling.is_worth(station.feet)
  }
}

// The pieces of a written label that has a region. Those of 12+50 R2 are "12+50", a space and "2".
pub spec data LabelSpelling { station: [u8], has_space: Bool, region: [u8] }

pub spec fn LabelSpelling.written(self) -> [u8] {
  if @has_space { @station + " R" + @region } else { @station + "R" + @region }
}

pub spec fn LabelSpelling.means(self, label: Label) -> Bool {
  spells_station(@station, label.station)
    and are_digits(@region)
    and label.region is some(number)
    and number == value_of_digits(@region, 10)
}

// The pieces of a written label that has a mark. Those of 12+50 BK are "12+50", a space and :back.
pub spec data MarkSpelling { station: [u8], has_space: Bool, mark: Mark }

pub spec fn MarkSpelling.written(self) -> [u8] {
  letters: [u8] = if @mark is :back { "BK" } else { "AH" }
  if @has_space { @station + " " + letters } else { @station + letters }
}

pub spec fn MarkSpelling.means(self, label: Label) -> Bool {
  spells_station(@station, label.station) and label.mark == @mark
}

// Whether `text` is one of the ways to write `label`.
pub spec fn spells_label(text: [u8], label: Label) -> Bool {
  if label.mark is not none {
    return any spelling: MarkSpelling { spelling.written() == text and spelling.means(label) }
  }

  if label.region is none { return spells_station(text, label.station) }
  any spelling: LabelSpelling { spelling.written() == text and spelling.means(label) }
}

// The part before the + counts hundreds of feet, and Feet counts hundredths.
const units_per_hundred_feet = 10_000

pub Station is Shown {
  fn text(self) -> Text {
    sign = if @feet < 0 { "-" } else { "" }
    hundreds = (@feet.units / units_per_hundred_feet).abs()
    plus = (@feet.units % units_per_hundred_feet).abs()
    "{sign}{hundreds}+{(plus / 100).zero_pad(2)}.{(plus % 100).zero_pad(2)}"
  }
}

pub Station is FromText {
  misfit = "must be a station, such as 12+50 or 12+50.25"

  fn read(text: Str) -> Station? {
    unsigned = text.strip_prefix("-")
    (before, after) = (unsigned else text).cut('+')
    hundreds = try before.parse_digits(10)
    size = i128(hundreds) * units_per_hundred_feet + try read_plus(try after)
    Station { feet: Feet.units(try Int.of(if unsigned is none { size } else { -size })) }
  }
}

// Reads what follows a station's +, in hundredths of a foot. The feet need exactly two digits,
// since 12+5 could be a slip for 12+05 or 12+50, and 1+250 is a metric station.
fn read_plus(text: Str) -> Int? {
  (whole, fraction) = text.cut('.')
  feet = try read_two_digits(whole)
  digits = fraction else return feet * 100
  feet * 100 + try read_hundredths(digits)
}

// Reads the digits after a decimal point. Returns none if they would have to be rounded.
fn read_hundredths(digits: [u8]) -> Int? {
  if digits.size < 2 { return 10 * try digits.parse_digits(10) }
  if digits[2..].any(digit => digit != '0') { return none }
  read_two_digits(digits[..2])
}

fn read_two_digits(digits: [u8]) -> Int? {
  if digits.size == 2 { digits.parse_digits(10) } else { none }
}

pub Mark is Shown {
  fn text(self) -> Text {
    match self {
      :back => "BK"
      :ahead => "AH"
    }
  }
}

pub Label is Shown {
  fn text(self) -> Text {
    if @mark is some(mark) { return "{@station} {mark}" }
    if @region is some(region) { "{@station} R{region}" } else { "{@station}" }
  }
}

pub Label is FromText {
  misfit = "must be a station with or without its region, such as 12+50 or 12+50 R2"

  fn read(text: Str) -> Label? {
    if text.strip_suffix("BK") is some(rest) { return read_marked(rest, :back) }
    if text.strip_suffix("AH") is some(rest) { return read_marked(rest, :ahead) }

    (before, after) = text.cut('R')
    digits = after else return Label { station: try Station.read(text) }
    station = try Station.read(before.trim_suffix(" "))
    Label { station, region: try RegionNumber.of(try digits.parse_digits(10)) }
  }
}

fn read_marked(before_mark: Str, mark: Mark) -> Label? {
  Label { station: try Station.read(before_mark.trim_suffix(" ")), mark }
}

// A text is read as the station that it spells, and is refused if it spells none.
pub proof fn station_is_read_as_spelled(text: Str, station: Station) {
  claim (Station.read(text) == station) == spells_station(text, station)

  if Station.read(text) == station { read_station_is_spelled(text, station) }
  prove every spelling: Spelling {
    if spelling.is_valid() and spelling.written() == text and spelling.is_worth(station.feet) {
      Station.read(text) == station
    }
  } by {
    spelling_is_read(text, spelling, station)
  }
}

// A printed station reads back as itself.
pub proof fn station_reads_back(station: Station) {
  claim Station.read("{station}") == station

  hundreds = (station.feet.units / 10_000).abs()
  plus = (station.feet.units % 10_000).abs()
  after = zero_padded(plus / 100, 2) + "." + zero_padded(plus % 100, 2)
  number_reads_back(hundreds, 0)
  number_reads_back(plus / 100, 2)
  number_reads_back(plus % 100, 2)
  prove "{station}" == (if station.feet < 0 { "-" } else { "" }) + decimal(hundreds) + "+" + after
  cut_join(decimal(hundreds), '+', after)
  plus_reads_back(after, plus / 100, plus % 100)
}

// A printed station is worth exactly the station, to anyone who reads it by the notation.
pub proof fn station_is_printed_as_spelled(station: Station) {
  claim spells_station("{station}", station)

  station_reads_back(station)
  station_is_read_as_spelled("{station}", station)
}

// A station is written with nothing that could be taken for a separator.
pub proof fn spelled_station_is_plain(text: [u8], station: Station) {
  require spells_station(text, station)

  claim text.size > 0 and every byte in text { byte is '0'..='9' | '-' | '+' | '.' }
}

// A printed label reads back as itself.
pub proof fn label_reads_back(label: Label) {
  claim Label.read("{label}") == label

  station = "{label.station}"
  station_reads_back(label.station)
  station_has_no_region(label.station)
  if label.region is some(region) {
    number_reads_back(region, 0)
    prove "{label}" == station + " " + ['R'] + decimal(region)
  }
}

// A text is read as the label that it spells, and is refused if it spells none. So a region or a
// mark is never dropped, added or taken for another.
pub proof fn label_is_read_as_spelled(text: Str, label: Label) {
  claim (Label.read(text) == label) == spells_label(text, label)

  if Label.read(text) == label { read_label_is_spelled(text, label) }
  if label.region is none and label.mark is none and spells_label(text, label) {
    spelled_station_is_plain(text, label.station)
    station_is_read_as_spelled(text, label.station)
  }

  prove every spelling: LabelSpelling {
    if spelling.written() == text and spelling.means(label) { Label.read(text) == label }
  } by {
    label_spelling_is_read(text, spelling, label)
  }

  prove every spelling: MarkSpelling {
    if spelling.written() == text and spelling.means(label) { Label.read(text) == label }
  } by {
    mark_spelling_is_read(text, spelling, label)
  }
}

// A printed label has just the label's station, and its region or mark.
pub proof fn label_is_printed_as_spelled(label: Label) {
  claim spells_label("{label}", label)

  label_reads_back(label)
  label_is_read_as_spelled("{label}", label)
}
