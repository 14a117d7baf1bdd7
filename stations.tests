fn feet_of(text: Str) -> Feet? { Station.read(text)?.feet }

test "a station is hundreds of feet, plus feet" {
  expect feet_of("12+50") == 1250
  expect feet_of("0+00") == 0
  expect feet_of("012+05") == 1205
  expect feet_of("12+50.5") == 1250.50
  expect feet_of("12+50.07") == 1250.07
  expect feet_of("12+50.2500") == 1250.25
}

test "a minus sign covers the whole station" {
  expect feet_of("-0+50") == -50
  expect feet_of("-1+50.25") == -150.25
}

test "a station prints with two digits of feet and two of hundredths" {
  expect "{Station { feet: 1250 }}" == "12+50.00"
  expect "{Station { feet: 5.07 }}" == "0+05.07"
  expect "{Station { feet: -0.01 }}" == "-0+00.01"
  expect "{Station { feet: -1299.99 }}" == "-12+99.99"
}

test "a station that would need a guess is refused" {
  expect feet_of(each("1250", "12+5", "1+250", "12+5.00", "+50", "12+", "")) is none
}

test "a station is never rounded" {
  expect feet_of(each("12+50.001", "12+50.255", "12+50.2501")) is none
}

test "stray characters are refused" {
  expect feet_of(each("+12+50", "--1+00", "12+-5", "12+50.", "12+50.-5", "12+50e1", "12 + 50"))
    is none
  expect feet_of(each("12+50+00", "12+50.0.0", "12+50.1é", "12+50 R1", "1,2+50")) is none
}

test "the largest stations are read, and larger ones are refused" {
  expect feet_of("922337203685477+58.07") == Feet.units(Int.max_value())
  expect feet_of("-922337203685477+58.08") == Feet.units(Int.min_value())
  expect feet_of(each("922337203685477+58.08", "-922337203685477+58.09")) is none
  expect feet_of("99999999999999999999999+00") is none
}

// A station is a number of feet with a + before its last two whole digits. So std's reader of
// decimals, which knows nothing of stations, says what one is worth and when it's too fine.
type Digit = Int where 0 <= it <= 9
type Hundreds = List<Digit> where 1 <= it.size <= 18

data Written {
  is_negative: Bool,
  hundreds: Hundreds,
  tens: Digit,
  ones: Digit,
  decimals: List<Digit>,
}

fn digit_text(digits: [Digit]) -> Text { digits.map(digit => "{digit}").join("") }

test "a station is worth the number that's left without its +" (written: Written) {
  before = (if written.is_negative { "-" } else { "" }) + digit_text(written.hundreds)
  for places in 0..=written.decimals.size {
    fraction = if places > 0 { ".{digit_text(written.decimals[..places])}" } else { "" }
    after = "{written.tens}{written.ones}{fraction}"
    expect feet_of("{before}+{after}") == Feet.read(before + after)
  }
}

test "a station prints as its number of feet, with a +" (station: Station) {
  expect Feet.read("{station}".replace("+", "")) == station.feet
}

test "a label may have a region, with or without a space" {
  station = Station { feet: 1250 }
  expect Label.read("12+50") == Label { station }
  expect Label.read(each("12+50 R2", "12+50R2", "12+50.00 R2")) == Label { station, region: 2 }
  expect "{Label { station, region: 2 }}" == "12+50.00 R2"
}

test "a region keeps the number that's written" (station: Station, region: RegionNumber) {
  expect Label.read("{station}{each(" R", "R", " R0")}{region}") == Label { station, region }
  expect "{Label { station, region }}" == "{station} R{region}"
}

test "a region that can't be read isn't ignored" {
  expect Label.read(each("12+50 R", "12+50 R0", "12+50 R-1", "12+50 2", "12+50 R1 R2", "R1"))
    is none
}

test "a label may have a mark, with or without a space" (station: Station) {
  space = each(" ", "")
  expect Label.read("{station}{space}BK") == Label { station, mark: :back }
  expect Label.read("{station}{space}AH") == Label { station, mark: :ahead }
  expect "{Label { station, mark: :back }}" == "{station} BK"
  expect "{Label { station, mark: :ahead }}" == "{station} AH"
}

test "a mark is in capitals, after one space at most" {
  expect Label.read(each("39+00 bk", "39+00 Ah", "39+00  BK", "39+00\tAH", "39+00 BK ", "39+00 B"))
    is none
  expect Label.read(each("BK", " AH", "BK 39+00", "39+00 B K", "39+00.BK", "39+0 AH")) is none
}

test "a label has one mark or one region at most" {
  (first, second) = (each("BK", "AH", "R2"), each("BK", "AH", "R2"))
  expect Label.read("39+00 {first}{each(" ", "")}{second}") is none
}

test "a printed label reads back as itself" (label: Label) { expect Label.read("{label}") == label }
