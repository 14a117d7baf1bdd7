// The lemmas behind the claims in laws/stations.stet.

part of stations

// Whether the digits after a decimal point are worth exactly `hundredths`.
spec fn are_hundredths(digits: [u8], hundredths: Int) -> Bool {
  hundredths * Int(10).power(digits.size) == 100 * value_of_digits(digits, 10)
}

proof fn two_digits_are_small(digits: [u8]) {
  require are_digits(digits), digits.size == 2
  claim value_of_digits(digits, 10) < 100
}

// Beyond two places, an exact number of hundredths can only have zeros.
proof fn only_zeros_are_exact(digits: [u8], hundredths: Int) {
  require are_digits(digits), digits.size >= 2
  decreases digits.size

  claim are_hundredths(digits, hundredths)
    == (hundredths == value_of_digits(digits[..2], 10)
      and every i in 2..digits.size { digits[i] == '0' })

  if digits.size == 2 { return }

  rest = digits[..digits.size - 1]
  only_zeros_are_exact(rest, hundredths)

  // Whole hundredths are a multiple of ten of the last place, so its digit has to be 0.
  prove (hundredths * Int(10).power(rest.size)) % 100 == 0
}

proof fn hundredths_are_read_exactly(digits: [u8], hundredths: Int) {
  claim (read_hundredths(digits) == hundredths)
    == (digits.size > 0 and are_digits(digits) and are_hundredths(digits, hundredths))

  // This is why it's right to refuse any further digit that isn't 0.
  if digits.size >= 2 and are_digits(digits) { only_zeros_are_exact(digits, hundredths) }
}

// The hundredths of a foot that `amount` has beyond a spelling's whole feet.
spec fn Spelling.left_over(self, amount: Feet) -> Int {
  size = if @is_negative { -amount.units } else { amount.units }
  size - value_of_digits(@hundreds, 10) * 10_000 - value_of_digits(@feet, 10) * 100
}

proof fn decimals_hold_the_rest(spelling: Spelling, amount: Feet) {
  claim spelling.is_worth(amount) == are_hundredths(spelling.decimals, spelling.left_over(amount))
}

spec fn spelling_of(text: [u8]) -> Spelling {
  unsigned = text.strip_prefix("-")
  (hundreds, plus) = (unsigned else text).cut('+')
  (feet, decimals) = (plus else "").cut('.')
  Spelling { is_negative: unsigned is not none, hundreds, feet, decimals: decimals else "" }
}

proof fn read_station_is_spelled(text: Str, station: Station) {
  require Station.read(text) == station

  claim spells_station(text, station)

  spelling = spelling_of(text)
  unsigned = text.bytes.strip_prefix("-") else text.bytes
  cut_is(unsigned, '+')
  cut_is(unsigned.cut('+').1 else "", '.')
  decimals_hold_the_rest(spelling, station.feet)
  hundredths_are_read_exactly(spelling.decimals, spelling.left_over(station.feet))
  prove spelling.is_valid()
  prove spelling.written() == text
}

proof fn spelling_is_read(text: Str, spelling: Spelling, station: Station) {
  require spelling.is_valid(), spelling.written() == text, spelling.is_worth(station.feet)

  claim Station.read(text) == station

  fraction: [u8] = if spelling.decimals.size > 0 { "." + spelling.decimals } else { "" }
  cut_join(spelling.hundreds, '+', spelling.feet + fraction)
  cut_join(spelling.feet, '.', spelling.decimals)
  two_digits_are_small(spelling.feet)
  decimals_hold_the_rest(spelling, station.feet)
  prove spelling.left_over(station.feet) >= 0
  hundredths_are_read_exactly(spelling.decimals, spelling.left_over(station.feet))
  prove (text.bytes.strip_prefix("-") is not none) == spelling.is_negative
  prove (text.bytes.strip_prefix("-") else text.bytes)
    == spelling.hundreds + ['+'] + (spelling.feet + fraction)
}

proof fn plus_reads_back(text: Str, feet: Int, hundredths: Int) {
  require 0 <= feet < 100, 0 <= hundredths < 100
  require text == zero_padded(feet, 2) + "." + zero_padded(hundredths, 2)

  claim read_plus(text) == feet * 100 + hundredths

  number_reads_back(feet, 2)
  number_reads_back(hundredths, 2)
}

proof fn station_has_no_region(station: Station) { claim not "{station}".has('R') }

spec fn label_spelling_of(text: [u8], label: Label) -> LabelSpelling {
  if label.mark is some(mark) {
    return spelling_before(text[..max(text.size - 2, 0)], :mark(mark))
  }

  (before, after) = text.cut('R')
  digits = after else return LabelSpelling { station: text, has_space: false, suffix: :nothing }
  spelling_before(before, :region(digits))
}

spec fn spelling_before(before: [u8], suffix: Suffix) -> LabelSpelling {
  station = before.strip_suffix(" ") else before
  LabelSpelling { station, has_space: before.ends_with(" "), suffix }
}

proof fn read_label_is_spelled(text: Str, label: Label) {
  require Label.read(text) == label

  claim spells_label(text, label)

  spelling = label_spelling_of(text, label)
  cut_is(text, 'R')
  station_is_read_as_spelled(spelling.station, label.station)
  prove spelling.written() == text
  prove spelling.means(label)
}

proof fn label_spelling_is_read(text: Str, spelling: LabelSpelling, label: Label) {
  require spelling.written() == text, spelling.means(label)

  claim Label.read(text) == label

  spelled_station_is_plain(spelling.station, label.station)
  station_is_read_as_spelled(spelling.station, label.station)
  if spelling.suffix is :region(digits) {
    before = if spelling.has_space { spelling.station + " " } else { spelling.station }
    prove text == before + ['R'] + digits
  }
}
