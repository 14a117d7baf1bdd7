// The terms that the claims about the notation are written in.

part of stations

// The pieces of a written station. Those of -12+50.25 are a minus sign, "12", "50" and "25".
// Reading and printing are both held to this, so it mustn't share any code or constant with them.
pub spec data Spelling { is_negative: Bool, hundreds: [u8], feet: [u8], decimals: [u8] }

pub spec fn are_digits(text: [u8]) -> Bool {
  every byte in text { '0' <= byte <= '9' }
}

pub spec fn Spelling.is_valid(self) -> Bool {
  are_all_digits = are_digits(@hundreds) and are_digits(@feet) and are_digits(@decimals)
  are_all_digits and @hundreds.size > 0 and @feet.size == 2
}

pub spec fn Spelling.written(self) -> [u8] {
  sign: [u8] = if @is_negative { "-" } else { "" }
  fraction: [u8] = if @decimals.size > 0 { "." + @decimals } else { "" }
  sign + @hundreds + "+" + @feet + fraction
}

// Whether it's worth exactly `amount`. This counts in its last decimal place and never divides, so
// a spelling that's finer than a hundredth isn't worth any amount.
pub spec fn Spelling.is_worth(self, amount: Feet) -> Bool {
  places_per_foot = Int(10).power(@decimals.size)
  whole_feet = value_of_digits(@hundreds, 10) * 100 + value_of_digits(@feet, 10)
  places = whole_feet * places_per_foot + value_of_digits(@decimals, 10)
  amount.units * places_per_foot == 100 * (if @is_negative { -places } else { places })
}

// Whether `text` is one of the ways to write `station`.
pub spec fn spells_station(text: [u8], station: Station) -> Bool {
  any spelling: Spelling {
    spelling.is_valid() and spelling.written() == text and spelling.is_worth(station.feet)
  }
}

// What's written after a label's station.
pub spec type Suffix = nothing | region(digits: [u8]) | mark(Mark)

pub spec fn Suffix.written(self) -> [u8] {
  match self {
    :nothing => ""
    :region(digits) => "R" + digits
    :mark(:back) => "BK"
    :mark(:ahead) => "AH"
  }
}

pub spec fn Suffix.means(self, label: Label) -> Bool {
  match self {
    :nothing => label.region is none and label.mark is none
    :region(digits) =>
      are_digits(digits) and label.region is some(number) and number == value_of_digits(digits, 10)
    :mark(mark) => label.mark == mark
  }
}

// The pieces of a written label. Those of 12+50 R2 are "12+50", a space and :region("2").
pub spec data LabelSpelling { station: [u8], has_space: Bool, suffix: Suffix }

// A space is only written before a region or a mark.
pub spec fn LabelSpelling.written(self) -> [u8] {
  space: [u8] = if @has_space and @suffix is not :nothing { " " } else { "" }
  @station + space + @suffix.written()
}

pub spec fn LabelSpelling.means(self, label: Label) -> Bool {
  spells_station(@station, label.station) and @suffix.means(label)
}

// Whether `text` is one of the ways to write `label`.
pub spec fn spells_label(text: [u8], label: Label) -> Bool {
  any spelling: LabelSpelling { spelling.written() == text and spelling.means(label) }
}
