// Lengths, and how a carpenter writes them.

// A whole number of sixteenths of an inch, so that nothing is ever rounded.
pub type Length = Size

pub const inch = 16
pub const foot = 12 * inch

// A length as it's written, in the three columns that it's added and subtracted in.
pub data Columns { feet: Size, inches: Size, sixteenths: Size }

pub fn columns(length: Length) -> Columns {
  claim result.feet * 192 + result.inches * 16 + result.sixteenths == length
  claim result.inches < 12 and result.sixteenths < 16

  Columns { feet: length / foot, inches: length % foot / inch, sixteenths: length % inch }
}

// Returns the same length with one of its feet changed into inches.
pub fn with_foot_borrowed(length: Length) -> Columns {
  require length >= foot
  claim result.feet * 192 + result.inches * 16 + result.sixteenths == length
  claim result.inches >= 12

  plain = columns(length)
  Columns { ..plain, feet: plain.feet - 1, inches: plain.inches + 12 }
}

// Returns the numerator and denominator of a number of sixteenths, in lowest terms.
fn lowest_terms(sixteenths: Size) -> (Size, Size) {
  claim result.0 * 16 == sixteenths * result.1
  claim result.1 == 1 or result.0 % 2 == 1

  for denominator in [1, 2, 4, 8] {
    if sixteenths * denominator % inch == 0 {
      return (sixteenths * denominator / inch, denominator)
    }
  }

  (sixteenths, inch)
}

pub fn fraction_text(sixteenths: Size) -> Text {
  (numerator, denominator) = lowest_terms(sixteenths)
  "{numerator}/{denominator}"
}

pub fn Columns.text(self) -> Text {
  fraction = fraction_text(@sixteenths)
  if @feet == 0 and @inches == 0 and @sixteenths > 0 { return "{fraction}\"" }
  inches = if @sixteenths == 0 { "{@inches}\"" } else { "{@inches} {fraction}\"" }
  if @feet == 0 { inches } else { "{@feet}' {inches}" }
}

// Writes a length as it would be on a plan, such as 12' 3 1/2".
pub fn written(length: Length) -> Text { columns(length).text() }

// Writes a length under 100 feet so that its feet and inches line up with those of others.
pub fn aligned(length: Length) -> Text {
  Columns { feet, inches, sixteenths } = columns(length)
  feet_column = if feet == 0 { "" } else { "{feet}'" }
  inches_column = "{inches}"
  fraction = if sixteenths == 0 { "" } else { " {fraction_text(sixteenths)}" }
  "{feet_column.pad_start(3)} {inches_column.pad_start(2)}{fraction}\"".pad_end(13)
}

expect aligned(11 * foot + 10 * inch + 15) == `11' 10 15/16"`
expect aligned(4 * inch + 8) == `     4 1/2"  `
expect written(12 * foot + 3 * inch + 8) == `12' 3 1/2"`
expect written(12 * foot) == `12' 0"`
expect written(12 * foot + 1) == `12' 0 1/16"`
expect written(foot - 1) == `11 15/16"`
expect written(12) == `3/4"`
expect written(0) == `0"`
