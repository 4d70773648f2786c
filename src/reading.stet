// Reads a length however it's written.
import ./length { Length, foot, inch }
import ./tokens { Token, Unreadable }

// A number of feet or of inches, such as 3 1/2.
data Amount { whole: Size = 0, numerator: Size = 0, denominator: Size = 1 }

// Converts an amount of some unit to a length. It's refused if it would have to be rounded.
fn Amount.times(self, unit: u8) -> Length {
  claim if succeeds {
    result * @denominator == (@whole * @denominator + @numerator) * unit
  }

  claim succeeds
    == (@denominator > 0
      and @numerator * unit % @denominator == 0
      and @whole * unit + @numerator * unit / @denominator <= Size.largest())

  if @denominator == 0 { fail Unreadable.not_a_length }
  parts = i128(@numerator) * unit
  if parts % @denominator != 0 { fail Unreadable.between_ticks }
  Length.of(i128(@whole) * unit + parts / @denominator) else fail Unreadable.too_long
}

// Holds the tokens that haven't been read yet.
type Reader { rest: [Token] }

fn Reader.skip(edit self, count: Size) { @rest = @rest[count..] }

fn Reader.eat(edit self, token: Token) -> Bool {
  if @rest.first() != token { return false }
  @skip(1)
  true
}

// Returns the fraction that these tokens begin with, and how many of them it takes up.
fn leading_fraction(rest: [Token]) -> (Amount, Size)? {
  match rest {
    [:digits(numerator), :slash, :digits(denominator), ..] => (Amount { numerator, denominator }, 3)
    else => none
  }
}

fn Reader.fraction(edit self) -> Amount? {
  (fraction, size) = try leading_fraction(@rest)
  @skip(size)
  fraction
}

fn Reader.whole_number(edit self) -> Size? {
  if leading_fraction(@rest) is not none { return none }
  [:digits(number), ..] = @rest else return none
  @skip(1)
  number
}

fn Reader.amount(edit self) -> Amount? {
  if @rest is [:decimal(whole, numerator, denominator), ..] {
    @skip(1)
    return Amount { whole, numerator, denominator }
  }

  whole = @whole_number() else return @fraction()
  Amount { ..(@fraction() else Amount {}), whole }
}

// Reads the feet, or reads nothing if there aren't any.
fn Reader.feet(edit self) -> Amount? {
  var ahead = self
  amount = try ahead.amount()

  // In "12 6", the first number is feet although it doesn't say so.
  var inches = copy ahead
  is_implied = amount.numerator == 0 and inches.amount() is not none
  if not (ahead.eat(:feet) or is_implied) { return none }
  self = ahead
  amount
}

fn Reader.inches(edit self) -> Amount? {
  amount = try @amount()
  _ = @eat(:inches)
  amount
}

fn add(a: Length, b: Length) -> Length { Length.of(a + b) else fail Unreadable.too_long }

pub fn read(text: Str) -> Length {
  all_tokens = tokens.split(text)
  if all_tokens.is_empty() { fail Unreadable.not_a_length }
  var reader = Reader { rest: all_tokens }
  feet = reader.feet() else Amount {}
  inches = reader.inches() else Amount {}
  if not reader.rest.is_empty() { fail Unreadable.not_a_length }
  add(feet.times(foot), inches.times(inch))
}
