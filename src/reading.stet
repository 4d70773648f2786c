// Reads a length however it's written, in figures or in words.
import ./length { Length, foot, inch }
import ./refusal { Unreadable }
import ./tokens { Token }

// A number of feet or of inches, such as 3 1/2.
data Amount { whole: Size = 0, numerator: Size = 0, denominator: Size = 1 }

// Returns so many feet and inches in sixteenths, or none if that isn't a whole number of them.
spec fn exactly(feet: Amount, inches: Amount) -> Int? {
  top = 192 * feet.numerator * inches.denominator + 16 * inches.numerator * feet.denominator
  bottom = feet.denominator * inches.denominator
  if bottom == 0 or top % bottom != 0 { return none }
  192 * feet.whole + 16 * inches.whole + top / bottom
}

// Adds the feet to the inches. They're refused if the sum would have to be rounded.
fn total(feet: Amount, inches: Amount) -> Length {
  claim if succeeds { exactly(feet, inches) == result }
  claim succeeds == (exactly(feet, inches) is some(length) and length <= Size.largest())

  denominator = i128(feet.denominator) * inches.denominator
  if denominator == 0 { fail Unreadable.not_a_length }
  parts = foot * i128(feet.numerator) * inches.denominator
    + inch * i128(inches.numerator) * feet.denominator
  if parts % denominator != 0 { fail Unreadable.between_ticks }
  wholes = foot * i128(feet.whole) + inch * i128(inches.whole)
  Length.of(wholes + parts / denominator) else fail Unreadable.too_long
}

// Holds the tokens that haven't been read yet.
type Reader { rest: [Token] }

fn Reader.skip(edit self, count: Size) { @rest = @rest[count..] }

fn Reader.eat(edit self, token: Token) -> Bool {
  if @rest.first() != token { return false }
  @skip(1)
  true
}

fn fraction_of(numerator: Size, denominator: Size) -> Amount { Amount { numerator, denominator } }

// Returns the fraction that these tokens begin with, and how many of them it takes up.
fn leading_fraction(rest: [Token]) -> (Amount, Size)? {
  match rest {
    [:digits(top), :slash, :digits(bottom) | :parts(bottom), ..] => (fraction_of(top, bottom), 3)
    [:digits(top) | :spoken(top), :parts(bottom), ..] => (fraction_of(top, bottom), 2)
    [:article, :parts(bottom), ..] => (fraction_of(1, bottom), 2)
    [:parts(bottom), ..] => (fraction_of(1, bottom), 1)
    [:article | :digits(1) | :spoken(1), :half, ..] => (fraction_of(1, 2), 2)
    [:half, ..] => (fraction_of(1, 2), 1)
    else => none
  }
}

fn Reader.fraction(edit self) -> Amount? {
  start = if @rest is [:conjunction, ..] { 1 } else { 0 }
  (fraction, size) = try leading_fraction(@rest[start..])
  @skip(start + size)

  // as in "half an inch"
  if @rest is [:article, :feet | :inches, ..] { @skip(1) }
  fraction
}

// Reads one word for a number, unless it's the top of a fraction, as in "twenty five eighths".
fn Reader.number_word(edit self, at_most: Size) -> Size? {
  [:spoken(number), ..] = @rest else return none
  if number > at_most or leading_fraction(@rest) is not none { return none }
  @skip(1)
  number
}

fn Reader.spoken_below_hundred(edit self) -> Size? {
  number = try @number_word(at_most: 90)
  if number < 20 or @rest is [:spoken(0), ..] { return number }
  number + (@number_word(at_most: 9) else 0)
}

fn Reader.spoken_number(edit self) -> Size? {
  number = if @eat(:article) { 1 } else { try @spoken_below_hundred() }
  if not @eat(:hundred) { return number }
  if @rest is [:conjunction, :spoken(_), ..] { @skip(1) }
  100 * number + (@spoken_below_hundred() else 0)
}

fn Reader.whole_number(edit self) -> Size? {
  if leading_fraction(@rest) is not none { return none }
  match @rest {
    [:digits(number), ..] => {
      @skip(1)
      number
    }
    [:spoken(_), ..] | [:article, :hundred | :feet | :inches, ..] => @spoken_number()
    else => none
  }
}

fn Reader.amount(edit self) -> Amount? {
  if @rest is [:decimal(whole, numerator, denominator), ..] {
    @skip(1)
    return Amount { whole, numerator, denominator }
  }

  whole = @whole_number() else return @fraction()
  Amount { ..(@fraction() else Amount {}), whole }
}

// Reads the feet, or reads nothing if there aren't any.
fn Reader.feet(edit self) -> Amount? {
  var ahead = self
  amount = try ahead.amount()

  // In "12 6", the first number is feet although it doesn't say so.
  var inches = copy ahead
  is_implied = amount.numerator == 0 and inches.amount() is not none
  if not (ahead.eat(:feet) or is_implied) { return none }
  self = ahead
  amount
}

// Reads the inches that come after the feet, or by themselves.
fn Reader.inches(edit self) -> Amount? {
  // "A foot and a half" is the one phrase in which a fraction after the feet is of a foot.
  if @rest is [:conjunction, :article, :half] | [:conjunction, :half] {
    @skip(@rest.size)
    return Amount { whole: 6 }
  }

  if @rest is [:conjunction, _, ..] { @skip(1) }
  amount = try @amount()
  if not @eat(:inches) or amount.numerator > 0 { return amount }

  // as in "three inches and a half"
  fraction = @fraction() else return amount
  _ = @eat(:inches)
  Amount { ..fraction, whole: amount.whole }
}

// Reads all of these tokens, as any feet and then any inches.
fn feet_and_inches(all_tokens: [Token]) -> (Amount, Amount) {
  claim if in_figures(all_tokens) is some(meant) { succeeds and result == meant }

  if all_tokens is [] | [:conjunction, ..] { fail Unreadable.not_a_length }
  var reader = Reader { rest: all_tokens }
  feet = reader.feet() else Amount {}
  inches = reader.inches() else Amount {}
  if not reader.rest.is_empty() { fail Unreadable.not_a_length }
  (feet, inches)
}

// Reads a length that begins as "one forty-seven" or "one oh five" does, and returns none for any
// other. "One ten" and "one eleven" are left to be read as feet and inches.
fn short_hundreds(all_tokens: [Token]) -> (Amount, Amount)? {
  (rest, has_oh) = match all_tokens {
    [:spoken(1..=9), :spoken(12..=90), ..] => (all_tokens[1..], false)
    [:spoken(1..=9), :spoken(0), :spoken(1..=9), ..] => (all_tokens[2..], true)
    [:spoken(1..=9) | :article, :hundred, :spoken(0), :spoken(1..=9), ..] => (all_tokens[3..], true)
    else => return none
  }

  // as in "one fifteen sixteenths"
  if leading_fraction(rest) is not none { return none }
  hundreds = all_tokens[0]
  (feet, inches) = feet_and_inches([hundreds, :hundred] + rest)

  // "Seven oh five" may be 705" or 7' 5".
  is_inches = feet == Amount {} and rest.has(:inches)
  if has_oh and hundreds is :spoken(2..=9) and not is_inches { fail Unreadable.doubtful_oh }
  (feet, inches)
}

fn begins_with_twelve_or_more(rest: [Token]) -> Bool {
  var reader = Reader { rest }
  rest is [:digits(_) | :decimal(..), ..]
    and reader.amount() is some(Amount { whole, numerator, denominator })
    and (whole >= 12 or numerator >= (12 - whole) * denominator)
}

// Drops the dashes that join the parts of 12'-3-1/2", and fails if one could be a minus.
fn without_dashes(typed: [Token]) -> List<Token> {
  claim if succeeds { result == typed.filter(token => token is not :dash(_)) }
  claim if (every token in typed { token is not :dash(_) }) { succeeds }

  // A dash with a space beside it is only taken straight after the feet.
  claim if succeeds {
    every at, token in typed {
      if token is :dash(true) { at > 0 and typed[at - 1] is :feet }
    }
  }

  parts = typed.filter(token => token is not :dash(_))
  var passed = 0
  for at, token in typed {
    :dash(is_spaced) = token else {
      passed += 1
      continue
    }

    is_at_an_end = passed == 0 or passed == parts.size
    if is_at_an_end
        or is_spaced and typed.get(at - 1) != :feet
        or begins_with_twelve_or_more(parts[passed..]) {
      fail Unreadable.stray_dash
    }
  }

  parts
}

// Returns the feet and the inches that these tokens spell.
fn amounts(all_tokens: [Token]) -> (Amount, Amount) {
  claim if in_figures(all_tokens) is some(meant) { succeeds and result == meant }

  short_hundreds(all_tokens) else feet_and_inches(all_tokens)
}

// What the usual ways of writing a length in figures mean, as feet and inches.
spec fn in_figures(all_tokens: [Token]) -> (Amount, Amount)? {
  match all_tokens {
    [:digits(feet), :feet] => (Amount { whole: feet }, Amount {})
    [:digits(feet), :feet, ..] => (Amount { whole: feet }, try inches_in_figures(all_tokens[2..]))
    [:digits(_), :digits(_), :slash, ..] => (Amount {}, try inches_in_figures(all_tokens))
    [:digits(feet), :digits(_), ..] =>
      (Amount { whole: feet }, try inches_in_figures(all_tokens[1..]))
    else => (Amount {}, try inches_in_figures(all_tokens))
  }
}

spec fn inches_in_figures(rest: [Token]) -> Amount? {
  match if rest.last() == :inches { rest[..rest.size - 1] } else { rest } {
    [:digits(whole)] => Amount { whole }
    [:digits(numerator), :slash, :digits(denominator)] => Amount { numerator, denominator }
    [:digits(whole), :digits(numerator), :slash, :digits(denominator)]
      | [:decimal(whole, numerator, denominator)] => Amount { whole, numerator, denominator }
    else => none
  }
}

pub fn read(text: Str) -> Length {
  // Feet and inches that come to a whole number of sixteenths are only refused if it's too large.
  claim if tokens.split(text) returns typed and without_dashes(typed) returns parts {
    if amounts(parts) returns (feet, inches) {
      if exactly(feet, inches) is some(length) and length <= Size.largest() {
        succeeds and result == length
      } else {
        fails
      }
    }
  }

  claim if succeeds { amounts(without_dashes(tokens.split(text))) succeeds }

  (feet, inches) = amounts(without_dashes(tokens.split(text)))
  total(feet, inches)
}

// "Half" is a length in a sum, but by itself it's a line whose "=" she has forgotten.
pub fn read_answer(text: Str) -> Length {
  claim if succeeds { read(text) returns given and result == given }
  claim if read(text) succeeds { fails == (tokens.split(text) == [:half]) }

  if tokens.split(text) is [:half] { fail Unreadable.bare_half }
  read(text)
}
